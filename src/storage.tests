// The permissions of a saved file, where a test needs a slow disk or a second user.
// test/permissions.py has the rest.
import file_details
import unix
import server/scenarios { main_host, set_disk_fault, wait, write_file }
import ./machine { flipped_pocket, quit, saved, start }
import ./main
import ./sample_fonts { pocket }

fn metadata() -> unix.Metadata {
  main_host().edit_disk(disk => with Fs, Disk, FileInfo, FileControl = edit disk {
    file_details.metadata("tiny.font", follow: true) else panic("the test wrote this file")
  })
}

fn chmod(mode: Int) {
  main_host().edit_disk(disk => with Fs, Disk, FileInfo, FileControl = edit disk {
    file_details.chmod("tiny.font", mode)
  })
}

test "a chmod is kept if it comes before a save, and undone if it comes during one" with scenarios {
  scenarios.run(main.main, autostart: false, () => {
    write_file("tiny.font", pocket())
    program = start()
    chmod(0o640)
    set_disk_fault(:slow(500ms))
    program.type_text(" q")
    wait(100ms)
    chmod(0o600)
    expect saved() == pocket()
    expect program.wait_for_exit(5s) == 0 and saved() == flipped_pocket()
    expect metadata().mode == 0o640
  })
}

test "another user's font becomes mine when I save it, unless I'm root" with scenarios {
  (root, me, colleague, team) = (0, 1000, 1001, 50)
  (user, owner) = each((me, me), (root, colleague))
  scenarios.run(main.main, autostart: false, () => {
    write_file("tiny.font", pocket())
    chmod(0o660)
    main_host().edit_disk(disk => {
      with Fs, Disk, FileInfo, FileControl = edit disk {
        file_details.chown("tiny.font", colleague, team)
      }

      (disk.user, disk.group) = (user, team)
    })

    program = start()
    program.type_text(" ")
    expect quit(program) == 0 and saved() == flipped_pocket()
    after = metadata()
    expect (after.user, after.group, after.mode) == (owner, team, 0o660)
  })
}
