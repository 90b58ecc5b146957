// Where the drawing goes when the program ends.
import file_details
import unix { SignalKind }
import server/scenarios {
  HostProcess, main_host, read_file, run_command, set_disk_fault, wait, write_file,
}
import ./machine {
  all_files, edited_pocket, flipped_pocket, one_pixel, one_pixel_font, press, quit, saved, start,
  start_and_edit_outside, two_pixels,
}
import ./main
import ./sample_fonts { pocket }

// A way for the program to end.
type Exit = key(Text) | signal(SignalKind) | end_of_input | closed_terminal

const exits: List<Exit> = [
  :key("q"),
  :key("\x03"),
  :end_of_input,
  :closed_terminal,
  :signal(:term),
  :signal(:int),
  :signal(:hup),
  :signal(:quit),
  :signal(:usr1),
  :signal(:alrm),
  :signal(:xcpu),
]

fn close_terminal(program: HostProcess) {
  program.close_input()
  program.signal(:hup)
}

fn Exit.start(self, program: HostProcess) {
  match self {
    :key(typed) => program.type_text(typed)
    :signal(kind) => program.signal(kind)
    :end_of_input => program.close_input()
    :closed_terminal => close_terminal(program)
  }
}

fn Exit.code(self, is_saved: Bool) -> Int {
  match self {
    :signal(kind) => kind.exit_code()
    :closed_terminal => 129
    _ if not is_saved => 1
    :key("q") => 0
    else => 130
  }
}

test "the last change is saved after Ctrl-C or a signal" with scenarios {
  scenarios.run(main.main, autostart: false, () => {
    first = start()
    first.type_text(" \x03")
    expect first.wait_for_exit(3s) == 130 and saved().ends_with(one_pixel)

    second = start()
    press(second, "l ", "██[]")
    second.signal(each(:term, :hup))
    expect second.wait_for_exit(3s) is not none and saved().ends_with(two_pixels)
  })
}

test "a drawing that can't be saved is kept beside the file, under a free name" with scenarios {
  scenarios.run(main.main, autostart: false, () => {
    first = start_and_edit_outside()
    press(first, " ", "Not saved")
    close_terminal(first)
    expect first.wait_for_exit(3s) == 129 and saved() == edited_pocket()
    expect read_file("tiny.font.unsaved") == flipped_pocket()
    expect run_command("tiny.font.unsaved --export table").exit_code == 0

    second = start_and_edit_outside()
    press(second, " ", "Not saved")
    expect quit(second) == 1 and read_file("tiny.font.unsaved-2") == flipped_pocket()
    expect second.stderr().contains("tiny.font.unsaved-2")
    expect not second.terminal_output().contains("letter A advance")
    expect saved() == edited_pocket() and read_file("tiny.font.unsaved") == flipped_pocket()
  })
}

test "however the program ends, the drawing reaches one file, and no other changes" with scenarios {
  set_time_limit(120s)
  exit = each(exits)

  // What others do to the folder while the font is open, and where the drawing then belongs.
  (others, home): (List<Text>, Text) = each(
    ([], "tiny.font"),
    (["tiny.font.unsaved"], "tiny.font"),
    (["tiny.font"], "tiny.font.unsaved"),
    (["tiny.font", "tiny.font.unsaved", "tiny.font.unsaved-3"], "tiny.font.unsaved-2"),
    (["tiny.font", "tiny.font.unsaved/inside", "tiny.font.unsaved-2"], "tiny.font.unsaved-3"),
  )

  pause = each(0s, 2s)
  scenarios.run(main.main, autostart: false, () => {
    program = start()
    for name in others { write_file(name, "not the program's") }
    var expected = all_files()
    expected[home] = one_pixel_font()

    press(program, " l", "██[]")
    wait(pause)
    exit.start(program)
    expect program.wait_for_exit(3s) == exit.code(is_saved: home == "tiny.font")
    expect all_files() == expected and not program.terminal_output().contains("fontbench 1")
    expect home == "tiny.font" or program.stderr().contains(home)
  })
}

test "a signal that comes during the last save doesn't cut it short" with scenarios {
  (is_edited, kind) = (each(false, true), each(SignalKind.int, :hup, :term))
  scenarios.run(main.main, autostart: false, () => {
    program = start()
    if is_edited { write_file("tiny.font", "not the program's") }
    set_disk_fault(:slow(500ms))
    program.type_text(" q")
    wait(100ms)
    program.signal(kind)
    expect program.wait_for_exit(5s) == kind.exit_code()
    expect all_files().get(if is_edited { "tiny.font.unsaved" } else { "tiny.font" })
      == one_pixel_font()
  })
}

test "a font's link stays a link, and a drawing that can't be saved goes beside it" with scenarios {
  scenarios.run(main.main, autostart: false, () => {
    write_file("fonts/real.font", pocket())
    main_host().edit_disk(disk => with Fs, Disk, FileInfo, FileControl = edit disk {
      file_details.make_symlink("fonts/real.font", "tiny.font")
    })

    first = start()
    first.type_text(" ")
    expect quit(first) == 0 and read_file("fonts/real.font") == flipped_pocket()
    main_host().edit_disk(disk => with Fs, Disk, FileInfo, FileControl = edit disk {
      expect file_details.link_target("tiny.font") == "fonts/real.font".bytes
    })

    second = start()
    edited = "{flipped_pocket()}// outside\n"
    write_file("fonts/real.font", edited)
    second.type_text(" ")
    expect quit(second) == 1 and read_file("tiny.font.unsaved") == pocket()
    expect read_file("fonts/real.font") == edited
    expect all_files().keys().filter(name => name.starts_with("fonts/")) == ["fonts/real.font"]
  })
}
