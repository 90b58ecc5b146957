// The warning "Not saved", and Ctrl-S, Ctrl-R and Ctrl-Z.
import server/scenarios { remove_file, set_disk_fault, wait, write_file }
import ./machine {
  all_files, edited_pocket, flipped_pocket, one_pixel, one_pixel_font, press, quit, saved, screen,
  screen_when_suspended, start, start_and_edit_outside, two_pixels,
}
import ./main
import ./sample_fonts { pocket }

test "of two copies that draw at once, one saves and the other asks" with scenarios {
  scenarios.run(main.main, autostart: false, () => {
    (first, second) = (start(), start())
    first.type_text(" ")
    second.type_text(" l ")
    wait(3s)
    (loser, kept, lost) = if screen(first).contains("Not saved") {
      (first, two_pixels, one_pixel)
    } else {
      (second, one_pixel, two_pixels)
    }

    expect screen(loser).contains("the file was changed") and saved().ends_with(kept)
    loser.type_text("\x13")
    expect quit(loser) == 0 and saved().ends_with(lost)
  })
}

test "a file that was edited elsewhere can be loaded, and that can be undone" with scenarios {
  scenarios.run(main.main, autostart: false, () => {
    program = start()
    write_file("tiny.font", "fontbench 1\nletter A advance\n")
    press(program, " ", "the file was changed")
    press(program, "\x12", "line 2: this isn't")
    write_file("tiny.font", "fontbench 1\nletter A advance 9\n")
    press(program, "\x12", "advance 9")
    press(program, "u", "advance 5")
    expect quit(program) == 0 and saved().ends_with(one_pixel)
  })
}

test "a file that was deleted is written again only by Ctrl-S" with scenarios {
  (typed, exit_code, home) = each(("", 1, "tiny.font.unsaved"), ("\x13", 0, "tiny.font"))
  scenarios.run(main.main, autostart: false, () => {
    write_file("tiny.font", pocket())
    program = start()
    remove_file("tiny.font")
    press(program, " ", "Not saved: the file was changed")
    program.type_text(typed)
    expect quit(program) == exit_code
    expect all_files().keys() == [home] and all_files()[home] == flipped_pocket().bytes
  })
}

test "Ctrl-R at a prompt loads the file, and keeps what was typed" with scenarios {
  scenarios.run(main.main, autostart: false, () => {
    write_file("tiny.font", pocket())
    program = start()
    write_file("tiny.font", pocket().replace("letter A advance 6", "letter A advance 9"))
    press(program, " e\x15AA", "Not saved")
    press(program, "\x12", "advance 9")
    expect screen(program).contains("Sample: AA") and not screen(program).contains("Not saved")
    press(program, "\r", " 18 px")
    expect quit(program) == 0 and saved().contains("\nsample AA\n")
    expect saved().contains("letter A advance 9") and saved().contains("  #...#\n\nletter B")
  })
}

test "a full disk is reported, and the save is tried again" with scenarios {
  scenarios.run(main.main, autostart: false, () => {
    program = start()
    set_disk_fault(:full)
    press(program, " ", "Not saved")
    set_disk_fault(:ok)
    wait(2s)
    expect saved().ends_with(one_pixel) and not screen(program).contains("Not saved")

    set_disk_fault(:full)
    press(program, "l ", "Not saved")
    expect quit(program) == 1 and saved().ends_with(one_pixel)
    expect program.terminal_output().contains("letter A advance 5")
  })
}

test "it never suspends with a change unsaved, unless it has shown Not saved" with scenarios {
  set_time_limit(120s)
  place = "{each("1", "2", "3", "4")}{each("", "ex", "?")}"
  (obstacle, columns) = (each("none", "edit", "full disk"), each(80, 40))

  // Each is what's typed along with the change, and then after a pause.
  (at_once, later) = each(("\x1a", ""), ("\x1a\x1a", ""), ("\x1a", "\x1a"), ("", "\x1a"))
  scenarios.run(main.main, autostart: false, () => {
    program = start()
    program.resize(columns, 24)
    if obstacle == "edit" { write_file("tiny.font", "not the program's") }
    if obstacle == "full disk" { set_disk_fault(:full) }
    before = saved()

    program.type_text(" {place}{at_once}")
    wait(if at_once.is_empty() { 2s } else { 100ms })
    program.type_text(later)
    wait(100ms)
    if obstacle == "none" {
      expect screen_when_suspended(program) is not none and saved().bytes == one_pixel_font()
    } else {
      expect saved() == before
      expect (screen_when_suspended(program) is none) == later.is_empty()
      expect (screen_when_suspended(program) else screen(program)).contains("Not saved")
    }
  })
}

test "Ctrl-Z tries the save again while Not saved is showing, and warns of each new failure"
    with scenarios {
  scenarios.run(main.main, autostart: false, () => {
    program = start()
    set_disk_fault(:full)
    press(program, " \x1a", "Not saved")
    set_disk_fault(:ok)
    if each(false, true) {
      program.type_text("\x1a")
      wait(100ms)
      expect screen_when_suspended(program) is not none and saved().ends_with(one_pixel)
    } else {
      wait(2s)
      set_disk_fault(:full)
      press(program, "l \x1a", "Not saved")
      expect screen_when_suspended(program) is none
    }
  })
}

test "at a prompt Alt runs nothing, even with Ctrl, and Esc alone cancels" with scenarios {
  scenarios.run(main.main, autostart: false, () => {
    program = start_and_edit_outside()
    press(program, "++e one two", "Not saved")
    press(program, "\x1b{each("f", "\r", "\x03", "\x1a", "\x12", "\x13")} three", "one two three")
    expect screen(program).contains("advance 8") and screen_when_suspended(program) is none
    press(program, "\x1b", "q quit")
    expect saved() == edited_pocket()
  })
}
