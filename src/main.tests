// These tests run the real main on a simulated machine and terminal.
import server/scenarios { HostProcess, read_file, run_command, set_disk_fault, wait, write_file }
import ./machine {
  all_files, edited_pocket, flipped_pocket, one_pixel, one_pixel_font, press, quit, refused, run_on,
  saved, saved_after, screen, screen_when_suspended, start, start_and_edit_outside, steady_pocket,
  two_pixels,
}
import ./sample_fonts { pocket, tiny }

test "a font is saved as it's drawn, and opens again" with scenarios {
  scenarios.run(main, autostart: false, () => {
    first = start()
    press(first, " ", "* tiny.font")
    wait(2s)
    expect saved().ends_with(one_pixel) and not screen(first).contains("* tiny.font")
    first.signal(:kill)

    second = start()
    press(second, "l ", "██[]")
    expect quit(second) == 0 and saved().ends_with(two_pixels)
  })
}

test "a font with a part called descent opens again" with scenarios {
  scenarios.run(main, autostart: false, () => {
    first = start()
    press(first, "gdescent\r ", "Part descent")
    expect quit(first) == 0

    second = start()
    press(second, "gdescent\rl", "██[]")
    expect quit(second) == 0
  })
}

test "the last change is saved after Ctrl-C or a signal" with scenarios {
  scenarios.run(main, autostart: false, () => {
    first = start()
    first.type_text(" \x03")
    expect first.wait_for_exit(3s) == 130 and saved().ends_with(one_pixel)

    second = start()
    press(second, "l ", "██[]")
    second.signal(each(:term, :hup))
    expect second.wait_for_exit(3s) is not none and saved().ends_with(two_pixels)
  })
}

test "just looking doesn't rewrite the file" with scenarios {
  scenarios.run(main, autostart: false, () => {
    write_file("tiny.font", "fontbench 1\n// mine\n")
    program = start()
    press(program, "l.z3", "The gap is")
    expect quit(program) == 0 and saved() == "fontbench 1\n// mine\n"
  })
}

test "a file that isn't a font is left alone" with scenarios {
  scenarios.run(main, autostart: false, () => {
    write_file("tiny.font", "fontbench 1\nmilk\n")
    result = run_command("tiny.font")
    expect result.exit_code == 1 and saved() == "fontbench 1\nmilk\n"
    expect result.stderr == "fontbench: line 2: this isn't a line that a font can have\n"
  })
}

test "so is one with a wrong or repeated line about the digits" with scenarios {
  scenarios.run(main, autostart: false, () => {
    expect run_on("fontbench 1\ndigits wobbly\n", "")
      == refused("line 2: this isn't a line that a font can have")
    expect run_on("fontbench 1\ndigits steady\ndigits steady\n", "")
      == refused("line 3: digits steady is given twice")
  })
}

test "a file that isn't UTF-8 is left alone" with scenarios {
  scenarios.run(main, autostart: false, () => {
    latin_1 = concat(["fontbench 1\nsample caf", [0xe9]])
    write_file("tiny.font", latin_1)
    result = run_command("tiny.font")
    expect result.exit_code == 1 and result.stderr.contains("can't read the font")
    expect scenarios.read_file_bytes("tiny.font") == latin_1
  })
}

test "it says so if there's no terminal" with scenarios {
  scenarios.run(main, autostart: false, () => {
    result = run_command("tiny.font")
    expect result.exit_code == 1 and result.stderr.contains("can't use the terminal")
  })
}

test "of two copies that draw at once, one saves and the other asks" with scenarios {
  scenarios.run(main, autostart: false, () => {
    (first, second) = (start(), start())
    first.type_text(" ")
    second.type_text(" l ")
    wait(3s)
    (loser, kept, lost) = if screen(first).contains("Not saved") {
      (first, two_pixels, one_pixel)
    } else {
      (second, one_pixel, two_pixels)
    }

    expect screen(loser).contains("the file was changed") and saved().ends_with(kept)
    loser.type_text("\x13")
    expect quit(loser) == 0 and saved().ends_with(lost)
  })
}

test "a file that was edited elsewhere can be loaded, and that can be undone" with scenarios {
  scenarios.run(main, autostart: false, () => {
    program = start()
    write_file("tiny.font", "fontbench 1\nletter A advance\n")
    press(program, " ", "the file was changed")
    press(program, "\x12", "line 2: this isn't")
    write_file("tiny.font", "fontbench 1\nletter A advance 9\n")
    press(program, "\x12", "advance 9")
    press(program, "u", "advance 5")
    expect quit(program) == 0 and saved().ends_with(one_pixel)
  })
}

test "a full disk is reported, and the save is tried again" with scenarios {
  scenarios.run(main, autostart: false, () => {
    program = start()
    set_disk_fault(:full)
    press(program, " ", "Not saved")
    set_disk_fault(:ok)
    wait(2s)
    expect saved().ends_with(one_pixel) and not screen(program).contains("Not saved")

    set_disk_fault(:full)
    press(program, "l ", "Not saved")
    expect quit(program) == 1 and saved().ends_with(one_pixel)
    expect program.terminal_output().contains("letter A advance 5")
  })
}

test "whatever fails during a save, the file is the old font or the new one" with scenarios {
  scenarios.run(main, autostart: false, () => {
    before = font_file.write(font_file.read("fontbench 1\n{one_pixel}"))
    write_file("tiny.font", before)
    program = start()
    simulate(() => {
      program.type_text("l ")
      wait(2s)
    })

    wait(5s)
    is_running = program.wait_for_exit(1s) is none
    expect saved() == before.replace(one_pixel, two_pixels)
      or (saved() == before and not is_running)
  })
}

test "comments at the top, at the end and in a letter outlast a save" with scenarios {
  scenarios.run(main, autostart: false, () => {
    top = "fontbench 1\n// Copyright 2027. Licence: OFL\n"
    first_row = "letter A advance 6\n  pixels 0 6\n  ..#.."
    commented = pocket()
      .replace("fontbench 1\n", top)
      .replace(first_row, "// wide on purpose\n{first_row} // apex")

    text = saved_after("{commented}// to do: digits\n", " ")
    expect text.starts_with("{top}\nascent 10\n") and text.ends_with("\n// to do: digits\n")
    expect text.contains("\n\n// wide on purpose\n// apex\nletter A advance 6\n")
    expect saved_after(text, "  ") == text
  })
}

test "a pair's `now` is the program's, and the words after it are kept" with scenarios {
  scenarios.run(main, autostart: false, () => {
    t_o = "kern T o suggested // now -2"
    edited = pocket()
      .replace("kern A V suggested", "kern A V -2")
      .replace(t_o, "{t_o} check on the display")

    expect saved_after(edited, "  ")
      == pocket()
        .replace("kern A V suggested // now -1", "kern A V -2")
        .replace(t_o, "// check on the display\n{t_o}")
  })
}

test "a comment goes with its letter, and undo brings it back" with scenarios {
  scenarios.run(main, autostart: false, () => {
    above_z = "\n// from the old sign\nletter z "
    commented = pocket().replace("\nletter z ", above_z)
    expect not saved_after(commented, "gz\rD").contains("old sign")

    text = saved_after(commented, "gz\rDugA\r ")
    expect text.contains(above_z) and text.count("old sign") == 1
  })
}

test "a smaller advance can stop suggestions, and the font says so when it's opened"
    with scenarios {
  scenarios.run(main, autostart: false, () => {
    notice = ". . stops suggestions from pulling closer"
    write_file("tiny.font", pocket("kern . . -2\n"))
    first = start()
    expect not screen(first).contains(notice)
    press(first, "g.\r-", notice)
    expect quit(first) == 0

    second = start()
    expect screen(second).contains(notice) and quit(second) == 0
  })
}

fn close_terminal(program: HostProcess) {
  program.close_input()
  program.signal(:hup)
}

test "a drawing that can't be saved is kept beside the file, under a free name" with scenarios {
  scenarios.run(main, autostart: false, () => {
    first = start_and_edit_outside()
    press(first, " ", "Not saved")
    close_terminal(first)
    expect first.wait_for_exit(3s) == 129 and saved() == edited_pocket()
    expect read_file("tiny.font.unsaved") == flipped_pocket()
    expect run_command("tiny.font.unsaved --export table").exit_code == 0

    second = start_and_edit_outside()
    press(second, " ", "Not saved")
    expect quit(second) == 1 and read_file("tiny.font.unsaved-2") == flipped_pocket()
    expect second.stderr().contains("tiny.font.unsaved-2")
    expect not second.terminal_output().contains("letter A advance")
    expect saved() == edited_pocket() and read_file("tiny.font.unsaved") == flipped_pocket()
  })
}

// A way for the program to end.
type Exit = key(Text) | signal(SignalKind) | end_of_input | closed_terminal

const exits: List<Exit> = [
  :key("q"),
  :key("\x03"),
  :end_of_input,
  :closed_terminal,
  :signal(:term),
  :signal(:int),
  :signal(:hup),
  :signal(:quit),
  :signal(:usr1),
  :signal(:alrm),
  :signal(:xcpu),
]

fn Exit.start(self, program: HostProcess) {
  match self {
    :key(typed) => program.type_text(typed)
    :signal(kind) => program.signal(kind)
    :end_of_input => program.close_input()
    :closed_terminal => close_terminal(program)
  }
}

fn Exit.code(self, is_saved: Bool) -> Int {
  match self {
    :signal(kind) => kind.exit_code()
    :closed_terminal => 129
    _ if not is_saved => 1
    :key("q") => 0
    else => 130
  }
}

test "however the program ends, the drawing reaches one file, and no other changes" with scenarios {
  set_time_limit(120s)
  exit = each(exits)

  // What others do to the folder while the font is open, and where the drawing then belongs.
  (others, home): (List<Text>, Text) = each(
    ([], "tiny.font"),
    (["tiny.font.unsaved"], "tiny.font"),
    (["tiny.font"], "tiny.font.unsaved"),
    (["tiny.font", "tiny.font.unsaved", "tiny.font.unsaved-3"], "tiny.font.unsaved-2"),
    (["tiny.font", "tiny.font.unsaved/inside", "tiny.font.unsaved-2"], "tiny.font.unsaved-3"),
  )

  pause = each(0s, 2s)
  scenarios.run(main, autostart: false, () => {
    program = start()
    for name in others { write_file(name, "not the program's") }
    var expected = all_files()
    expected[home] = one_pixel_font()

    press(program, " l", "██[]")
    wait(pause)
    exit.start(program)
    expect program.wait_for_exit(3s) == exit.code(is_saved: home == "tiny.font")
    expect all_files() == expected and not program.terminal_output().contains("fontbench 1")
    expect home == "tiny.font" or program.stderr().contains(home)
  })
}

test "a signal that comes during the last save doesn't cut it short" with scenarios {
  (is_edited, kind) = (each(false, true), each(SignalKind.int, :hup, :term))
  scenarios.run(main, autostart: false, () => {
    program = start()
    if is_edited { write_file("tiny.font", "not the program's") }
    set_disk_fault(:slow(500ms))
    program.type_text(" q")
    wait(100ms)
    program.signal(kind)
    expect program.wait_for_exit(5s) == kind.exit_code()
    expect all_files().get(if is_edited { "tiny.font.unsaved" } else { "tiny.font" })
      == one_pixel_font()
  })
}

test "it never suspends with a change unsaved, unless it has shown Not saved" with scenarios {
  set_time_limit(120s)
  place = "{each("1", "2", "3", "4")}{each("", "ex", "?")}"
  (obstacle, columns) = (each("none", "edit", "full disk"), each(80, 40))

  // Each is what's typed along with the change, and then after a pause.
  (at_once, later) = each(("\x1a", ""), ("\x1a\x1a", ""), ("\x1a", "\x1a"), ("", "\x1a"))
  scenarios.run(main, autostart: false, () => {
    program = start()
    program.resize(columns, 24)
    if obstacle == "edit" { write_file("tiny.font", "not the program's") }
    if obstacle == "full disk" { set_disk_fault(:full) }
    before = saved()

    program.type_text(" {place}{at_once}")
    wait(if at_once.is_empty() { 2s } else { 100ms })
    program.type_text(later)
    wait(100ms)
    if obstacle == "none" {
      expect screen_when_suspended(program) is not none and saved().bytes == one_pixel_font()
    } else {
      expect saved() == before
      expect (screen_when_suspended(program) is none) == later.is_empty()
      expect (screen_when_suspended(program) else screen(program)).contains("Not saved")
    }
  })
}

test "Ctrl-Z tries the save again while Not saved is showing, and warns of each new failure"
    with scenarios {
  scenarios.run(main, autostart: false, () => {
    program = start()
    set_disk_fault(:full)
    press(program, " \x1a", "Not saved")
    set_disk_fault(:ok)
    if each(false, true) {
      program.type_text("\x1a")
      wait(100ms)
      expect screen_when_suspended(program) is not none and saved().ends_with(one_pixel)
    } else {
      wait(2s)
      set_disk_fault(:full)
      press(program, "l \x1a", "Not saved")
      expect screen_when_suspended(program) is none
    }
  })
}

test "at a prompt Alt runs nothing, even with Ctrl, and Esc alone cancels" with scenarios {
  scenarios.run(main, autostart: false, () => {
    program = start_and_edit_outside()
    press(program, "++e one two", "Not saved")
    press(program, "\x1b{each("f", "\r", "\x03", "\x1a", "\x12", "\x13")} three", "one two three")
    expect screen(program).contains("advance 8") and screen_when_suspended(program) is none
    press(program, "\x1b", "q quit")
    expect saved() == edited_pocket()
  })
}

test "steady digits are saved, and are still on when the font is opened" with scenarios {
  scenarios.run(main, autostart: false, () => {
    expect saved_after(pocket(), "2d") == steady_pocket()

    program = start()
    press(program, "2", "Digits are steady")
    expect screen(program).contains("57 px")
    press(program, "e\x1521°C\r", "20 px")
    press(program, "d", "18 px")
    expect quit(program) == 0 and saved_after(steady_pocket(), "2d") == pocket()
  })
}

test "an unknown format, or --only by itself, is a mistake in the command" with scenarios {
  scenarios.run(main, autostart: false, () => {
    (options, reason) = each(("--export png", "has to be one of"), ("--only T", "needs --export"))
    result = run_on(tiny, options)
    expect result.exit_code == 2 and result.stdout == "" and result.stderr.contains(reason)
  })
}

test "the help shows how to export" with scenarios {
  scenarios.run(main, autostart: false, () => {
    help = run_command("--help").stdout
    expect help.contains("my.font --export table") and help.contains("--only TEXT")
  })
}
