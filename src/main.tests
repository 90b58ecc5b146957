// These tests run the real main on a simulated machine and terminal.
import server/scenarios { run_command, wait, write_file }
import ./machine {
  one_pixel, press, quit, refused, run_on, saved, saved_after, screen, start, steady_pocket,
  two_pixels,
}
import ./sample_fonts { pocket, tiny }

test "a font is saved as it's drawn, and opens again" with scenarios {
  scenarios.run(main, autostart: false, () => {
    first = start()
    press(first, " ", "* tiny.font")
    wait(2s)
    expect saved().ends_with(one_pixel) and not screen(first).contains("* tiny.font")
    first.signal(:kill)

    second = start()
    press(second, "l ", "██[]")
    expect quit(second) == 0 and saved().ends_with(two_pixels)
  })
}

test "a font with a part called descent opens again" with scenarios {
  scenarios.run(main, autostart: false, () => {
    first = start()
    press(first, "gdescent\r ", "Part descent")
    expect quit(first) == 0

    second = start()
    press(second, "gdescent\rl", "██[]")
    expect quit(second) == 0
  })
}

test "just looking doesn't rewrite the file" with scenarios {
  scenarios.run(main, autostart: false, () => {
    write_file("tiny.font", "fontbench 1\n// mine\n")
    program = start()
    press(program, "l.z3", "The gap is")
    expect quit(program) == 0 and saved() == "fontbench 1\n// mine\n"
  })
}

test "a file that isn't a font is left alone" with scenarios {
  scenarios.run(main, autostart: false, () => {
    write_file("tiny.font", "fontbench 1\nmilk\n")
    result = run_command("tiny.font")
    expect result.exit_code == 1 and saved() == "fontbench 1\nmilk\n"
    expect result.stderr == "fontbench: line 2: this isn't a line that a font can have\n"
  })
}

test "so is one with a wrong or repeated line about the digits" with scenarios {
  scenarios.run(main, autostart: false, () => {
    expect run_on("fontbench 1\ndigits wobbly\n", "")
      == refused("line 2: this isn't a line that a font can have")
    expect run_on("fontbench 1\ndigits steady\ndigits steady\n", "")
      == refused("line 3: digits steady is given twice")
  })
}

test "a file that isn't UTF-8 is left alone" with scenarios {
  scenarios.run(main, autostart: false, () => {
    latin_1 = concat(["fontbench 1\nsample caf", [0xe9]])
    write_file("tiny.font", latin_1)
    result = run_command("tiny.font")
    expect result.exit_code == 1 and result.stderr.contains("can't read the font")
    expect scenarios.read_file_bytes("tiny.font") == latin_1
  })
}

test "it says so if there's no terminal" with scenarios {
  scenarios.run(main, autostart: false, () => {
    result = run_command("tiny.font")
    expect result.exit_code == 1 and result.stderr.contains("can't use the terminal")
  })
}

test "whatever fails during a save, the file is the old font or the new one" with scenarios {
  scenarios.run(main, autostart: false, () => {
    before = font_file.write(font_file.read("fontbench 1\n{one_pixel}"))
    write_file("tiny.font", before)
    program = start()
    simulate(() => {
      program.type_text("l ")
      wait(2s)
    })

    wait(5s)
    is_running = program.wait_for_exit(1s) is none
    expect saved() == before.replace(one_pixel, two_pixels)
      or (saved() == before and not is_running)
  })
}

test "comments at the top, at the end and in a letter outlast a save" with scenarios {
  scenarios.run(main, autostart: false, () => {
    top = "fontbench 1\n// Copyright 2027. Licence: OFL\n"
    first_row = "letter A advance 6\n  pixels 0 6\n  ..#.."
    commented = pocket()
      .replace("fontbench 1\n", top)
      .replace(first_row, "// wide on purpose\n{first_row} // apex")

    text = saved_after("{commented}// to do: digits\n", " ")
    expect text.starts_with("{top}\nascent 10\n") and text.ends_with("\n// to do: digits\n")
    expect text.contains("\n\n// wide on purpose\n// apex\nletter A advance 6\n")
    expect saved_after(text, "  ") == text
  })
}

test "a pair's `now` is the program's, and the words after it are kept" with scenarios {
  scenarios.run(main, autostart: false, () => {
    t_o = "kern T o suggested // now -2"
    edited = pocket()
      .replace("kern A V suggested", "kern A V -2")
      .replace(t_o, "{t_o} check on the display")

    expect saved_after(edited, "  ")
      == pocket()
        .replace("kern A V suggested // now -1", "kern A V -2")
        .replace(t_o, "// check on the display\n{t_o}")
  })
}

test "a comment goes with its letter, and undo brings it back" with scenarios {
  scenarios.run(main, autostart: false, () => {
    above_z = "\n// from the old sign\nletter z "
    commented = pocket().replace("\nletter z ", above_z)
    expect not saved_after(commented, "gz\rD").contains("old sign")

    text = saved_after(commented, "gz\rDugA\r ")
    expect text.contains(above_z) and text.count("old sign") == 1
  })
}

test "a smaller advance can stop suggestions, and the font says so when it's opened"
    with scenarios {
  scenarios.run(main, autostart: false, () => {
    notice = ". . stops suggestions from pulling closer"
    write_file("tiny.font", pocket("kern . . -2\n"))
    first = start()
    expect not screen(first).contains(notice)
    press(first, "g.\r-", notice)
    expect quit(first) == 0

    second = start()
    expect screen(second).contains(notice) and quit(second) == 0
  })
}

test "steady digits are saved, and are still on when the font is opened" with scenarios {
  scenarios.run(main, autostart: false, () => {
    expect saved_after(pocket(), "2d") == steady_pocket()

    program = start()
    press(program, "2", "Digits are steady")
    expect screen(program).contains("57 px")
    press(program, "e\x1521°C\r", "20 px")
    press(program, "d", "18 px")
    expect quit(program) == 0 and saved_after(steady_pocket(), "2d") == pocket()
  })
}

test "an unknown format, or --only by itself, is a mistake in the command" with scenarios {
  scenarios.run(main, autostart: false, () => {
    (options, reason) = each(("--export png", "has to be one of"), ("--only T", "needs --export"))
    result = run_on(tiny, options)
    expect result.exit_code == 2 and result.stdout == "" and result.stderr.contains(reason)
  })
}

test "the help shows how to export" with scenarios {
  scenarios.run(main, autostart: false, () => {
    help = run_command("--help").stdout
    expect help.contains("my.font --export table") and help.contains("--only TEXT")
  })
}
