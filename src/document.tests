// What's saved in the font's file, and is there when it's opened again.
import server/scenarios { wait, write_file }
import ./font_file
import ./machine {
  one_pixel, press, quit, saved, saved_after, screen, start, steady_pocket, two_pixels,
}
import ./main
import ./sample_fonts { pocket }

test "a font is saved as it's drawn, and opens again" with scenarios {
  scenarios.run(main.main, autostart: false, () => {
    first = start()
    press(first, " ", "* tiny.font")
    wait(2s)
    expect saved().ends_with(one_pixel) and not screen(first).contains("* tiny.font")
    first.signal(:kill)

    second = start()
    press(second, "l ", "██[]")
    expect quit(second) == 0 and saved().ends_with(two_pixels)
  })
}

test "a font with a part called descent opens again" with scenarios {
  scenarios.run(main.main, autostart: false, () => {
    first = start()
    press(first, "gdescent\r ", "Part descent")
    expect quit(first) == 0

    second = start()
    press(second, "gdescent\rl", "██[]")
    expect quit(second) == 0
  })
}

test "just looking doesn't rewrite the file" with scenarios {
  scenarios.run(main.main, autostart: false, () => {
    write_file("tiny.font", "fontbench 1\n// mine\n")
    program = start()
    press(program, "l.z3", "The gap is")
    expect quit(program) == 0 and saved() == "fontbench 1\n// mine\n"
  })
}

test "nor does a prompt that's edited, and then canceled by Alt-Esc" with scenarios {
  scenarios.run(main.main, autostart: false, () => {
    write_file("tiny.font", pocket())
    program = start()
    press(program, "e\x15abc\x1b[D\x1b[DX", "Sample: aXbc")
    program.type_text("\x1b\x7f")
    wait(1s)
    expect screen(program).contains("Sample: aXbc")
    press(program, "\x1b\x1b", "q quit")
    expect quit(program) == 0 and saved() == pocket()
  })
}

test "whatever fails during a save, the file is the old font or the new one" with scenarios {
  scenarios.run(main.main, autostart: false, () => {
    before = font_file.write(font_file.read("fontbench 1\n{one_pixel}"))
    write_file("tiny.font", before)
    program = start()
    simulate(() => {
      program.type_text("l ")
      wait(2s)
    })

    wait(5s)
    is_running = program.wait_for_exit(1s) is none
    expect saved() == before.replace(one_pixel, two_pixels)
      or (saved() == before and not is_running)
  })
}

test "comments at the top, at the end and in a letter outlast a save" with scenarios {
  scenarios.run(main.main, autostart: false, () => {
    top = "fontbench 1\n// Copyright 2027. Licence: OFL\n"
    first_row = "letter A advance 6\n  pixels 0 6\n  ..#.."
    commented = pocket()
      .replace("fontbench 1\n", top)
      .replace(first_row, "// wide on purpose\n{first_row} // apex")

    text = saved_after("{commented}// to do: digits\n", " ")
    expect text.starts_with("{top}\nascent 10\n") and text.ends_with("\n// to do: digits\n")
    expect text.contains("\n\n// wide on purpose\n// apex\nletter A advance 6\n")
    expect saved_after(text, "  ") == text
  })
}

test "a pair's `now` is the program's, and the words after it are kept" with scenarios {
  scenarios.run(main.main, autostart: false, () => {
    t_o = "kern T o suggested // now -2"
    edited = pocket()
      .replace("kern A V suggested", "kern A V -2")
      .replace(t_o, "{t_o} check on the display")

    expect saved_after(edited, "  ")
      == pocket()
        .replace("kern A V suggested // now -1", "kern A V -2")
        .replace(t_o, "// check on the display\n{t_o}")
  })
}

test "a comment goes with its letter, and undo brings it back" with scenarios {
  scenarios.run(main.main, autostart: false, () => {
    above_z = "\n// from the old sign\nletter z "
    commented = pocket().replace("\nletter z ", above_z)
    expect not saved_after(commented, "gz\rD").contains("old sign")

    text = saved_after(commented, "gz\rDugA\r ")
    expect text.contains(above_z) and text.count("old sign") == 1
  })
}

test "a smaller advance can stop suggestions, and the font says so when it's opened"
    with scenarios {
  scenarios.run(main.main, autostart: false, () => {
    notice = ". . stops suggestions from pulling closer"
    write_file("tiny.font", pocket("kern . . -2\n"))
    first = start()
    expect not screen(first).contains(notice)
    press(first, "g.\r-", notice)
    expect quit(first) == 0

    second = start()
    expect screen(second).contains(notice) and quit(second) == 0
  })
}

test "steady digits are saved, and are still on when the font is opened" with scenarios {
  scenarios.run(main.main, autostart: false, () => {
    expect saved_after(pocket(), "2d") == steady_pocket()

    program = start()
    press(program, "2", "Digits are steady")
    expect screen(program).contains("57 px")
    press(program, "e\x1521°C\r", "20 px")
    press(program, "d", "18 px")
    expect quit(program) == 0 and saved_after(steady_pocket(), "2d") == pocket()
  })
}
