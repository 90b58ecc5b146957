// The command line: README.md's example, what stops the program from starting, and its help.
import server/scenarios { CommandResult, run_command, write_file }
import ./machine { press, quit, refused, run_on, saved, start }
import ./sample_fonts { tiny }

test "the first font of README.md is drawn, kerned and exported as it shows" with scenarios {
  (up, down, right, left) = ("\x1b[A", "\x1b[B", "\x1b[C", "\x1b[D")
  scenarios.run(main, autostart: false, () => {
    program = start()
    press(program, "gL\r{up.repeat(4)}p{down.repeat(4)}{right.repeat(2)}f", "Letter L  advance 4")
    press(program, "gT\r{left}p{up.repeat(4)}{left}{right.repeat(2)}f", "Letter T  advance 4")
    press(program, "e\x15LT\r2", "L T          -1")
    press(program, "\r", "-1 accepted")
    expect quit(program) == 0

    stdout = """
      0x0A, 0x02, 0x00, 0x03, 0x00, 0x01,
      0x00, 0x00, 0x20, 0x05, 0x00, 0x00, 0x00, 0x00, 0x00, 0x00, 0x00,
      0x00, 0x00, 0x4C, 0x04, 0x03, 0x05, 0x00, 0x00, 0x00, 0x00, 0x00,
      0x00, 0x00, 0x54, 0x04, 0x03, 0x05, 0x00, 0x00, 0x00, 0x00, 0x05,
      0x00, 0x00, 0x4C, 0x00, 0x00, 0x54, 0xFF,
      0x80, 0x80, 0x80, 0x80, 0xE0,
      0xE0, 0x40, 0x40, 0x40, 0x40,

      """
    expect run_command("tiny.font --export table") == CommandResult { stdout }
  })
}

test "a file that isn't a font is left alone" with scenarios {
  scenarios.run(main, autostart: false, () => {
    write_file("tiny.font", "fontbench 1\nmilk\n")
    result = run_command("tiny.font")
    expect result.exit_code == 1 and saved() == "fontbench 1\nmilk\n"
    expect result.stderr == "fontbench: line 2: this isn't a line that a font can have\n"
  })
}

test "so is one with a wrong or repeated line about the digits" with scenarios {
  scenarios.run(main, autostart: false, () => {
    expect run_on("fontbench 1\ndigits wobbly\n", "")
      == refused("line 2: this isn't a line that a font can have")
    expect run_on("fontbench 1\ndigits steady\ndigits steady\n", "")
      == refused("line 3: digits steady is given twice")
  })
}

test "a file that isn't UTF-8 is left alone" with scenarios {
  scenarios.run(main, autostart: false, () => {
    latin_1 = concat(["fontbench 1\nsample caf", [0xe9]])
    write_file("tiny.font", latin_1)
    result = run_command("tiny.font")
    expect result.exit_code == 1 and result.stderr.contains("can't read the font")
    expect scenarios.read_file_bytes("tiny.font") == latin_1
  })
}

test "it says so if there's no terminal" with scenarios {
  scenarios.run(main, autostart: false, () => {
    result = run_command("tiny.font")
    expect result.exit_code == 1 and result.stderr.contains("can't use the terminal")
  })
}

test "an unknown format, or --only by itself, is a mistake in the command" with scenarios {
  scenarios.run(main, autostart: false, () => {
    (options, reason) = each(("--export png", "has to be one of"), ("--only T", "needs --export"))
    result = run_on(tiny, options)
    expect result.exit_code == 2 and result.stdout == "" and result.stderr.contains(reason)
  })
}

test "the help shows how to export" with scenarios {
  scenarios.run(main, autostart: false, () => {
    help = run_command("--help").stdout
    expect help.contains("my.font --export table") and help.contains("--only TEXT")
  })
}
