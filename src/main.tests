// What stops the program from starting, and its help.
import server/scenarios { run_command, write_file }
import ./machine { refused, run_on, saved }
import ./sample_fonts { tiny }

test "a file that isn't a font is left alone" with scenarios {
  scenarios.run(main, autostart: false, () => {
    write_file("tiny.font", "fontbench 1\nmilk\n")
    result = run_command("tiny.font")
    expect result.exit_code == 1 and saved() == "fontbench 1\nmilk\n"
    expect result.stderr == "fontbench: line 2: this isn't a line that a font can have\n"
  })
}

test "so is one with a wrong or repeated line about the digits" with scenarios {
  scenarios.run(main, autostart: false, () => {
    expect run_on("fontbench 1\ndigits wobbly\n", "")
      == refused("line 2: this isn't a line that a font can have")
    expect run_on("fontbench 1\ndigits steady\ndigits steady\n", "")
      == refused("line 3: digits steady is given twice")
  })
}

test "a file that isn't UTF-8 is left alone" with scenarios {
  scenarios.run(main, autostart: false, () => {
    latin_1 = concat(["fontbench 1\nsample caf", [0xe9]])
    write_file("tiny.font", latin_1)
    result = run_command("tiny.font")
    expect result.exit_code == 1 and result.stderr.contains("can't read the font")
    expect scenarios.read_file_bytes("tiny.font") == latin_1
  })
}

test "it says so if there's no terminal" with scenarios {
  scenarios.run(main, autostart: false, () => {
    result = run_command("tiny.font")
    expect result.exit_code == 1 and result.stderr.contains("can't use the terminal")
  })
}

test "an unknown format, or --only by itself, is a mistake in the command" with scenarios {
  scenarios.run(main, autostart: false, () => {
    (options, reason) = each(("--export png", "has to be one of"), ("--only T", "needs --export"))
    result = run_on(tiny, options)
    expect result.exit_code == 2 and result.stdout == "" and result.stderr.contains(reason)
  })
}

test "the help shows how to export" with scenarios {
  scenarios.run(main, autostart: false, () => {
    help = run_command("--help").stdout
    expect help.contains("my.font --export table") and help.contains("--only TEXT")
  })
}
