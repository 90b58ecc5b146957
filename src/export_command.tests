// Exporting, from the command line.
import server/scenarios { CommandResult, read_file, run_command }
import ./machine { refused, run_on, steady_pocket }
import ./main
import ./sample_fonts { exported, low_line, pocket, tiny }

fn warned(take stdout: Text, warnings: [Str]) -> CommandResult {
  CommandResult { stdout, stderr: warnings.map(each => "fontbench: warning: {each}\n").join("") }
}

test "a table is printed with no terminal, and the file is left alone" with scenarios {
  scenarios.run(main.main, autostart: false, () => {
    expect run_on(tiny, "--export table")
      == CommandResult { stdout: byte_table.write(exported(tiny)) }
  })
}

test "BDF is named after the file, and has numbers that the table can't" with scenarios {
  scenarios.run(main.main, autostart: false, () => {
    file = "{tiny}letter W advance 999\n"
    expect run_on(file, "--export bdf --only W")
      == CommandResult { stdout: bdf.write(exported(file, only: "W"), "tiny") }
  })
}

test "both exports follow steady digits" with scenarios {
  scenarios.run(main.main, autostart: false, () => {
    whole = run_on(steady_pocket(), "--export table").stdout
    expect whole.count("0x") == 1406 and whole.starts_with("0x0A, 0x02, 0x00, 0x4E, 0x00, 0x08,\n")
    clock = run_on(steady_pocket(), `--export table --only "0123456789°C"`).stdout
    expect clock.starts_with("0x0A, 0x02, 0x00, 0x0D, 0x00, 0x00,\n")
    expect run_on(steady_pocket(), "--export bdf").stderr
      == "fontbench: warning: 8 pairs are left out, since BDF holds none\n"
  })
}

test "the text of --only is composed" with scenarios {
  scenarios.run(main.main, autostart: false, () => {
    stdout = """
      0x0A, 0x02, 0x00, 0x03, 0x00, 0x01,
      0x00, 0x00, 0x20, 0x03, 0x00, 0x00, 0x00, 0x00, 0x00, 0x00, 0x00,
      0x00, 0x00, 0x66, 0x05, 0x04, 0x07, 0x00, 0x00, 0x00, 0x00, 0x00,
      0x00, 0x00, 0xE9, 0x05, 0x04, 0x08, 0x00, 0x00, 0x00, 0x00, 0x07,
      0x00, 0x00, 0x66, 0x00, 0x00, 0xE9, 0xFF,
      0x30, 0x40, 0xE0, 0x40, 0x40, 0x40, 0x40,
      0x20, 0x40, 0x00, 0x60, 0x90, 0xF0, 0x80, 0x70,

      """
    expect run_on(pocket(), "--export table --only e\u{301}ff") == CommandResult { stdout }
  })
}

test "the text of --only may begin with a dash" with scenarios {
  scenarios.run(main.main, autostart: false, () => {
    file = "{tiny}letter - advance 2\n"
    expect run_on(file, "--export table --only -o")
      == CommandResult { stdout: byte_table.write(exported(file, only: "o-")) }
  })
}

test "an export that can't be made prints nothing, and says why" with scenarios {
  scenarios.run(main.main, autostart: false, () => {
    no_font = refused(`"tiny.font" is missing or blank`)
    expect run_command("tiny.font --export table") == no_font
    expect read_file("tiny.font") is none
    for blank in ["", " \n"] { expect run_on(blank, "--export table") == no_font }

    expect run_on("fontbench 1\nmilk\n", "--export table")
      == refused("line 2: this isn't a line that a font can have")
    expect run_on(tiny, `--export table --only "Tx y"`)
      == refused("these letters aren't drawn: x y")
    expect run_on(tiny.replace("o T -1", "o T -129"), "--export table") == refused(
      "the pair o T doesn't fit the table: the adjustment is -129, and has to be from -128 to 127"
    )
  })
}

test "warnings change neither the output nor the exit code" with scenarios {
  scenarios.run(main.main, autostart: false, () => {
    too_low = "The letter _ has ink past the descent"
    expect run_on(low_line, "--export table")
      == warned(byte_table.write(exported(low_line)), [too_low])
    expect run_on(low_line, "--export bdf") == warned(bdf.write(exported(low_line), "tiny"), [
      too_low,
      "1 pair is left out, since BDF holds none",
      "The letters of _ _ then touch",
    ])

    expect run_on(low_line.replace("-1 -3", "-1 -2"), "--export table").stderr == ""
  })
}

test "a backward pair that stops suggestions is warned of, even if it's left out" with scenarios {
  scenarios.run(main.main, autostart: false, () => {
    stops = "The backward pair o T stops suggestions from pulling closer"
    fits = run_on(tiny.replace("o T -1", "o T -128"), "--export table")
    expect fits == warned(fits.stdout, [stops])
    expect fits.stdout.starts_with("0x0A, 0x02, 0x00, 0x04, 0x00, 0x01,\n")
    expect fits.stdout.lines()[5] == "0x00, 0x00, 0x6F, 0x00, 0x00, 0x54, 0x80,"

    file = tiny.replace("o T -1", "o T -129")
    expect run_on(file, "--export table --only T")
      == warned(byte_table.write(exported(tiny, only: "T")), [stops])
    expect run_on(file, "--export bdf") == warned(bdf.write(exported(tiny), "tiny"), [
      stops,
      "1 pair is left out, since BDF holds none",
    ])
  })
}
