// fontbench FILE [--export FORMAT [--only TEXT]]
//
// A workbench for drawing a pixel font. The font is saved in FILE as it changes.
import cli
import io
import ./export_command { Format }
import ./session

// Draws a pixel font, and saves it in FILE as it changes. Press ? in the program for its keys.
// To export the font instead: fontbench my.font --export table --only "0123456789:" > font.inc
data Options {
  file: cli.File,
  format: Format?,     // print the font, as bytes for firmware or as BDF 2.1
  only: cli.AnyText?,  // export just these letters and the space
} where only is none or format is not none, "--only needs --export"

Options is cli.Cli {
  file as "FILE", format as "--export FORMAT", only as "--only TEXT"
}

fn main() -> u8 {
  options = cli.read<Options>("fontbench") catch e { return cli.report(e) }
  if options.format is some(format) {
    export_command.run(options.file, format, options.only?.text()) catch e {
      return io.report(1, "fontbench: {e.message}")
    }

    return 0
  }

  ending = session.run(options.file) catch e { return io.report(1, "fontbench: {e.message}") }
  match ending {
    :quit => 0
    :interrupted => 130  // as a shell reports Ctrl-C
  }
}
