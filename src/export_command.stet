// Prints an export of a font's file, and its warnings.
import cli
import io
import unicode
import ./bdf
import ./byte_table
import ./export { Export }
import ./failure { Failure, refusal }
import ./spacer { Spacer }
import ./storage

pub type Format = table | bdf

// Nothing is printed until the whole export is known to fit.
pub fn run(file: cli.File, format: Format, only: Str?) {
  // Exporting never changes or creates the font's file, or any other.
  claim never uses files except [files.read]

  (face, opened) = storage.open(file.path())
  if opened.has_no_font() {
    fail Failure { message: "{file.text()} is missing or blank" }
  }

  composed = only.map(text => unicode.nfc(text))
  chosen = Export(Spacer(face), composed) catch undrawn { fail refusal(undrawn.message()) }
  text = match format {
    :table => byte_table.write(chosen) catch misfit { fail refusal(misfit.message()) }
    :bdf => bdf.write(chosen, file.text())
  }

  warnings = chosen.warnings() + if format is :bdf { bdf.warnings(chosen) } else { [] }
  for warning in warnings { io.print_error("fontbench: warning: {warning}") }
  io.write_stdout(text) catch e { fail Failure { message: "can't write the export: {e}" } }
}
