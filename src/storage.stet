// The font's file. It's readable text, so the maker may change it in an editor while it's open
// here.
import file_changes
import io
import system
import ./failure { Failure }
import ./font { Font }
import ./font_file

pub type Storage {
  // What the file held when it was last read or written, or none if it was missing.
  known: List<u8>?,
  // A save that reports a failure may have reached the file all the same.
  attempted: List<u8>? = none,
}

// A file that's missing or blank holds a new font.
pub fn open(path: Path) -> (Font, Storage) {
  read_font(path) catch e {
    fail Failure {
      message: match e {
        io.Error(problem) => "can't read the font: {problem}"
        font_file.Invalid(invalid) =>
          "line {invalid.line_number}: {system.unquoted_line(invalid.reason)}"
      },
    }
  }
}

fn read_font(path: Path) -> (Font, Storage) {
  known = file_changes.snapshot(path).bytes
  text = (known else []).utf8() else fail io.error(path, :not_utf8)
  (if text.is_blank() { Font.new() } else { font_file.read(text) }, Storage { known })
}

// The file was missing or blank when it was last read.
pub fn Storage.has_no_font(self) -> Bool {
  (@known else []).utf8() is some(text) and text.is_blank()
}

// Replaces the whole file or none of it. If something else has changed the file, this fails with
// `changed` unless it's told to overwrite that.
pub fn Storage.save(edit self, path: Path, face: Font, overwrites: Bool = false) {
  found = file_changes.snapshot(path)
  is_ours = found.bytes == @known or (@attempted is not none and found.bytes == @attempted)
  if not (is_ours or overwrites) { fail io.error(path, :changed) }

  contents = font_file.write(face).into_bytes()
  (@known, @attempted) = (found.bytes, contents)
  found.replace_if_unchanged(path, contents)
  (@known, @attempted) = (contents, none)
}

// Writes the font to a new file beside its own, and returns that file's name.
pub fn save_beside(path: Path, face: Font) -> Text {
  // It replaces nothing.
  claim never uses files except [io.save_new]

  contents = font_file.write(face)
  var number = 1
  loop {
    spare: Path = if number == 1 { "{path}.unsaved" } else { "{path}.unsaved-{number}" }
    io.save_new(spare, contents) catch io.Error { reason: :exists, .. } {
      number += 1
      continue
    }

    return spare.display()
  }
}
