// The font that's open, and how it stands with its file.
import io
import ./app { App }
import ./storage { Storage }

// Why the last save didn't work.
pub type Trouble = changed_elsewhere | other(Text)

// "Not saved", from the first save that fails until one works. It's raised before it's drawn, so a
// key can come between the two.
pub data Warning { trouble: Trouble, is_on_screen: Bool = false }

// Where the font was written when the program ended, and why that wasn't its own file.
pub type LastSave = saved | beside(name: Text, problem: io.Error) | nowhere(io.Error)

pub type Document {
  pub app: App,
  pub readonly warning: Warning? = none,
  path: Path,
  storage: Storage,
  // The app's revision that the file holds.
  saved_revision: Int = 0,
}

pub fn open(take path: Path) -> Document {
  (face, opened) = storage.open(path)
  Document { app: App.new(face), path, storage: opened }
}

pub fn Document.is_saved(self) -> Bool { @app.revision == @saved_revision }

// The program never suspends with a change unsaved, unless "Not saved" is showing.
pub fn Document.may_suspend(self) -> Bool {
  @is_saved() or (@warning is some(warning) and warning.is_on_screen)
}

pub fn Document.mark_warning_drawn(edit self) {
  if edit @warning is some(warning) { warning.is_on_screen = true }
}

fn Document.mark_saved(edit self) { (@saved_revision, @warning) = (@app.revision, none) }

// A failure raises the warning, or changes its words. Drawing goes on, and the save is tried again.
pub fn Document.save(edit self, overwrites: Bool = false) {
  @storage.save(@path, @app.font.value, overwrites) catch e {
    trouble: Trouble = if e.reason is :changed { :changed_elsewhere } else { :other("{e}") }
    @warning = Warning { trouble, is_on_screen: @warning?.is_on_screen else false }
    return
  }

  @mark_saved()
}

// Takes the file's font in place of this one, as a change that can be undone.
pub fn Document.reload(edit self) {
  (face, reopened) = storage.open(@path) catch e { return @app.tell("{e.message}") }
  @app.replace_font(face)
  @storage = reopened
  @mark_saved()
}

// There's no later try, so a font that can't go in its own file goes beside it.
pub fn Document.save_at_exit(edit self) -> LastSave {
  if @is_saved() { return :saved }
  @storage.save(@path, @app.font.value) catch problem {
    spare = storage.save_beside(@path, @app.font.value) catch _ { return :nowhere(problem) }
    return :beside(spare, problem)
  }

  :saved
}
