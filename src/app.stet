// The state of the workbench, and what the maker can do to it. It knows nothing about the screen.
import unicode
import ./font { Conflict, Font, Sample }
import ./ink { Distance, Pixel }
import ./names
import ./raster { Zoom }

pub table Direction | step: Pixel {
  left              | Pixel { x: -1, y: 0 }
  right             | Pixel { x: 1, y: 0 }
  up                | Pixel { x: 0, y: 1 }
  down              | Pixel { x: 0, y: -1 }
}

pub table Change | amount: Int {
  less           | -1
  more           | 1
}

// What moving the cursor leaves behind.
pub type Pen = lifted | drawing | erasing

// What the maker can be asked to type.
pub table Question | prompt: Str {
  go_to            | "Go to letter:"
  sample           | "Sample:"
}

pub type Action =
  | move(Direction)
  | toggle_pixel
  | switch_pen
  | shift(Direction)
  | change_advance(Change)
  | fit_advance
  | switch_zoom
  | browse(Change)
  | delete
  | undo
  | redo
  | ask(Question)
  | answer
  | cancel

// Why an action did nothing, in words for the maker.
pub data Refusal { message: Text }

// A font as it was, and the letter whose change replaced it.
type Version { font: Frozen<Font>, char: Char }

pub type App {
  pub readonly font: Frozen<Font>,
  pub readonly char: Char = 'A',
  pub readonly cursor: Pixel = Pixel { x: 0, y: 0 },
  pub readonly pen: Pen = :lifted,
  pub readonly zoom: Zoom = :blocks,
  // What the last action has to say.
  pub readonly notice: Text = "",
  pub readonly question: Question? = none,
  pub typed: Text = "",
  past: List<Version> = [],
  future: List<Version> = [],
}

pub fn App.new(take font: Font) -> App { App { font: Frozen.of(font) } }

// Does all of an action, or else none of it and says why.
pub fn App.perform(edit self, action: Action) {
  @notice = ""
  var draft = copy @font.value
  @apply(edit draft, action) catch e {
    @notice = match e {
      Refusal(refusal) => refusal.message
      Conflict(conflict) => conflict.message()
    }

    return
  }

  if action is :undo | :redo or draft == @font.value { return }
  @past.push(Version { font: @font, char: @char })
  @future.clear()
  @font = Frozen.of(draft)
}

fn App.apply(edit self, edit draft: Font, action: Action) {
  match action {
    :move(direction) => {
      @cursor = @cursor.moved(direction.step) else fail out_of_reach()
      @use_pen(edit draft)
    }
    :toggle_pixel => @paint(edit draft, not draft.letter_or_blank(@char).pixels.has(@cursor))
    :switch_pen => {
      @pen = match @pen {
        :lifted => :drawing
        :drawing => :erasing
        :erasing => :lifted
      }

      // Erasing waits for a move, since it's also on the way to lifting the pen.
      if @pen is :drawing { @use_pen(edit draft) }
    }
    :shift(direction) => @shift_pixels(edit draft, direction)
    :change_advance(change) => @set_advance(edit draft, draft.shape(@char).advance + change.amount)
    :switch_zoom => @zoom = if @zoom is :blocks { :dots } else { :blocks }
    :browse(change) => @open(neighbor(@letters(), @char, change))
    :delete => draft.remove_letter(@char)
    :undo => {
      version = @past.pop() else fail Refusal { message: "There's nothing to undo" }
      @future.push(@restore(version))
    }
    :redo => {
      version = @future.pop() else fail Refusal { message: "There's nothing to redo" }
      @past.push(@restore(version))
    }
    :ask(question) => (@question, @typed) = (question, @first_answer(question))
    :answer => {
      // A refused answer leaves the question open, so that it can be mended.
      if @question is some(question) { @answer(edit draft, question, unicode.nfc(@typed)) }
      @question = none
    }
    :cancel => (@question, @pen) = (none, :lifted)
    :fit_advance => {
      box = ink.bounds(ink.points(draft.letter_or_blank(@char).pixels))
        else fail Refusal { message: "Draw something first" }
      @set_advance(edit draft, box.right + 1 + draft.guides.gap)
    }
  }
}

// Goes back or forward to a version, and returns the one that it leaves.
fn App.restore(edit self, version: Version) -> Version {
  @open(version.char)
  Version { font: replace(edit @font, version.font), char: version.char }
}

fn App.first_answer(self, question: Question) -> Text {
  match question {
    :go_to => ""
    :sample => @font.sample
  }
}

fn App.answer(edit self, edit draft: Font, question: Question, answer: Str) {
  match question {
    :go_to => @open(names.to_letter(answer)
      else fail Refusal { message: "Type one letter, or a code such as U+00E9" })
    :sample => draft.sample = Sample.of(answer)
      else fail Refusal { message: "The sample can't have control characters" }
  }
}

// The letters to browse: those in the font or its sample, and the one that's open.
pub fn App.letters(self) -> List<Char> {
  Set.of(@font.letters.keys() + @font.sample.char_list() + [@char]).keys().sorted()
}

// Returns the item before or after `current`, going round at the ends.
fn neighbor<T: Equal + Copy>(items: [T], current: T, change: Change) -> T {
  at = items.find(current) else panic("the current item is always listed")
  items[(at + change.amount).floor_mod(items.size)]
}

fn App.open(edit self, char: Char) { (@char, @pen) = (char, :lifted) }

fn out_of_reach() -> Refusal { Refusal { message: "That's as far as it goes" } }

fn App.use_pen(self, edit draft: Font) {
  if @pen is not :lifted { @paint(edit draft, @pen is :drawing) }
}

fn App.paint(self, edit draft: Font, is_inked: Bool) {
  var letter = draft.letter_or_blank(@char)
  is_changed = if is_inked {
    letter.pixels.add(@cursor)
  } else {
    letter.pixels.swap_remove(@cursor)
  }

  if is_changed { draft.set_letter(@char, letter) }
}

fn App.shift_pixels(self, edit draft: Font, direction: Direction) {
  var letter = draft.letter_or_blank(@char)
  if letter.pixels.is_empty() { return }
  letter.pixels =
    Set.of(letter.pixels.map(pixel => pixel.moved(direction.step) else fail out_of_reach()))
  draft.set_letter(@char, letter)
}

fn App.set_advance(self, edit draft: Font, advance: Int) {
  var letter = draft.letter_or_blank(@char)
  letter.advance = Distance.of(advance) else fail out_of_reach()
  draft.set_letter(@char, letter)
}
