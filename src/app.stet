// The state of the workbench, and what the maker can do to it. It knows nothing about the screen.
import ./font { Font }
import ./ink { Distance, Pixel }
import ./raster { Zoom }

pub table Direction | step: Pixel {
  left              | Pixel { x: -1, y: 0 }
  right             | Pixel { x: 1, y: 0 }
  up                | Pixel { x: 0, y: 1 }
  down              | Pixel { x: 0, y: -1 }
}

pub table Change | amount: Int {
  less           | -1
  more           | 1
}

// What moving the cursor leaves behind.
pub type Pen = lifted | drawing | erasing

pub type Action =
  | move(Direction)
  | toggle_pixel
  | switch_pen
  | shift(Direction)
  | change_advance(Change)
  | fit_advance
  | switch_zoom

// Why an action did nothing, in words for the maker.
pub data Refusal { message: Text }

pub type App {
  pub readonly font: Frozen<Font>,
  pub readonly char: Char = 'A',
  pub readonly cursor: Pixel = Pixel { x: 0, y: 0 },
  pub readonly pen: Pen = :lifted,
  pub readonly zoom: Zoom = :blocks,
  // What the last action has to say.
  pub readonly notice: Text = "",
}

pub fn App.new(take font: Font) -> App { App { font: Frozen.of(font) } }

// Does all of an action, or else none of it and says why.
pub fn App.perform(edit self, action: Action) {
  @notice = ""
  var draft = copy @font.value
  @apply(edit draft, action) catch refusal {
    @notice = refusal.message
    return
  }

  @font = Frozen.of(draft)
}

fn App.apply(edit self, edit draft: Font, action: Action) {
  match action {
    :move(direction) => {
      @cursor = @cursor.moved(direction.step) else fail out_of_reach()
      @use_pen(edit draft)
    }
    :toggle_pixel => @paint(edit draft, not draft.letter_or_blank(@char).pixels.has(@cursor))
    :switch_pen => {
      @pen = match @pen {
        :lifted => :drawing
        :drawing => :erasing
        :erasing => :lifted
      }

      // Erasing waits for a move, since it's also on the way to lifting the pen.
      if @pen is :drawing { @use_pen(edit draft) }
    }
    :shift(direction) => @shift_pixels(edit draft, direction)
    :change_advance(change) => @set_advance(edit draft, draft.shape(@char).advance + change.amount)
    :switch_zoom => @zoom = if @zoom is :blocks { :dots } else { :blocks }
    :fit_advance => {
      box = ink.bounds(ink.points(draft.letter_or_blank(@char).pixels))
        else fail Refusal { message: "Draw something first" }
      @set_advance(edit draft, box.right + 1 + draft.guides.gap)
    }
  }
}

fn out_of_reach() -> Refusal { Refusal { message: "That's as far as it goes" } }

fn App.use_pen(self, edit draft: Font) {
  if @pen is not :lifted { @paint(edit draft, @pen is :drawing) }
}

fn App.paint(self, edit draft: Font, is_inked: Bool) {
  var letter = draft.letter_or_blank(@char)
  is_changed = if is_inked {
    letter.pixels.add(@cursor)
  } else {
    letter.pixels.swap_remove(@cursor)
  }

  if is_changed { draft.set_letter(@char, letter) }
}

fn App.shift_pixels(self, edit draft: Font, direction: Direction) {
  var letter = draft.letter_or_blank(@char)
  if letter.pixels.is_empty() { return }
  letter.pixels =
    Set.of(letter.pixels.map(pixel => pixel.moved(direction.step) else fail out_of_reach()))
  draft.set_letter(@char, letter)
}

fn App.set_advance(self, edit draft: Font, advance: Int) {
  var letter = draft.letter_or_blank(@char)
  letter.advance = Distance.of(advance) else fail out_of_reach()
  draft.set_letter(@char, letter)
}
