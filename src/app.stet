// The state of the workbench, and what the maker can do to it. It knows nothing about the screen.
part drawing, pairs

import unicode
import ./accents
import ./font { Conflict, Font, Pair, Reference, Sample }
import ./guides { Guide }
import ./ink { Coordinate, Distance, Pixel }
import ./names { Glyph, PartName }
import ./raster { Zoom }
import ./spacer { Spacer }

pub table Direction | step: Pixel {
  left              | Pixel { x: -1, y: 0 }
  right             | Pixel { x: 1, y: 0 }
  up                | Pixel { x: 0, y: 1 }
  down              | Pixel { x: 0, y: -1 }
}

pub table Change | amount: Int {
  less           | -1
  more           | 1
}

pub table Screen | title: Str {
  drawing        | "Draw"
  kerning        | "Kern"
  guides         | "Guides"
  proof          | "Proof"
}

// What moving the cursor leaves behind.
pub type Pen = lifted | drawing | erasing

// What the maker can be asked to type.
pub table Question | prompt: Str {
  go_to            | "Go to letter or part:"
  use_part         | "Use the part:"
  accent           | "Base and marks:"
  pair             | "Go to pair:"
  sample           | "Sample:"
}

pub type Action =
  | move(Direction)
  | toggle_pixel
  | switch_pen
  | shift(Direction)
  | change_advance(Change)
  | fit_advance
  | select_reference
  | switch_anchor
  | remove_reference
  | open_source
  | browse_pairs(Change)
  | kern(Change)
  | accept_one
  | accept_all
  | clear_kerning
  | switch_steady_digits
  | browse_guides(Change)
  | change_guide(Change)
  | show(Screen)
  | next_screen
  | switch_zoom
  | switch_help
  | browse(Change)
  | delete
  | undo
  | redo
  | ask(Question)
  | answer
  | cancel

// Why an action did nothing, in words for the maker.
pub data Refusal { message: Text }

// A font as it was, and where the maker made the change that replaced it.
type Version { font: Frozen<Font>, screen: Screen, glyph: Glyph, pair: Pair? }

pub type App {
  pub readonly font: Frozen<Font>,
  pub readonly spacer: Frozen<Spacer>,
  // Goes up whenever the font changes.
  pub readonly revision: Int = 0,
  pub readonly screen: Screen = :drawing,
  pub readonly glyph: Glyph = :letter('A'),
  // A position in the open letter's references.
  pub readonly selected: Size? = none,
  pub readonly cursor: Pixel = Pixel { x: 0, y: 0 },
  pub readonly pen: Pen = :lifted,
  pub readonly guide: Guide = :ascent,
  pub readonly zoom: Zoom = :blocks,
  pub readonly shows_help: Bool = false,
  // What the last action has to say.
  pub readonly notice: Text = "",
  pub readonly question: Question? = none,
  pub typed: Text = "",
  pair: Pair? = none,
  past: List<Version> = [],
  future: List<Version> = [],
}
  // The suggestions are always those of the font as it is now.
  claim identical(@spacer.face.value, @font.value)

pub fn App.new(take font: Font) -> App {
  spacer = Frozen.of(Spacer(font))
  App { font: spacer.face, spacer }
}

spec fn pair_set_by(action: Action, open: Pair?) -> Pair? {
  if action is :kern(_) | :clear_kerning { open } else { none }
}

// Does all of an action, or else none of it and says why.
pub fn App.perform(edit self, action: Action) {
  // Apart from undo and redo, an adjustment by hand is changed only by the keys that set or clear
  // it, while its pair is open. An action that's added later has to prove this too.
  claim if action is not :undo | :redo {
    font.keeps_hand_adjustments(old @font.value, @font.value, pair_set_by(action, @pair))
  }

  claim if action is :kern(_) | :clear_kerning { @pair == (old self).open_pair() }

  // Nor does an action touch a comment, unless it removes what that belongs to.
  claim if action is not :undo | :redo { font.keeps_comments(old @font.value, @font.value) }

  // Switching steady digits changes nothing else that the spacing comes from.
  claim if action is :switch_steady_digits { font.is_switched(old @font.value, @font.value) }

  @notice = ""
  var draft = copy @font.value
  @apply(edit draft, action) catch e {
    @notice = match e {
      Refusal(refusal) => refusal.message
      Conflict(conflict) => conflict.message()
    }

    return
  }

  if action is not :undo | :redo and draft != @font.value { @record(draft) }
}

// Puts another font in place of this one, as a change that can be undone.
pub fn App.replace_font(edit self, take face: Font) {
  @record(face)
  (@selected, @pen, @notice) = (none, :lifted, "")
}

pub fn App.tell(edit self, take notice: Text) { @notice = notice }

fn App.record(edit self, take changed: Font) {
  @past.push(Version { font: @font, screen: @screen, glyph: @glyph, pair: @pair })
  @future.clear()
  @set_font(changed)
}

fn App.set_font(edit self, take face: Font) {
  @spacer = Frozen.of(Spacer(face))
  @font = @spacer.face
  @revision += 1
}

fn App.apply(edit self, edit draft: Font, action: Action) {
  claim font.keeps_hand_adjustments(old draft, draft, pair_set_by(action, @pair))
  claim if action is :kern(_) | :clear_kerning { @pair == (old self).open_pair() }
  claim font.keeps_comments(old draft, draft)
  claim if action is :switch_steady_digits { succeeds and font.is_switched(old draft, draft) }
  claim action is :undo | :redo or identical(@font, old @font)

  match action {
    :move(direction) => {
      @cursor = @cursor.moved(direction.step) else fail past_limit()
      @use_pen(edit draft)
    }
    :toggle_pixel => @paint(edit draft, not draft.own_pixels(@glyph).has(@cursor))
    :switch_pen => {
      @pen = match @pen {
        :lifted => :drawing
        :drawing => :erasing
        :erasing => :lifted
      }

      // Erasing waits for a move, since it's also on the way to lifting the pen.
      if @pen is :drawing { @use_pen(edit draft) }
    }
    :shift(direction) => @shift(edit draft, direction)
    :change_advance(change) =>
      @set_advance(edit draft, draft.shape(@open_letter()).advance + change.amount)
    :browse_pairs(change) => {
      open = @hold_pair()
      @pair = neighbor(@pairs(), open, change)
    }
    :kern(change) => @kern_by_hand(edit draft, change)
    :accept_one => @accept_one(edit draft)
    :accept_all => @accept_all(edit draft)
    :clear_kerning => draft.clear_kerning(@hold_pair())
    :switch_steady_digits => draft.set_steady_digits(not draft.has_steady_digits)
    :browse_guides(change) => @guide = neighbor(Guide.all, @guide, change)
    :change_guide(change) => draft.guides = draft.guides.changed(@guide, change.amount)
      else fail Refusal { message: "The {guides.rule}" }
    :show(screen) => @screen = screen
    :next_screen => @screen = neighbor(Screen.all, @screen, :more)
    :switch_help => @shows_help = not @shows_help
    :switch_zoom => @zoom = if @zoom is :blocks { :dots } else { :blocks }
    :browse(change) => @open(neighbor(@glyphs(), @glyph, change))
    :select_reference => @select_reference()
    :switch_anchor => @switch_anchor(edit draft)
    :remove_reference => @remove_reference(edit draft)
    :open_source => @open_source()
    :delete => @delete(edit draft)
    :undo => {
      version = @past.pop() else fail Refusal { message: "There's nothing to undo" }
      @future.push(@restore(version))
    }
    :redo => {
      version = @future.pop() else fail Refusal { message: "There's nothing to redo" }
      @past.push(@restore(version))
    }
    :ask(question) => (@question, @typed) = (question, @first_answer(question))
    :answer => {
      // A refused answer leaves the question open, so that it can be mended.
      if @question is some(question) { @answer(edit draft, question, unicode.nfc(@typed)) }
      @question = none
    }
    :cancel => (@question, @selected, @pen) = (none, none, :lifted)
    :fit_advance => @fit_advance(edit draft)
  }
}

// Goes back or forward to a version, and returns the one that it leaves.
fn App.restore(edit self, version: Version) -> Version {
  left = Version { ..version, font: @font }
  @set_font(version.font.value)
  @open(version.glyph)
  (@screen, @pair) = (version.screen, version.pair)
  left
}

fn App.first_answer(self, question: Question) -> Text {
  match question {
    :go_to | :use_part | :pair => ""
    :accent => accents.usual_recipe(@font.value, @open_letter())
    :sample => @font.sample
  }
}

fn App.answer(edit self, edit draft: Font, question: Question, answer: Str) {
  match question {
    :go_to => @open(names.to_glyph(answer) else fail Refusal {
      message: "Type one letter, a code such as U+00E9, or a part's name such as stem",
    })
    :accent => @build_accented(edit draft, answer)
    :pair => @pair = to_pair(answer) else fail Refusal { message: "Type two letters, such as AV" }
    :use_part => @use_part(edit draft, part_name(answer))
    :sample => draft.sample = Sample.of(answer)
      else fail Refusal { message: "The sample can't have control characters" }
  }
}

fn part_name(word: Str) -> PartName {
  PartName.of(word) else fail Refusal { message: "That won't do: {names.part_name_rule}" }
}

// The glyphs to browse: the letters of the font and its sample, the parts, and the one that's open.
pub fn App.glyphs(self) -> List<Glyph> {
  var chars = Set.of(@font.letters.keys() + @font.sample.char_list())
  var parts = Set.of(@font.parts.keys())
  match @glyph {
    :letter(char) => chars.add(char)
    :part(name) => parts.add(name)
  }

  chars.keys().sorted().map(char => Glyph.letter(char))
    + parts.keys().sorted().map(name => Glyph.part(name))
}

// Returns the item before or after `current`, going round at the ends.
fn neighbor<T: Equal + Copy>(items: [T], current: T, change: Change) -> T {
  at = items.find(current) else panic("the current item is always listed")
  items[(at + change.amount).floor_mod(items.size)]
}

fn App.open(edit self, take glyph: Glyph) { (@glyph, @selected, @pen) = (glyph, none, :lifted) }

fn past_limit() -> Refusal { Refusal { message: "That's as far as it goes" } }
