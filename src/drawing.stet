// The actions that change the open glyph.
part of app

fn App.open_letter(self) -> Char {
  :letter(char) = @glyph else fail Refusal { message: "That's for a letter, and this is a part" }
  char
}

fn redraw(edit draft: Font, char: Char, take pixels: Set<Pixel>, advance: Distance) {
  letter = draft.letter_or_blank(char)
  if letter.base() is some(base) {
    fail Refusal { message: "This follows {names.of_letter(base)}. Press esc and o to open that" }
  }

  draft.set_letter(char, font.Letter { ..letter, body: :drawn(pixels, advance) })
}

fn App.set_pixels(self, edit draft: Font, take pixels: Set<Pixel>) {
  // This keeps an eraser from adding a blank glyph to the font.
  if pixels == draft.own_pixels(@glyph) { return }
  match @glyph {
    :letter(char) => redraw(edit draft, char, pixels, draft.shape(char).advance)
    :part(name) => draft.set_part(name, pixels)
  }
}

fn App.use_pen(self, edit draft: Font) {
  if @pen is not :lifted { @paint(edit draft, @pen is :drawing) }
}

fn App.paint(self, edit draft: Font, is_inked: Bool) {
  var pixels = draft.own_pixels(@glyph)
  if is_inked { pixels.add(@cursor) } else { pixels.swap_remove(@cursor) }
  @set_pixels(edit draft, pixels)
}

fn moved(pixel: Pixel, direction: Direction) -> Pixel {
  pixel.moved(direction.step) else fail past_limit()
}

// Moves the selected reference, or else the glyph's own pixels.
fn App.shift(self, edit draft: Font, direction: Direction) {
  if @selected is none {
    shifted = draft.own_pixels(@glyph).map(pixel => moved(pixel, direction))
    return @set_pixels(edit draft, Set.of(shifted))
  }

  @edit_references(edit draft, (edit references) => {
    edit reference = references[@selection()]
    reference.offset = moved(reference.offset, direction)
  })
}

fn App.set_advance(self, edit draft: Font, advance: Int) {
  checked = Distance.of(advance) else fail past_limit()
  redraw(edit draft, @open_letter(), draft.own_pixels(@glyph), checked)
}

fn App.fit_advance(self, edit draft: Font) {
  box = ink.bounds(draft.drawn_ink(@open_letter()))
    else fail Refusal { message: "Draw something first" }
  @set_advance(edit draft, box.right + 1 + draft.guides.gap)
}

fn App.delete(edit self, edit draft: Font) {
  match @glyph {
    :letter(char) => draft.remove_letter(char)
    :part(name) => draft.remove_part(name)
  }

  if @font.has(@glyph) { @notice = "Deleted {@glyph.word()}. Press u to undo" }
  (@selected, @pen) = (none, :lifted)
}

// Returns the references of the open glyph. A part has none.
pub fn App.references(self) -> List<Reference> {
  if @glyph is :letter(char) { @font.letter_or_blank(char).references } else { [] }
}

fn App.edit_references(self, edit draft: Font, change: fn(edit List<Reference>) fails Refusal) {
  char = @open_letter()
  var letter = draft.letter_or_blank(char)
  change(edit letter.references)
  draft.set_letter(char, letter)
}

fn App.selection(self) -> Size {
  @selected else fail Refusal { message: "Select a part with n first" }
}

fn App.use_part(edit self, edit draft: Font, name: PartName) {
  reference = Reference { part: name, anchor: :origin, offset: @cursor }
  @edit_references(edit draft, (edit references) => references.push(reference))
  @selected = @references().size
}

// Steps through the references, and then to none of them.
fn App.select_reference(edit self) {
  if @references().is_empty() {
    fail Refusal { message: "No part is used here. Add one with r" }
  }

  next = if @selected is some(at) { at + 1 } else { 0 }
  @selected = if next < @references().size { next } else { none }
}

fn App.switch_anchor(self, edit draft: Font) {
  @edit_references(edit draft, (edit references) => {
    edit reference = references[@selection()]
    reference.anchor = neighbor(font.Anchor.all, reference.anchor, :more)
    reference.offset = Pixel { x: 0, y: 0 }
  })
}

fn App.remove_reference(edit self, edit draft: Font) {
  @edit_references(edit draft, (edit references) => { _ = references.remove(@selection()) })
  @selected = none
}

// Opens the selected part, or else the base.
fn App.open_source(edit self) {
  if @selected is none and @font.letter_or_blank(@open_letter()).base() is some(base) {
    return @open(:letter(base))
  }

  @open(:part(@references()[@selection()].part))
}

fn App.build_accented(edit self, edit draft: Font, recipe: Str) {
  words = recipe.words().list()
  base = names.to_letter(words.first() else "")
    else fail Refusal { message: "Type a base letter and then its marks, such as: e acute" }

  accents.build(edit draft, @open_letter(), base, words[1..].map(word => part_name(word)))
  @selected = if words.size > 1 { words.size - 2 } else { none }
  @pen = :lifted
}
