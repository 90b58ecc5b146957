// The comments that the maker wrote in the font's file. They're part of the font, so that undo
// brings them back with whatever they belong to.
part of font

// What a file gives once, and a comment can belong to. Each kind is a case of its own, since a part
// may have any name, even that of a guide.
pub type Subject = sample | guide(Guide) | steady_digits | glyph(Glyph) | pair(Pair)

// Where in the file a comment is saved.
pub type Place = top | above(Subject) | end

pub fn Font.has_place(self, place: Place) -> Bool {
  match place {
    :top | :end | :above(:sample) | :above(:guide(_)) => true
    :above(:steady_digits) => @has_steady_digits
    :above(:glyph(glyph)) => @has(glyph)
    :above(:pair(pair)) => @kerning.has(pair)
  }
}

// Whatever is still in the font has just the comments that it had.
pub spec fn keeps_comments(was: Font, now: Font) -> Bool {
  every place: Place {
    if now.has_place(place) { now.comments.get(place) == was.comments.get(place) }
  }
}

// `comment` is the rest of a line, after its `//`.
pub fn Font.add_comment(edit self, take place: Place, take comment: Text) {
  require @has_place(place)

  @comments.edit_value(all => all.get_or_insert(place, []).push(comment))
}

fn Font.remove_comments(edit self, subject: Subject) {
  _ = @comments.edit_value(all => all.swap_remove(:above(subject)))
}
