// Whole fonts, drawn by chance, for the tests of any module.
import random { Rng }
import ./font { Anchor, Font, Letter, Pair, Reference, Sample }
import ./guides { Guides }
import ./ink { Pixel }
import ./names { PartName }

// What a font is drawn from. Ink may lie up to `overhang` columns outside its letter's advance, and
// an adjustment by hand is from `-tightest` to 2.
pub data Palette {
  chars: List<Char> = ['a', 'b', 'c', 'd', '1', 'é', ' '],
  part_names: List<PartName> = ["stem", "acute"],
  overhang: Int = 1,
  tightest: Int = 2,
}

pub fn pick<T: Copy>(edit dice: Rng, items: [T]) -> T { items[dice.below(items.size)] }

fn scattered(edit dice: Rng, left: Int, right: Int) -> Set<Pixel> {
  var pixels = Set<Pixel>()
  if left > right { return pixels }
  for _ in 0..dice.below(7) {
    pixels.add(Pixel { x: dice.between(left, right), y: dice.between(-2, 6) })
  }

  pixels
}

fn references(edit dice: Rng, face: Font, count: Int) -> List<Reference> {
  var made = List<Reference>()
  for _ in 0..count {
    made.push(Reference {
      part: dice.choice(face.parts.keys()) else break,
      anchor: pick(edit dice, Anchor.all),
      offset: Pixel { x: dice.between(-1, 1), y: dice.between(-1, 1) },
    })
  }

  made
}

fn any_guides(edit dice: Rng) -> Guides {
  x_height = dice.between(1, 5)
  cap_height = x_height + dice.below(3)
  Guides {
    ascent: cap_height + dice.below(3),
    cap_height,
    x_height,
    descent: dice.below(3),
    gap: pick(edit dice, [1, 1, 1, 2, 3]),
  }
}

pub fn drawn_letter(edit dice: Rng, face: Font, palette: Palette) -> Letter {
  advance = dice.below(7)
  overhang = if dice.chance(0.3) { palette.overhang } else { 0 }
  pixels = scattered(edit dice, -overhang, advance - 1 + overhang)
  count = pick(edit dice, [0, 0, 0, 0, 1, 2])
  Letter { body: :drawn(pixels, advance), references: references(edit dice, face, count) }
}

pub fn any_part(edit dice: Rng) -> Set<Pixel> {
  left = dice.between(-1, 1)
  scattered(edit dice, left, left + dice.below(4))
}

// Each of the palette's letters is drawn, accented or missing, and each pair of them is suggested,
// set by hand or neither.
pub fn any_font(edit dice: Rng, palette: Palette = Palette {}) -> Font {
  var face = Font.new(), bases = List<Char>(), sample = ""
  face.guides = any_guides(edit dice)
  face.set_steady_digits(dice.chance(0.5))
  for name in palette.part_names {
    if dice.chance(0.7) { face.set_part(name, any_part(edit dice)) }
  }

  var chars = Set.of(palette.chars).keys()
  dice.shuffle(edit chars)
  for char in chars {
    if dice.chance(0.1) { continue }
    if dice.chance(0.25) and dice.choice(bases) is some(base) {
      count = dice.below(4)
      marks = references(edit dice, face, count)
      face.set_letter(char, Letter { body: :based_on(base), references: marks })
    } else {
      face.set_letter(char, drawn_letter(edit dice, face, palette))
      bases.push(char)
    }
  }

  share_by_hand = pick(edit dice, [0.0, 0.05, 0.2])
  for left in chars {
    for right in chars {
      pair = Pair { left, right }
      if dice.chance(share_by_hand) { face.set_by_hand(pair, dice.between(-palette.tightest, 2)) }
      if dice.chance(0.5) { face.accept_suggestions([pair]) }
    }
  }

  for _ in 0..dice.below(30) {
    char = pick(edit dice, chars)
    if not char.is_unsafe_to_print() { sample.push_char(char) }
  }

  face.sample = Sample.of(sample) else panic("control characters were left out")
  face
}

pub fn without_pair(take face: Font, pair: Pair) -> Font {
  face.clear_kerning(pair)
  face
}
