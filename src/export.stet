// The letters and pairs that an export holds, in either format.
import ./backward
import ./font { Pair }
import ./ink
import ./names
import ./spacer { Spacer }

// A pair with its adjustment in use.
pub data Kerned { pair: Pair, amount: Int }

// `spacer` has the whole font, so that leaving letters out changes no pair's number. `chars` and
// `pairs` are in code order.
pub type Export {
  pub readonly spacer: Spacer,
  pub readonly chars: List<Char>,
  pub readonly pairs: List<Kerned>,
}

// The letters that were asked for and aren't in the font, in code order.
pub data Undrawn { chars: List<Char> }

pub fn Undrawn.message(self) -> Text {
  "these letters aren't drawn: {@chars.map(char => names.of_letter(char)).join(" ")}"
}

// Takes every letter, or else those of `only`, and the space whether or not it's drawn.
pub fn Export.new(take spacer: Spacer, only: Str? = none) -> Export {
  spec face = (old spacer).face.value

  // It has just the letters that were asked for, and is refused only for one that isn't drawn.
  claim succeeds
    == if only is some(text) {
      every char in text.char_list() { char == ' ' or face.letters.has(char) }
    } else {
      true
    }

  claim if succeeds {
    identical(result.spacer, old spacer) and every char: Char {
      result.chars.has(char)
        == (char == ' '
          or if only is some(text) { text.char_list().has(char) } else { face.letters.has(char) })
    }
  }

  // It has just the pairs of those letters that the proof adjusts, with the proof's numbers.
  claim if succeeds {
    every kerned in result.pairs {
      result.chars.has(kerned.pair.left)
        and result.chars.has(kerned.pair.right)
        and kerned.amount != 0
        and kerned.amount == result.spacer.adjustment(kerned.pair)
    }
  }

  claim if succeeds {
    every pair: Pair {
      if result.chars.has(pair.left)
          and result.chars.has(pair.right)
          and result.spacer.adjustment(pair) != 0 {
        any kerned in result.pairs { kerned.pair == pair }
      }
    }
  }

  var wanted =
    Set.of(if only is some(text) { text.char_list() } else { spacer.face.letters.keys() })
  wanted.add(' ')
  chars = wanted.keys().sorted()
  undrawn = chars.filter(char => char != ' ' and not spacer.face.letters.has(char))
  if not undrawn.is_empty() { fail Undrawn { chars: undrawn } }

  pairs = kerned_among(spacer, wanted)
  Export { spacer, chars, pairs }
}

fn kerned_among(spacer: Spacer, chars: Set<Char>) -> List<Kerned> {
  claim every kerned in result {
    chars.has(kerned.pair.left)
      and chars.has(kerned.pair.right)
      and kerned.amount != 0
      and kerned.amount == spacer.adjustment(kerned.pair)
  }

  claim every pair: Pair {
    if chars.has(pair.left) and chars.has(pair.right) and spacer.adjustment(pair) != 0 {
      any kerned in result { kerned.pair == pair }
    }
  }

  var found = List<Kerned>()
  ordered = spacer.face.kerning.keys().sorted()
  for at, pair in ordered {
    invariant every done in ordered[..at] {
      if chars.has(done.left) and chars.has(done.right) and spacer.adjustment(done) != 0 {
        any kerned in found { kerned.pair == done }
      }
    }

    if not (chars.has(pair.left) and chars.has(pair.right)) { continue }
    amount = spacer.adjustment(pair)
    if amount != 0 { found.push(Kerned { pair, amount }) }
  }

  found
}

// Returns the warnings that apply to either format.
pub fn Export.warnings(self) -> List<Text> {
  face = @spacer.face.value
  var found = List<Text>()
  for char in @chars {
    box = ink.bounds(face.shape(char).ink) else continue
    guides = match (box.top >= face.guides.ascent, box.bottom < -face.guides.descent) {
      (false, false) => continue
      (true, false) => "ascent"
      (false, true) => "descent"
      (true, true) => "ascent and the descent"
    }

    found.push("The letter {names.of_letter(char)} has ink past the {guides}")
  }

  if @spacer.stopped_by is some(pair) { found.push(backward.notice(pair)) }
  found
}
