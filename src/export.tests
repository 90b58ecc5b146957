import ./sample_fonts { exported, pocket, tiny }

fn Export.listed(self) -> List<Text> { @pairs.map(each => "{each.pair.words()} {each.amount}") }

const two_letters = "fontbench 1\nletter b advance 2\nletter a advance 2\n"

test "letters are in code order, each once, and the space is always among them" {
  expect exported("fontbench 1").chars == [' ']
  expect exported("{two_letters}letter U+0009 advance 8").chars == ['\t', ' ', 'a', 'b']
  expect exported(two_letters, only: each("bb", "b b")).chars == [' ', 'b']
  expect exported(two_letters, only: "").chars == [' ']
}

test "every undrawn letter is named once, apart from the space" {
  expect exported(two_letters, only: "ya x\u{a0}y") fails Undrawn { chars: ['x', 'y', '\u{a0}'] }
}

test "pairs are in order, without those of 0 or of a letter that's left out" {
  lines = "{two_letters}kern b a 3\nkern a b -1\nkern a a 0\nkern a U+0020 2\nkern a z 1"
  expect exported(lines).listed() == ["a U+0020 2", "a b -1", "b a 3"]
  expect exported(lines, only: "a").listed() == ["a U+0020 2"]
}

test "a letter that's left out still holds a suggestion back" {
  expect exported(pocket(), only: "r,").listed() == ["r , -2"]

  held_back = pocket("letter _ advance 4\npixels 0 -1\n########\n")
  expect exported(held_back, only: "r,").chars == [' ', ',', 'r']
  expect exported(held_back, only: "r,").listed().is_empty()
}

test "ink is past a guide from one row beyond it" {
  (pixels, expected) = each<(Str, List<Text>)>(
    ("0 9\n#", []),
    ("0 -2\n#", []),
    ("0 10\n#", ["The letter a has ink past the ascent"]),
    ("0 -3\n#", ["The letter a has ink past the descent"]),
    ("0 10\n{"#\n".repeat(14)}", ["The letter a has ink past the ascent and the descent"]),
  )

  file = "fontbench 1\nletter a advance 2\npixels {pixels}"
  expect exported(file).warnings() == expected
  expect exported(file, only: "").warnings().is_empty()
}

test "a mark can take its letter past the ascent" {
  expect exported(tiny.replace("above 0 0", "above 0 6")).warnings()
    == ["The letter ȯ has ink past the ascent"]
}

test "a backward pair that stops no suggestion isn't warned of" {
  expect exported(pocket("kern T . -7")).warnings().is_empty()
}
