// Finds a backward pair to blame when there's no limit to where a font's ink can be. Many are
// harmless, and some do harm only together, so this searches again with some of them cleared.
import ./font { Font, Pair }
import ./neighbors
import ./outline { Side }

fn has_limit(face: Font) -> Bool { Side.all.all(side => neighbors.find(face, side) is not none) }

// For a font with no limit. There's always one with no backward pairs, so as they're put back in
// order, one of them takes it away. Returns that one.
pub fn culprit(face: Font) -> Pair {
  claim face.is_backward(result)

  suspects = face.kerning.keys().filter(pair => face.is_backward(pair)).sorted()
  if suspects is [only] { return only }

  // A line that runs backward does so whatever its ink, and the search is much quicker with none.
  blank = face.without_ink()
  searched = if has_limit(blank) { face } else { blank }

  // There's a limit with the first `few` of the suspects, and none with the first `many`.
  var few = 0, many = suspects.size
  while many - few > 1 {
    kept = (few + many) / 2
    var trial = copy searched
    for pair in suspects[kept..] { trial.clear_kerning(pair) }
    if has_limit(trial) { few = kept } else { many = kept }
  }

  suspects[few]
}

// What the maker is told of a culprit, on the screens and by an export.
pub fn notice(pair: Pair) -> Text {
  "The backward pair {pair.words()} stops suggestions from pulling closer"
}
