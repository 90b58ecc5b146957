// Works out a font's suggestions, and the adjustment that each pair ends up with.
import ./font { Font, Pair }
import ./ink { Point, Shape }
import ./spacing

// It borrows the font, so it can't be kept past a change to it.
pub type Spacer { pub readonly face: read Font }

pub fn Spacer.new(face: Font) -> Spacer { Spacer { face } }

fn moved_right(shape: Shape, by: Int) -> List<Point> {
  shape.ink.map(point => Point { x: point.x + by, y: point.y })
}

// Returns the pair's two shapes, each with the ink of every letter that's kerned by hand to its far
// side.
fn with_hand_neighbors(face: Font, pair: Pair) -> (Shape, Shape) {
  var left = face.shape(pair.left), right = face.shape(pair.right)
  for other, kerning in face.kerning {
    :by_hand(amount) = kerning else continue
    if other.right == pair.left {
      before = face.shape(other.left)
      left.ink.append(moved_right(before, -(before.advance + amount)))
    }

    if other.left == pair.right {
      right.ink.append(moved_right(face.shape(other.right), right.advance + amount))
    }
  }

  (left, right)
}

pub fn Spacer.suggestion(self, pair: Pair) -> Int {
  alone = spacing.suggest(@face.shape(pair.left), @face.shape(pair.right), @face.guides.gap)
  if alone >= 0 { return alone }

  // A third letter may have been pulled in by hand, over one of these two. That can stop the pair
  // from closing up, but it's no reason to open it.
  (left, right) = with_hand_neighbors(@face, pair)
  max(alone, min(spacing.suggest(left, right, @face.guides.gap), 0))
}

// Returns what's added to the left letter's advance when the right one follows it.
pub fn Spacer.adjustment(self, pair: Pair) -> Int {
  spec left = @face.shape(pair.left)
  spec right = @face.shape(pair.right)
  claim if @face.kerning.get(pair) is some(:by_hand(amount)) { result == amount }
  claim if not @face.kerning.has(pair) { result == 0 }
  claim if @face.kerning.get(pair) == :suggested {
    spacing.are_apart(left, right, left.advance + result)
      and spacing.keeps_sides(left, right, left.advance + result)
  }

  match @face.kerning.get(pair) {
    none => 0
    some(:by_hand(amount)) => amount
    some(:suggested) => @suggestion(pair)
  }
}
