// The neighbors on both sides of a pair, and how wide they need it to be.
part of neighbors

pub type Surroundings { pub readonly before: Neighbors, pub readonly after: Neighbors }
  claim @before.side is :left and @after.side is :right
  claim @before.scope == @after.scope and @before.measure == @after.measure

// Returns none if there's no limit on one of the sides.
pub fn find_both(face: Font, scope: Scope, measure: Measure) -> Surroundings? {
  claim if result is some(found) {
    found.before.is_found(face, :left, scope, measure)
      and found.after.is_found(face, :right, scope, measure)
  }

  before = try find(face, :left, scope, measure)
  after = try find(face, :right, scope, measure)
  Surroundings { before, after }
}

// Returns the outlines of just the pair's two letters.
pub fn Surroundings.own_outlines(self, face: Font, pair: Pair) -> (Outline, Outline) {
  (@before.own_outline(face, pair.left), @after.own_outline(face, pair.right))
}

// Returns the outlines of the pair's letters, each with all that can stand beyond it.
pub fn Surroundings.whole_outlines(self, face: Font, pair: Pair) -> (Outline, Outline) {
  (@before.outline_at(face, pair.left), @after.outline_at(face, pair.right))
}

// Whether, with no adjustment, each third letter leaves the gap to all that's across the pair.
pub fn Surroundings.is_clear(self, face: Font, pair: Pair, gap: Int) -> Bool {
  require gap >= 1

  claim if result and @before.measure is :ink {
    @is_clear_at_rest(face.shape(pair.left), face.shape(pair.right))
  }

  width = face.advance(pair.left) + face.advance(pair.right)
  (earlier, later) = (@before.beyond(face, pair.left), @after.beyond(face, pair.right))
  outline.least_width(earlier, @after.own_outline(face, pair.right), gap) <= width
    and outline.least_width(@before.own_outline(face, pair.left), later, gap) <= width
    and outline.least_width(earlier, later, gap) <= width
}

// Returns what needs the pair to be this wide, given that some third letter does. Ink that's in the
// way of the pair's own letters comes first, and then ink from its two sides that meets.
pub fn Surroundings.cause(self, face: Font, pair: Pair, width: Int, gap: Int) -> Cause {
  tip = @obstacle(pair, width, gap, @own_outlines(face, pair))
    else @obstacle(pair, width, gap, @whole_outlines(face, pair))
  tip?.cause else panic("the neighbors need this width")
}

// Returns some ink that's in the way of the outline on the other side from it. If each side has
// some, the deeper is likelier to be what needs mending.
fn Surroundings.obstacle(
  self,
  pair: Pair,
  width: Int,
  gap: Int,
  sides: (Outline, Outline),
) -> Tip? {
  (left, right) = sides
  found = [
    @before.obstacle_at(pair.left, width, right, gap),
    @after.obstacle_at(pair.right, width, left, gap),
  ]

  found.filter_map(tip => tip).max_by(tip => tip.depth)
}
