// Finds the ink that the font really has around a pair, which is all that may open a steady one.
//
// Neighbors leave room for more than that. They stop at each letter's wall, and take every row to
// be filled as far as depth 0. So this search adds no walls, and gives the ink such a head start
// that nothing at depth 0 matters.
part of neighbors

const head_start = 1 << 32

pub type NearbyInk { before: Neighbors, after: Neighbors }

// `scope` has to be one in which `find` has found a limit. No line in it runs backward without end,
// so the search settles.
pub fn NearbyInk.new(face: Font, scope: Scope) -> NearbyInk {
  claim every char, _ in face.letters { result.has_room_for(face.shape(char)) }

  NearbyInk { before: find_ink(face, :left, scope), after: find_ink(face, :right, scope) }
}

fn find_ink(face: Font, side: Side, scope: Scope) -> Neighbors {
  claim has_all_ink(result, face, side)

  // Only a pair that's pulled closer brings ink any nearer.
  links = links_of(face, side, scope).filter(link => link.step < face.advance(link.far))
  var found = Neighbors { side, scope }
  for char, _ in face.letters {
    shape = face.shape(char)
    found.anywhere.add_ink(side, shape, shape.advance - head_start, 1, :letter(char))
  }

  for link in links.filter(link => face.letters.has(link.far)) {
    edit near = found.by_hand.get_or_insert(link.near, Outline {})
    near.add_ink(side, face.shape(link.far), link.step - head_start, 1, :pair(link.pair))
  }

  var history = found.changes_since(Neighbors { side, scope })
  loop {
    // Carrying only adds ink, so what the letters bring by themselves is never lost.
    invariant has_all_ink(found, face, side)

    next = found.carried(face, links)
    if next == found { break }
    history.append(next.changes_since(found))
    found = next
  }

  found.history = history
  found
}

fn own_ink(face: Font, side: Side, char: Char) -> Outline {
  claim every point in face.shape(char).ink {
    depth_of(side, face.shape(char), point.x) + head_start <= reach(result, point.y)
  }

  var own = Outline {}
  own.add_ink(side, face.shape(char), -head_start, 1, :letter(char))
  own
}

// The width of a pair with no adjustment, and both sides' head starts.
fn room(face: Font, pair: Pair) -> Int {
  face.advance(pair.left) + face.advance(pair.right) + 2 * head_start
}

// Whether, with no adjustment, no third letter's ink can touch or pass any on the other side.
pub fn NearbyInk.is_clear(self, face: Font, pair: Pair) -> Bool {
  claim if result {
    @is_clear_at_rest(face.shape(pair.left), face.shape(pair.right))
  }

  (earlier, later) = (@before.beyond(face, pair.left), @after.beyond(face, pair.right))
  outline.least_width(earlier, own_ink(face, :right, pair.right), 1) <= room(face, pair)
    and outline.least_width(own_ink(face, :left, pair.left), later, 1) <= room(face, pair)
    and outline.least_width(earlier, later, 1) <= room(face, pair)
}

// Returns what brings such ink there. Ink that's in the way of the pair's own letters comes first,
// and then the deeper of the two sides.
pub fn NearbyInk.cause(self, face: Font, pair: Pair) -> Cause? {
  width = room(face, pair) + 1
  for (left, right) in [
    (own_ink(face, :left, pair.left), own_ink(face, :right, pair.right)),
    (@before.beyond(face, pair.left), @after.beyond(face, pair.right)),
  ] {
    found = [
      @before.obstacle_at(pair.left, width, right, 1),
      @after.obstacle_at(pair.right, width, left, 1),
    ]

    if found.filter_map(tip => tip).max_by(tip => tip.depth) is some(tip) { return tip.cause }
  }

  none
}
