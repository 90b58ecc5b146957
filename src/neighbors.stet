// Finds where other letters' ink can be around a letter, in any text at all.
//
// Ink gets there by hanging over its own letter's advance, or by an adjustment that was set by
// hand, and it may pass over several narrow letters on the way.
part nearby_ink, proofs/neighbors

import ./font { Font, Pair }
import ./ink { Shape }
import ./outline { Cause, Outline, Side, Tip, covers, covers_letter, depth_of, reach, wall_of }

// Backward pairs can make a line run backward without end. So in a font that has one, ink that's
// still advancing after it has been carried over this many letters is taken to have no limit.
const max_rounds = 16

// The lines that a search allows for: all of them, or those with no backward pair.
pub type Scope = any_line | forward_lines

// The letters beyond one side of a pair. Their ink is within `anywhere` at any letter, apart from
// what `by_hand` adds for that letter.
pub type Neighbors {
  pub readonly side: Side,
  pub readonly scope: Scope,
  anywhere: Outline = Outline {},
  by_hand: Map<Char, Outline> = Map(),
  // How those grew, in the order of the search's rounds.
  history: List<Stage> = [],
}

// An outline as one round left it. It's for the letter `near`, or else for any letter.
data Stage { near: Char?, ink: Outline }

// A pair that's set by hand. Ink passes from the `far` letter to the `near` one, `step` columns on.
data Link { pair: Pair, far: Char, near: Char, step: Int }

fn links_of(face: Font, side: Side, scope: Scope) -> List<Link> {
  claim every pair, kerning in face.kerning {
    if kerning is :by_hand(amount) and scope.has(face, pair) {
      any link in result {
        link.far == far_letter(side, pair)
          and link.near == near_letter(side, pair)
          and link.step == face.advance(link.far) + amount
      }
    }
  }

  var links = List<Link>()
  for pair, kerning in face.kerning {
    :by_hand(amount) = kerning else continue
    (far, near) = if side is :left { (pair.left, pair.right) } else { (pair.right, pair.left) }
    step = face.advance(far) + amount
    if scope is :any_line or step >= 0 { links.push(Link { pair, far, near, step }) }
  }

  links
}

// Returns the ink of just the next letter.
fn adjacent(face: Font, side: Side, scope: Scope, links: [Link]) -> Neighbors {
  claim result.side == side and result.scope == scope and has_adjacent(result, face, links)

  var found = Neighbors { side, scope }
  for char, _ in face.letters {
    shape = face.shape(char)
    found.anywhere.add_letter(side, shape, shape.advance, face.guides.gap, :letter(char))
  }

  for link in links {
    edit near = found.by_hand.get_or_insert(link.near, Outline {})
    near.add_letter(side, face.shape(link.far), link.step, face.guides.gap, :pair(link.pair))
  }

  found
}

// Carries all the ink over one more letter. It reads only the last round, so the order of the links
// makes no difference, and a font has the same suggestions once it's saved and opened.
fn Neighbors.carried(self, face: Font, links: [Link]) -> Neighbors {
  claim keeps(result, self)
  claim every char, ink in @by_hand { covers(result.anywhere, ink, face.advance(char)) }
  claim every link in links { carries_over(result, self, link.far, link.near, link.step) }

  var next = copy self
  for char, ink in @by_hand { next.anywhere.add(ink, face.advance(char), face.guides.gap) }
  for link in links {
    edit near = next.by_hand.get_or_insert(link.near, Outline {})
    near.add(@anywhere, link.step, face.guides.gap, :pair(link.pair))
    if @by_hand.get(link.far) is some(ink) {
      near.add(ink, link.step, face.guides.gap, :pair(link.pair))
    }
  }

  next
}

fn Neighbors.changes_since(self, last: Neighbors) -> List<Stage> {
  var changes = List<Stage>()
  if @anywhere != last.anywhere { changes.push(Stage { near: none, ink: @anywhere }) }
  for near, ink in @by_hand {
    if last.by_hand.get(near) != ink { changes.push(Stage { near, ink }) }
  }

  changes
}

// Returns none if there's no limit to where the ink can be. In forward lines there's always one.
pub fn find(face: Font, side: Side, scope: Scope = :any_line) -> Neighbors? {
  claim if result is some(found) { found.scope == scope and found.is_complete(face, side) }

  links = links_of(face, side, scope)
  var found = adjacent(face, side, scope, links)
  var history = found.changes_since(Neighbors { side, scope })

  // With no step backward, ink gains nothing by crossing a link twice, so the search has to settle.
  rounds = if links.all(link => link.step >= 0) { links.size + 2 } else { max_rounds }
  for _ in 0..rounds {
    invariant found.side == side and found.scope == scope and has_adjacent(found, face, links)

    next = found.carried(face, links)
    if next == found {
      proof same_reach_if_equal(next, found)
      found.history = history
      return found
    }

    history.append(next.changes_since(found))
    found = next
  }

  none
}

// Returns the outline of a letter together with all that can stand beyond it.
pub fn Neighbors.outline_at(self, face: Font, char: Char) -> Outline {
  claim every y: Int { @reach_at(char, face.shape(char), y) <= reach(result, y) }
  claim covers_letter(result, @side, face.shape(char), 0)

  var all = @beyond(face, char)
  all.add_letter(@side, face.shape(char), 0, face.guides.gap, :letter(char))
  all
}

fn Neighbors.beyond(self, face: Font, char: Char) -> Outline {
  var all = copy @anywhere
  if @by_hand.get(char) is some(ink) { all.add(ink, 0, face.guides.gap) }
  all
}

// Returns something beyond a letter that needs its pair to be at least this wide. Ink that
// took less carrying comes first, so that a pair isn't blamed for what was in the way without it.
pub fn Neighbors.obstacle_at(self, char: Char, width: Int, other: Outline, gap: Int) -> Tip? {
  require gap >= 1

  for stage in @history {
    if stage.near is some(near) and near != char { continue }
    if stage.ink.obstacle(width, other, gap) is some(tip) { return tip }
  }

  none
}
