// Finds where other letters' ink can be around a letter, in any text at all.
//
// Ink gets there by hanging over its own letter's advance, or by an adjustment that was set by
// hand, and it may pass over several narrow letters on the way.
part surroundings, proofs/neighbors

import ./font { Font, Pair }
import ./ink { Shape }
import ./outline {
  Cause, Outline, Side, Tip, Wall, covers, covers_letter, depth_of, reach, wall_of,
}

// Backward pairs can make a line run backward without end. So in a font that has one, ink that's
// still advancing after it has been carried over this many letters is taken to have no limit.
const max_rounds = 16

// The lines that a search allows for: all of them, or those with no backward pair.
pub type Scope = any_line | forward_lines

// What a search looks for. A suggestion has to leave `room` for any letter, even a missing one, and
// even if another suggestion pulls it in as far as a wall. `ink` is just the pixels of the letters
// that are drawn, with no walls, which is all that may open a steady pair.
pub type Measure = room | ink

fn Measure.blank(self) -> Outline {
  Outline { wall: if self is :room { Wall {} } else { none } }
}

// The letters beyond one side of a pair. Their ink is within `anywhere` at any letter, apart from
// what `by_hand` adds for that letter.
pub type Neighbors {
  pub readonly side: Side,
  pub readonly scope: Scope,
  pub readonly measure: Measure,
  anywhere: Outline,
  by_hand: Map<Char, Outline> = Map(),
  // How those grew, in the order of the search's rounds.
  history: List<Stage> = [],
}
  claim (@anywhere.wall is none) == (@measure is :ink)
  claim every _, ink in @by_hand { (ink.wall is none) == (@measure is :ink) }

fn Neighbors.new(side: Side, scope: Scope, measure: Measure) -> Neighbors {
  Neighbors { side, scope, measure, anywhere: measure.blank() }
}

// An outline as one round left it. It's for the letter `near`, or else for any letter.
data Stage { near: Char?, ink: Outline }

// A pair that's set by hand. Ink passes from the `far` letter to the `near` one, `step` columns on.
data Link { pair: Pair, far: Char, near: Char, step: Int }

fn links_of(face: Font, side: Side, scope: Scope, measure: Measure) -> List<Link> {
  claim every pair, kerning in face.kerning {
    if measure is :room and kerning is :by_hand(amount) and scope.has(face, pair) {
      any link in result {
        link.far == far_letter(side, pair)
          and link.near == near_letter(side, pair)
          and link.step == face.advance(link.far) + amount
      }
    }
  }

  var links = List<Link>()
  for pair, kerning in face.kerning {
    :by_hand(amount) = kerning else continue

    // Only a pair that's pulled closer brings ink any nearer.
    if measure is :ink and amount >= 0 { continue }
    (far, near) = if side is :left { (pair.left, pair.right) } else { (pair.right, pair.left) }
    step = face.advance(far) + amount
    if scope is :any_line or step >= 0 { links.push(Link { pair, far, near, step }) }
  }

  links
}

// Returns the ink of just the next letter.
fn adjacent(face: Font, side: Side, scope: Scope, measure: Measure, links: [Link]) -> Neighbors {
  claim result.is_for(side, scope, measure) and has_adjacent(result, face, links)

  var found = Neighbors(side, scope, measure)
  for char, _ in face.letters {
    shape = face.shape(char)
    found.anywhere.add_letter(side, shape, shape.advance, face.guides.gap, :letter(char))
  }

  for link in links {
    if measure is :ink and not face.letters.has(link.far) { continue }
    edit near = found.by_hand.get_or_insert(link.near, measure.blank())
    near.add_letter(side, face.shape(link.far), link.step, face.guides.gap, :pair(link.pair))
  }

  found
}

// Carries all the ink over one more letter. It reads only the last round, so the order of the links
// makes no difference, and a font has the same suggestions once it's saved and opened.
fn Neighbors.carried(self, face: Font, links: [Link]) -> Neighbors {
  claim keeps(result, self)
  claim every char, ink in @by_hand { covers(result.anywhere, ink, face.advance(char)) }
  claim every link in links { carries_over(result, self, link.far, link.near, link.step) }

  var next = copy self
  for char, ink in @by_hand {
    invariant covers(next.anywhere, @anywhere, 0)
    invariant every done, carried in @by_hand {
      _rest.has(done) or covers(next.anywhere, carried, face.advance(done))
    }

    next.anywhere.add(ink, face.advance(char), face.guides.gap)
  }

  for at, link in links {
    invariant keeps(next, self)
    invariant every done in links[..at] { carries_over(next, self, done.far, done.near, done.step) }

    edit near = next.by_hand.get_or_insert(link.near, @measure.blank())
    near.add(@anywhere, link.step, face.guides.gap, :pair(link.pair))
    if @by_hand.get(link.far) is some(ink) {
      near.add(ink, link.step, face.guides.gap, :pair(link.pair))
    }
  }

  next
}

fn Neighbors.changes_since(self, last: Neighbors) -> List<Stage> {
  var changes = List<Stage>()
  if @anywhere != last.anywhere { changes.push(Stage { near: none, ink: @anywhere }) }
  for near, ink in @by_hand {
    if last.by_hand.get(near) != ink { changes.push(Stage { near, ink }) }
  }

  changes
}

// Returns none if there's no limit to where the ink can be. In forward lines there's always one.
// Search for `ink` only in a scope in which `room` has a limit, and then it has one too.
pub fn find(
  face: Font,
  side: Side,
  scope: Scope = :any_line,
  measure: Measure = :room,
) -> Neighbors? {
  claim if result is some(found) { found.is_found(face, side, scope, measure) }

  links = links_of(face, side, scope, measure)
  var found = adjacent(face, side, scope, measure, links)
  var history = found.changes_since(Neighbors(side, scope, measure))

  // The search settles unless a line can run backward without end, since ink then gains nothing by
  // crossing a link twice. No line can if no link steps backward, or if the room has a limit.
  must_settle = measure is :ink or links.all(link => link.step >= 0)
  rounds = if must_settle { links.size + 2 } else { max_rounds }
  for _ in 0..rounds {
    invariant found.is_for(side, scope, measure) and has_adjacent(found, face, links)

    next = found.carried(face, links)
    if next == found {
      proof same_reach_if_equal(next, found)
      found.history = history
      return found
    }

    history.append(next.changes_since(found))
    found = next
  }

  none
}

// Returns the outline of a letter together with all that can stand beyond it.
pub fn Neighbors.outline_at(self, face: Font, char: Char) -> Outline {
  claim (result.wall is none) == (@measure is :ink)
  claim if @measure is :room {
    every y: Int { @reach_at(char, face.shape(char), y) <= reach(result, y) }
  }

  claim covers_letter(result, @side, face.shape(char), 0)

  var all = @beyond(face, char)
  all.add_letter(@side, face.shape(char), 0, face.guides.gap, :letter(char))
  all
}

fn Neighbors.own_outline(self, face: Font, char: Char) -> Outline {
  claim (result.wall is none) == (@measure is :ink)
  claim covers_letter(result, @side, face.shape(char), 0)

  var own = @measure.blank()
  own.add_letter(@side, face.shape(char), 0, face.guides.gap, :letter(char))
  own
}

fn Neighbors.beyond(self, face: Font, char: Char) -> Outline {
  var all = copy @anywhere
  if @by_hand.get(char) is some(ink) { all.add(ink, 0, face.guides.gap) }
  all
}

// Returns something beyond a letter that needs its pair to be at least this wide. Ink that
// took less carrying comes first, so that a pair isn't blamed for what was in the way without it.
fn Neighbors.obstacle_at(self, char: Char, width: Int, other: Outline, gap: Int) -> Tip? {
  require gap >= 1

  for stage in @history {
    if stage.near is some(near) and near != char { continue }
    if stage.ink.obstacle(width, other, gap) is some(tip) { return tip }
  }

  none
}
