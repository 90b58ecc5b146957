// Rows are given from the top, and the last is on the baseline.
fn shape(advance: ink.Distance, rows: [Str]) -> Shape {
  var found = List<Point>()
  for y, row in rows.reversed() {
    for x, cell in row.bytes {
      if cell == '#' { found.push(Point { x, y }) }
    }
  }

  Shape { ink: found, advance }
}

const tee = shape(6, ["#####", "..#..", "..#..", "..#..", "..#.."])
const oh = shape(4, ["###", "#.#", "###"])
const stop = shape(2, ["#"])
const quote = shape(2, ["#", "#", ".", ".", "."])
const space = shape(3, [])

test "a small letter tucks under a T, and straight sides stay as they are" {
  expect suggest(tee, oh, 1) == -2 and suggest(oh, tee, 1) == -2
  expect suggest(oh, oh, 1) == 0 and suggest(tee, tee, 1) == 0
  expect suggest(tee, oh, 2) == -1
}

test "letters that touch are moved apart, even if it's only at a corner" {
  expect suggest(shape(1, ["###"]), oh, 1) == 3
  expect suggest(shape(1, ["#", "."]), stop, 1) == 1
}

test "a T stops short of a full stop's column" {
  expect suggest(tee, stop, 1) == -1 and suggest(stop, tee, 1) == -1
}

test "with no facing edges, nothing is pulled closer" {
  expect suggest(tee, space, 1) == 0 and suggest(space, tee, 1) == 0
  expect suggest(quote, stop, 1) == 0
}

test "with no adjustment, letters touch at a side or a corner, and not across a blank pixel" {
  expect touch_unadjusted(shape(1, ["#"]), stop) and touch_unadjusted(shape(1, ["#", "."]), stop)
  expect not touch_unadjusted(stop, stop) and not touch_unadjusted(shape(0, ["#", ".", "."]), stop)
  expect not touch_unadjusted(shape(1, ["...#"]), stop)
}

type Small = Int where -3 <= it <= 6

test "it agrees with sliding one letter in from far away" (
  a: List<(Small, Small)>,
  b: List<(Small, Small)>,
  advances: (u8, u8),
  extra: Bool,
) {
  left = Shape { ink: a.first_items(8).map(((x, y)) => Point { x, y }), advance: advances.0 % 8 }
  right = Shape { ink: b.first_items(8).map(((x, y)) => Point { x, y }), advance: advances.1 % 8 }
  gap = if extra { 2 } else { 1 }
  (left_middle, right_middle) = ((left.advance - 1) / 2, (right.advance - 1) / 2)
  are_facing = left.ink.any(p => right.ink.any(q => (p.y - q.y).abs() <= 1))

  var step = 30
  while are_facing or step > left.advance {
    next = step - 1
    is_close =
      left.ink.any(p => right.ink.any(q => (p.y - q.y).abs() <= 1 and q.x + next - p.x <= gap))
    is_past = next + right_middle < left_middle
      or left.ink.any(p => p.x >= next + right_middle)
      or right.ink.any(q => q.x + next <= left_middle)
    if is_close or is_past { break }
    step = next
  }

  expect suggest(left, right, gap) == step - left.advance
}
