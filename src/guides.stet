// The measurements that all of a font's letters are drawn against.
import ./ink { Bounds, Distance }

// Heights are rows above the baseline, and `descent` is rows below it. `gap` is the number of blank
// columns that the maker likes between letters.
pub data Guides {
  ascent: Distance = 10,
  cap_height: Distance = 7,
  x_height: Distance = 5,
  descent: Distance = 2,
  gap: Distance = 1,
} where 1 <= x_height <= cap_height <= ascent and gap >= 1

pub table Guide | word: Str {
  ascent        | "ascent"
  cap_height    | "cap-height"
  x_height      | "x-height"
  descent       | "descent"
  gap           | "gap"
}

pub const rule = "guides need 1 ≤ x-height ≤ cap-height ≤ ascent, descent ≥ 0 and gap ≥ 1"

pub fn Guides.get(self, guide: Guide) -> Distance {
  match guide {
    :ascent => @ascent
    :cap_height => @cap_height
    :x_height => @x_height
    :descent => @descent
    :gap => @gap
  }
}

// Makes guides from a value for each. Returns none if the values break `rule`.
pub fn from_values(value: fn(Guide) -> Int) -> Guides? {
  ascent = try Distance.of(value(:ascent))
  cap_height = try Distance.of(value(:cap_height))
  x_height = try Distance.of(value(:x_height))
  descent = try Distance.of(value(:descent))
  gap = try Distance.of(value(:gap))
  if not (1 <= x_height <= cap_height <= ascent and gap >= 1) { return none }
  Guides { ascent, cap_height, x_height, descent, gap }
}

pub fn Guides.changed(self, guide: Guide, by: Int) -> Guides? {
  from_values(each => @get(each) + if each == guide { by } else { 0 })
}

// Returns the lowest and highest rows that have a guide, or ink that's within `box`.
pub fn Guides.row_span(self, box: Bounds?) -> (Int, Int) {
  (min(-@descent, box?.bottom else 0), max(@ascent - 1, box?.top else 0))
}

// Returns the highest row to show where there's room for `rows`. If they don't all fit, the
// baseline stays in view, and then as much of the ink as can, from its bottom up.
pub fn Guides.top_shown(self, box: Bounds?, rows: Int) -> Int {
  lowest = min(box?.bottom else 0, 0)
  (lowest + rows - 1).clamp(0, @row_span(box).1)
}

expect Guides {}.changed(:x_height, 2) == Guides { x_height: 7 }
expect Guides {}.changed(:x_height, 3) is none
expect Guides {}.changed(:gap, -1) is none
