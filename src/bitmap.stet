// A letter's ink as rows of bits, which is how both export formats hold it.
import ./ink { Point }

// The smallest box around some ink. It's all 0 if there is none.
pub data Extent { width: Int = 0, height: Int = 0, left: Int = 0, bottom: Int = 0 }

pub spec fn is_extent_of(box: Extent, points: [Point]) -> Bool {
  if points.is_empty() { return box == Extent {} }
  (every point in points {
    0 <= point.x - box.left < box.width and 0 <= point.y - box.bottom < box.height
  })
    and (any point in points { point.x == box.left })
    and (any point in points { point.x == box.left + box.width - 1 })
    and (any point in points { point.y == box.bottom })
    and (any point in points { point.y == box.bottom + box.height - 1 })
}

pub fn extent(points: [Point]) -> Extent {
  claim is_extent_of(result, points)

  box = ink.bounds(points) else return Extent {}
  Extent {
    width: box.right - box.left + 1,
    height: box.top - box.bottom + 1,
    left: box.left,
    bottom: box.bottom,
  }
}

spec fn is_set(row: [u8], column: Int) -> Bool {
  0 <= column < 8 * row.size and ((row[column / 8] >> (7 - column % 8)) & 1) == 1
}

// A bit is set just where there's ink.
pub spec fn is_picture_of(packed: [List<u8>], box: Extent, points: [Point]) -> Bool {
  packed.size == box.height and every down, row in packed {
    row.size == (box.width + 7) / 8 and every across: Int {
      is_set(row, across) == any point in points {
        point.x == box.left + across and point.y == box.bottom + box.height - 1 - down
      }
    }
  }
}

// Returns the rows of the ink's extent, from the top. A row's leftmost pixel is in its highest bit,
// and it's padded with zeros to whole bytes.
pub fn rows(points: [Point]) -> List<List<u8>> {
  claim is_picture_of(result, extent(points), points)

  box = extent(points)
  var packed = List.filled(box.height, List.filled(box.width.ceil_div(8), u8(0)))
  for at, point in points {
    invariant is_picture_of(packed, box, points[..at])

    set_bit(edit packed[box.bottom + box.height - 1 - point.y], point.x - box.left)
  }

  packed
}

fn set_bit(edit row: List<u8>, column: Int) {
  require 0 <= column < 8 * row.size

  claim row.size == (old row).size
  claim every other: Int {
    is_set(row, other) == (other == column or is_set(old row, other))
  }

  row[column / 8] |= u8(0x80) >> (column % 8)
}

expect extent([]) == Extent {} and rows([]).is_empty()

test "rows go from the top, with the leftmost pixel in the highest bit" {
  corners = [Point { x: -1, y: -3 }, Point { x: 7, y: -1 }]
  expect extent(corners) == Extent { width: 9, height: 3, left: -1, bottom: -3 }
  expect rows(corners) == [[0x00, 0x80], [0x00, 0x00], [0x80, 0x00]]
}

test "a full byte isn't padded, and a pixel that a part repeats is set once" {
  expect rows([Point { x: 2, y: 0 }, Point { x: 9, y: 0 }, Point { x: 9, y: 0 }]) == [[0x81]]
}
