// A letter's ink as rows of bits, which is how both export formats hold it.
import ./ink { Point }

// The smallest box around some ink. It's all 0 if there is none.
pub data Extent { width: Int = 0, height: Int = 0, left: Int = 0, bottom: Int = 0 }

pub fn extent(points: [Point]) -> Extent {
  box = ink.bounds(points) else return Extent {}
  Extent {
    width: box.right - box.left + 1,
    height: box.top - box.bottom + 1,
    left: box.left,
    bottom: box.bottom,
  }
}

// Returns the rows of the ink's extent, from the top. A row's leftmost pixel is in its highest bit,
// and it's padded with zeros to whole bytes.
pub fn rows(points: [Point]) -> List<List<u8>> {
  box = extent(points)
  var packed = List.filled(box.height, List.filled(box.width.ceil_div(8), u8(0)))
  for point in points {
    set_bit(edit packed[box.bottom + box.height - 1 - point.y], point.x - box.left)
  }

  packed
}

fn set_bit(edit row: List<u8>, column: Int) { row[column / 8] |= u8(0x80) >> (column % 8) }

expect extent([]) == Extent {} and rows([]).is_empty()

test "rows go from the top, with the leftmost pixel in the highest bit" {
  corners = [Point { x: -1, y: -3 }, Point { x: 7, y: -1 }]
  expect extent(corners) == Extent { width: 9, height: 3, left: -1, bottom: -3 }
  expect rows(corners) == [[0x00, 0x80], [0x00, 0x00], [0x80, 0x00]]
}

test "a full byte isn't padded, and a pixel that a part repeats is set once" {
  expect rows([Point { x: 2, y: 0 }, Point { x: 9, y: 0 }, Point { x: 9, y: 0 }]) == [[0x81]]
}
