// A letter's ink as rows of bits, which is how both export formats hold it.
import ./ink { Bounds, Point, height_of, width_of }

// The box of a letter with no ink. Its width, height, left column and bottom row are all 0.
pub const blank_box = Bounds { left: 0, right: -1, bottom: 0, top: -1 }

pub fn box_of(points: [Point]) -> Bounds {
  claim if points.is_empty() {
    width_of(result) == 0 and height_of(result) == 0 and result.left == 0 and result.bottom == 0
  } else {
    ink.is_box_of(result, points)
  }

  ink.bounds(points) else blank_box
}

spec fn is_set(row: [u8], column: Int) -> Bool {
  0 <= column < 8 * row.size and ((row[column / 8] >> (7 - column % 8)) & 1) == 1
}

// A bit is set just where there's ink.
pub spec fn is_picture_of(packed: [List<u8>], box: Bounds, points: [Point]) -> Bool {
  packed.size == height_of(box) and every down, row in packed {
    row.size == (width_of(box) + 7) / 8 and every across: Int {
      is_set(row, across)
        == any point in points { point.x == box.left + across and point.y == box.top - down }
    }
  }
}

// Returns the rows of the ink's box, from the top. A row's leftmost pixel is in its highest bit,
// and it's padded with zeros to whole bytes.
pub fn rows(points: [Point]) -> List<List<u8>> {
  claim is_picture_of(result, box_of(points), points)

  box = box_of(points)
  var packed = List.filled(box.height(), List.filled(box.width().ceil_div(8), u8(0)))
  for at, point in points {
    invariant is_picture_of(packed, box, points[..at])

    set_bit(edit packed[box.top - point.y], point.x - box.left)
  }

  packed
}

fn set_bit(edit row: List<u8>, column: Int) {
  require 0 <= column < 8 * row.size

  claim row.size == (old row).size
  claim every other: Int {
    is_set(row, other) == (other == column or is_set(old row, other))
  }

  row[column / 8] |= u8(0x80) >> (column % 8)
}

expect box_of([]) == blank_box and rows([]).is_empty()

test "rows go from the top, with the leftmost pixel in the highest bit" {
  corners = [Point { x: -1, y: -3 }, Point { x: 7, y: -1 }]
  expect box_of(corners) == Bounds { left: -1, right: 7, bottom: -3, top: -1 }
  expect rows(corners) == [[0x00, 0x80], [0x00, 0x00], [0x80, 0x00]]
}

test "a full byte isn't padded, and a pixel that a part repeats is set once" {
  expect rows([Point { x: 2, y: 0 }, Point { x: 9, y: 0 }, Point { x: 9, y: 0 }]) == [[0x81]]
}
