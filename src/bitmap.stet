// A label's dots, kept as the characters that clients are sent.
import ./geometry { Dot, Extent, Rect }

const black: u8 = '#'
const white: u8 = '.'

pub type Bitmap { pub readonly extent: Extent, pub readonly rows: List<List<u8>> }
  claim @rows.size == @extent.height and every row in @rows { row.size == @extent.width }

pub spec fn Bitmap.is_black(self, dot: Dot) -> Bool {
  0 <= dot.y < @rows.size and 0 <= dot.x < @rows[dot.y].size and @rows[dot.y][dot.x] == black
}

pub fn Bitmap.new(extent: Extent) -> Bitmap {
  claim result.extent == extent and every dot: Dot { not result.is_black(dot) }

  Bitmap { extent, rows: List.filled(extent.height, List.filled(extent.width, white)) }
}

// There's no clipping here, since no caller passes a rectangle that goes off the label.
pub fn Bitmap.fill(edit self, rect: Rect) {
  proved require rect.is_within(@extent)

  // Just the rectangle's dots change, and they're all black.
  claim @extent == old @extent
  claim every y in 0..@extent.height {
    every x in 0..@extent.width {
      @rows[y][x] == if rect.has(Dot { x, y }) { black } else { (old @rows)[y][x] }
    }
  }

  claim every dot: Dot {
    @is_black(dot) == ((old self).is_black(dot) or rect.has(dot))
  }

  for y in rect.y..rect.y + rect.height { @rows[y][rect.x..rect.x + rect.width].fill(black) }
}

// Leaves only the first rows, as on a label that was stopped partway.
pub fn Bitmap.erase_from(edit self, first_blank_row: Size) {
  claim @extent == old @extent
  claim every dot: Dot {
    @is_black(dot) == ((old self).is_black(dot) and dot.y < first_blank_row)
  }

  for y in first_blank_row..@rows.size { @rows[y].fill(white) }
}

test "ink adds up, and can be erased from a row on" {
  var bitmap = Bitmap(Extent { width: 4, height: 3 })
  bitmap.fill(Rect { x: 0, y: 1, width: 3, height: 1 })
  bitmap.fill(Rect { x: 2, y: 0, width: 2, height: 3 })
  expect bitmap.rows.join(" ") == "..## #### ..##"

  bitmap.erase_from(2)
  expect bitmap.rows.join(" ") == "..## #### ...."
}
