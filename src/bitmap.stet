// A label's dots, kept as the characters that clients are sent.
import ./geometry { Dot, Extent, Length, Rect }

const black: u8 = '#'
const white: u8 = '.'

pub type Bitmap { pub readonly extent: Extent, pub readonly rows: List<List<u8>> }
  claim @rows.size == @extent.height and every row in @rows { row.size == @extent.width }

pub spec fn Bitmap.is_black(self, dot: Dot) -> Bool {
  0 <= dot.y < @rows.size and 0 <= dot.x < @rows[dot.y].size and @rows[dot.y][dot.x] == black
}

pub fn Bitmap.new(extent: Extent) -> Bitmap {
  claim result.extent == extent and every dot: Dot { not result.is_black(dot) }

  Bitmap { extent, rows: List.filled(extent.height, List.filled(extent.width, white)) }
}

// There's no clipping here, since no caller passes a rectangle that goes off the label.
pub fn Bitmap.fill(edit self, rect: Rect) {
  proved require rect.is_within(@extent)

  // Just the rectangle's dots change, and they're all black.
  claim @extent == old @extent
  claim every y in 0..@extent.height {
    every x in 0..@extent.width {
      @rows[y][x] == if rect.has(Dot { x, y }) { black } else { (old @rows)[y][x] }
    }
  }

  claim every dot: Dot {
    @is_black(dot) == ((old self).is_black(dot) or rect.has(dot))
  }

  for y in rect.y..rect.y + rect.height { @rows[y][rect.x..rect.x + rect.width].fill(black) }
}

// Leaves only the first rows, as on a label that was stopped partway.
pub fn Bitmap.erase_from(edit self, first_blank_row: Size) {
  claim @extent == old @extent
  claim every dot: Dot {
    @is_black(dot) == ((old self).is_black(dot) and dot.y < first_blank_row)
  }

  for y in first_blank_row..@rows.size { @rows[y].fill(white) }
}

// The same dots in an eighth of the memory, to keep while a client reads them.
pub type Packed { width: Size, rows: List<List<u8>> }

pub fn Bitmap.pack(self) -> Packed {
  Packed {
    width: @extent.width,
    rows: @rows.map(row => row.chunks(8).map(dots => pack_byte(dots))),
  }
}

fn pack_byte(dots: [u8]) -> u8 {
  var bits: u8 = 0
  for dot in reverse dots {
    bits = (bits <<% 1) | if dot == black { 1 } else { 0 }
  }

  bits
}

// The eight dots that each byte stands for.
const unpacked: List<[u8; 8]> = List.filled_by(256, bits => unpack_byte(bits))

fn unpack_byte(bits: Int) -> [u8; 8] {
  var dots = [white; 8]
  for at in 0..8 {
    if ((bits >> at) & 1) == 1 { dots[at] = black }
  }

  dots
}

// One row as it's sent, with its line feed.
pub fn Packed.line(self, y: Size) -> List<u8> {
  var line = List<u8>()
  line.reserve(@width + 8)
  for bits in @rows[y] { line.extend(unpacked[bits]) }
  line.truncate(@width)
  line.push('\n')
  line
}

test "a packed row is sent as it was drawn" (dots: List<Bool>) {
  width = Length.of(dots.size) else return
  var bitmap = Bitmap(Extent { width, height: 2 })
  for x, is_black in dots {
    if is_black { bitmap.fill(Rect { x, y: 1, width: 1, height: 1 }) }
  }

  for y, row in bitmap.rows { expect bitmap.pack().line(y) == concat([row, "\n"]) }
}

test "ink adds up, and can be erased from a row on" {
  var bitmap = Bitmap(Extent { width: 4, height: 3 })
  bitmap.fill(Rect { x: 0, y: 1, width: 3, height: 1 })
  bitmap.fill(Rect { x: 2, y: 0, width: 2, height: 3 })
  expect bitmap.rows.join(" ") == "..## #### ..##"

  bitmap.erase_from(2)
  expect bitmap.rows.join(" ") == "..## #### ...."
}
