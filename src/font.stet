// The built-in font, which has a glyph of 5 by 9 dots for each printable ASCII character. The last
// two rows are for tails, as in "g".

pub const glyph_width = 5
pub const glyph_height = 9

// A blank dot separates each glyph from the next, and each line from the one below.
pub const column_pitch = glyph_width + 1
pub const line_pitch = glyph_height + 1

// font.txt shows the glyphs in bands of sixteen, each under a row of captions.
const sheet: [u8] = embed "font.txt"
const sheet_rows: List<List<u8>> = sheet.split('\n').map(row => copy row)
const glyphs_per_band = 16

pub fn has_glyph(character: u8) -> Bool { character is ' '..='~' }

pub spec fn has_glyphs(text: [u8]) -> Bool {
  every character in text { has_glyph(character) }
}

pub fn is_inked(character: u8, x: Size, y: Size) -> Bool {
  require has_glyph(character), x < glyph_width, y < glyph_height

  index = Int(character) - ' '
  top = index / glyphs_per_band * line_pitch + 1
  left = index % glyphs_per_band * column_pitch
  sheet_rows[top + y][left + x] == '#'
}
