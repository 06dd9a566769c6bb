// Reads Code 128 from a row of dots, as a scanner would. It shares nothing with the printer.

const patterns: Str = """
  11011001100 11001101100 11001100110 10010011000 10010001100 10001001100 10011001000 10011000100
  10001100100 11001001000 11001000100 11000100100 10110011100 10011011100 10011001110 10111001100
  10011101100 10011100110 11001110010 11001011100 11001001110 11011100100 11001110100 11101101110
  11101001100 11100101100 11100100110 11101100100 11100110100 11100110010 11011011000 11011000110
  11000110110 10100011000 10001011000 10001000110 10110001000 10001101000 10001100010 11010001000
  11000101000 11000100010 10110111000 10110001110 10001101110 10111011000 10111000110 10001110110
  11101110110 11010001110 11000101110 11011101000 11011100010 11011101110 11101011000 11101000110
  11100010110 11101101000 11101100010 11100011010 11101111010 11001000010 11110001010 10100110000
  10100001100 10010110000 10010000110 10000101100 10000100110 10110010000 10110000100 10011010000
  10011000010 10000110100 10000110010 11000010010 11001010000 11110111010 11000010100 10001111010
  10100111100 10010111100 10010011110 10111100100 10011110100 10011110010 11110100100 11110010100
  11110010010 11011011110 11011110110 11110110110 10101111000 10100011110 10001011110 10111101000
  10111100010 11110101000 11110100010 10111011110 10111101110 11101011110 11110101110 11010000100
  11010010000 11010011100
  """

// Returns the symbols from the start to the check.
pub fn symbols(row: [u8]) -> List<Int> {
  expect row.starts_with("..........") and row.ends_with("..........")
  bits = row.utf8_lossy().trim_chars(".").replace("#", "1").replace(".", "0")
  body = bits.strip_suffix("1100011101011") else panic("it has no stop")
  known = patterns.words().list()
  body.bytes.chunks(11).map(chunk => {
    Int(known.find_where(pattern => pattern.bytes == chunk) else panic("that isn't a symbol"))
  })
}

// Returns what the barcode holds, with "<FNC1>" for each FNC1.
pub fn read_row(row: [u8]) -> Text {
  var body = symbols(row)
  check = body.pop()
  expect check == (body[0] + List.filled_by(body.size, at => at * body[at]).sum()) % 103
  expect body[0] is 104 | 105

  var text = "", is_in_c = body[0] == 105
  for symbol in body[1..] {
    match symbol {
      102 => text.add("<FNC1>")
      100 if is_in_c => is_in_c = false
      0..=99 if is_in_c => text.add(symbol.zero_pad(2))
      99 => is_in_c = true
      0..=94 => text.push(u8(symbol + 32))
      else => panic("that symbol isn't in this set")
    }
  }

  text
}
