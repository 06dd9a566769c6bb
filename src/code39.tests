fn drawn(text: Str) -> Text {
  encode(text).map(is_black => if is_black { "#" } else { "." }).join("")
}

// Reads one character as the standard explains it, and not from the table of patterns. The wide
// bars' weights add up to its place in a group of ten, and the wide space chooses the group.
fn scan_character(widths: [Int]) -> u8 {
  weights = [1, 2, 4, 7, 0]
  var place = 0, spaces = ""
  for i in 0..5 {
    if widths[2 * i] == 3 { place += weights[i] }
    if i < 4 { spaces.add("{widths[2 * i + 1]}") }
  }

  index = if place == 11 { 9 } else { place - 1 }
  match spaces[..] {
    "1311" => "1234567890"[index]
    "1131" => "ABCDEFGHIJ"[index]
    "1113" => "KLMNOPQRST"[index]
    "3111" => "UVWXYZ-. *"[index]
    "3331" => '$'
    "3313" => '/'
    "3133" => '+'
    "1333" => '%'
    else => panic("these spaces aren't Code 39")
  }
}

expect drawn("A") == "..........#...#.###.###.#.###.#.#...#.###.#...#.###.###.#.........."
expect not can_encode(each('a', '*', '_', "É"[0]))

test "a scanner reads back every character, and there's a quiet zone at both ends" {
  text = "0123456789 ABCDEFGHIJKLMNOPQRSTUVWXYZ-.$/+%"
  expect text.bytes.all(can_encode)
  widths = encode(text).chunks_by(is_black => is_black).map(run => Int(run.size))
  expect widths[1..].chunks(10).map(scan_character) == "*{text}*"
  expect widths.first() == 10 and widths.last() == 10
}
