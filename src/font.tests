fn picture(character: u8) -> Text {
  var dots = ""
  for y in 0..glyph_height {
    for x in 0..glyph_width {
      dots.push(if is_inked(character, x, y) { '#' } else { '.' })
    }

    dots.push(' ')
  }

  dots.trim_end()
}

expect picture('F') == "##### #.... #.... ####. #.... #.... #.... ..... ....."
expect picture('p') == "..... ..... ####. #...# #...# #...# ####. #.... #...."

test "every character looks different, and only the space is blank" {
  pictures = List.filled_by(95, i => picture(u8(32 + i)))
  expect Set.of(pictures).size == 95
  expect not pictures[0].has('#')
}

test "every glyph is under its own caption" {
  index = each(1..95)
  expect sheet_rows[index / 16 * 10][index % 16 * 6 + 2] == 32 + index
}
