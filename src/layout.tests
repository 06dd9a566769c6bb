import ./geometry { Turn }
import ./templates { Align }

fn template(width: Length, height: Length, fields: Str) -> Template {
  templates.parse(Extent { width, height }, fields.lines().map(line => copy line.bytes))
}

fn drawn(width: Length, height: Length, fields: Str) -> Text {
  lay_out(template(width, height, fields), Filling {}).draw().rows.join("\n").utf8_lossy()
}

fn complaint(width: Length, height: Length, fields: Str) -> Text {
  _ = lay_out(template(width, height, fields), Filling {}) catch rejection {
    return rejection.detail
  }

  "fits"
}

test "text is wrapped and aligned, and may overlap a box" {
  expect drawn(15, 21, "BOX 0 0 15 21\nTEXT 2 2 11 19 'Hi L' align=right") == """
    ###############
    #.............#
    #.#...#...#...#
    #.#...#.......#
    #.#...#..##...#
    #.#####...#...#
    #.#...#...#...#
    #.#...#...#...#
    #.#...#..###..#
    #.............#
    #.............#
    #.............#
    #.......#.....#
    #.......#.....#
    #.......#.....#
    #.......#.....#
    #.......#.....#
    #.......#.....#
    #.......#####.#
    #.............#
    ###############
    """
}

test "text is turned clockwise" {
  expect drawn(9, 7, "TEXT 0 0 9 7 F turn=90 align=center") == """
    .........
    ..#######
    .....#..#
    .....#..#
    .....#..#
    ........#
    .........
    """
}

test "bars take the area's whole height, and a thick line makes a box solid" {
  row = "..........#...#.###.###.#.###.#.#...#.###.#...#.###.###.#.........."
  expect drawn(68, 2, "BARS 0 0 68 2 A align=right") == ".{row}\n.{row}"
  expect drawn(1, 67, "BARS 0 0 1 67 A turn=270").replace("\n", "") == row.bytes.reversed()
  expect drawn(134, 1, "BARS 0 0 134 1 A scale=2") == row.replace("#", "##").replace(".", "..")
  expect drawn(5, 3, "BOX 1 0 4 3 line=2") == ".####\n.####\n.####"
}

test "a field that just fits is accepted, and with one dot less it's reported" {
  expect complaint(22, 38, "TEXT 0 0 22 38 'ab cd' scale=2") == "fits"
  expect complaint(22, 38, "TEXT 0 0 21 38 'ab cd' scale=2")
    == "field 1: a word needs 2 columns, and there's room for 1"
  expect complaint(22, 38, "TEXT 0 0 22 37 'ab cd' scale=2")
    == "field 1: its text needs 2 lines, and there's room for 1"
  expect complaint(22, 37, "TEXT 0 0 22 38 'ab cd' scale=2")
    == "field 1: its area needs a label of 22x38, and this one is 22x37"
  expect complaint(22, 38, "BOX 0 0 1 1\nBOX 1 0 22 1")
    == "field 2: its area needs a label of 23x1, and this one is 22x38"
  expect complaint(99, 99, "BARS 0 0 99 66 A turn=90")
    == "field 1: its bars need 67 dots, and there's room for 66"
  expect complaint(99, 99, "BOX 0 0 9 4 line=3")
    == "field 1: its line is 3 dots thick, and there's room for 2"
}

test "a character that can't be drawn is reported" {
  expect complaint(99, 99, "TEXT 0 0 99 99 café") == "field 1: the font has no U+00E9"
  expect complaint(99, 99, `TEXT 0 0 99 99 $'a\tb'`) == "field 1: the font has no U+0009"
  expect complaint(99, 99, "BARS 0 0 99 99 Ab") == "field 1: Code 39 has no 'b'"
  expect complaint(99, 99, "BARS 0 0 99 99 ''") == "field 1: its bars have nothing to encode"
}

type Side = Int where 1 <= it <= 120
type Scale = Int where 1 <= it <= 3
type Letter = u8 where 'a' <= it <= 'z'
type Word = List<Letter> where it.size <= 6
type Words = List<Word> where it.size <= 6

fn glyph_dots(character: u8) -> Int {
  List.filled_by(45, i => font.is_inked(character, i % 5, i / 5)).count(is_inked => is_inked)
}

test "a text field is either reported, or has every dot of every letter inside its area" (
  words: Words,
  width: Side,
  height: Side,
  scale: Scale,
  turn: Turn,
  align: Align,
) {
  text = words.map(word => word.map(letter => u8(letter)).utf8_lossy()).join(" ")
  field = "TEXT 3 2 {width} {height} '{text}' scale={scale} turn={turn.degrees} align={align.name}"
  layout = lay_out(template(width + 6, height + 4, field), Filling {}) catch rejection {
    expect rejection.reason is :fit
    return
  }

  rows = layout.draw().rows
  inside = rows[2..2 + height].sum(row => row[3..3 + width].count(dot => dot == '#'))
  expect inside == text.bytes.sum(glyph_dots) * scale * scale
  expect inside == rows.sum(row => row.count(dot => dot == '#'))
}
