import ./geometry { Turn }
import ./templates { Align }

fn template(width: Length, height: Length, fields: Str) -> Template {
  templates.parse(Extent { width, height }, fields.lines().map(line => copy line.bytes))
}

fn drawn(width: Length, height: Length, fields: Str) -> Text {
  lay_out(template(width, height, fields), Filling {}).draw().rows.join("\n").utf8_lossy()
}

fn complaint(width: Length, height: Length, fields: Str) -> Text {
  _ = lay_out(template(width, height, fields), Filling {}) catch rejection {
    return rejection.detail
  }

  "fits"
}

test "text is wrapped and aligned, and may overlap a box" {
  expect drawn(15, 21, "BOX 0 0 15 21\nTEXT 2 2 11 19 'Hi L' align=right") == """
    ###############
    #.............#
    #.#...#...#...#
    #.#...#.......#
    #.#...#..##...#
    #.#####...#...#
    #.#...#...#...#
    #.#...#...#...#
    #.#...#..###..#
    #.............#
    #.............#
    #.............#
    #.......#.....#
    #.......#.....#
    #.......#.....#
    #.......#.....#
    #.......#.....#
    #.......#.....#
    #.......#####.#
    #.............#
    ###############
    """
}

test "text is turned clockwise" {
  expect drawn(9, 7, "TEXT 0 0 9 7 F turn=90 align=center") == """
    .........
    ..#######
    .....#..#
    .....#..#
    .....#..#
    ........#
    .........
    """
}

test "bars take the area's whole height, and a thick line makes a box solid" {
  row = "..........#...#.###.###.#.###.#.#...#.###.#...#.###.###.#.........."
  expect drawn(68, 2, "BARS 0 0 68 2 A align=right") == ".{row}\n.{row}"
  expect drawn(1, 67, "BARS 0 0 1 67 A turn=270").replace("\n", "") == row.bytes.reversed()
  expect drawn(134, 1, "BARS 0 0 134 1 A scale=2") == row.replace("#", "##").replace(".", "..")
  expect drawn(5, 3, "BOX 1 0 4 3 line=2") == ".####\n.####\n.####"
}

test "a field that just fits is accepted, and with one dot less it's reported" {
  expect complaint(22, 38, "TEXT 0 0 22 38 'ab cd' scale=2") == "fits"
  expect complaint(22, 38, "TEXT 0 0 21 38 'ab cd' scale=2")
    == "field 1: a word needs 2 columns, and there's room for 1"
  expect complaint(22, 38, "TEXT 0 0 22 37 'ab cd' scale=2")
    == "field 1: its text needs 2 lines, and there's room for 1"
  expect complaint(22, 37, "TEXT 0 0 22 38 'ab cd' scale=2")
    == "field 1: its area needs a label of 22x38, and this one is 22x37"
  expect complaint(22, 38, "BOX 0 0 1 1\nBOX 1 0 22 1")
    == "field 2: its area needs a label of 23x1, and this one is 22x38"
  expect complaint(99, 99, "BARS 0 0 99 66 A turn=90")
    == "field 1: its bars need 67 dots, and there's room for 66"
  expect complaint(99, 99, "BOX 0 0 9 4 line=3")
    == "field 1: its line is 3 dots thick, and there's room for 2"
}

test "a character that can't be drawn is reported" {
  expect complaint(99, 99, "TEXT 0 0 99 99 café") == "field 1: the font has no U+00E9"
  expect complaint(99, 99, `TEXT 0 0 99 99 $'a\tb'`) == "field 1: the font has no U+0009"
  expect complaint(99, 99, "BARS 0 0 99 99 Ab") == "field 1: Code 39 has no 'b'"
  expect complaint(99, 99, "BARS 0 0 99 99 ''") == "field 1: its bars have nothing to encode"
}

type Side = Int where 1 <= it <= 120
type Scale = Int where 1 <= it <= 3
type Letter = u8 where 'a' <= it <= 'z'
type Word = List<Letter> where it.size <= 6
type Words = List<Word> where it.size <= 6

fn glyph_dots(character: u8) -> Int {
  List.filled_by(45, i => font.is_inked(character, i % 5, i / 5)).count(is_inked => is_inked)
}

test "a text field is either reported, or has every dot of every letter inside its area" (
  words: Words,
  width: Side,
  height: Side,
  scale: Scale,
  turn: Turn,
  align: Align,
) {
  text = words.map(word => word.map(letter => u8(letter)).utf8_lossy()).join(" ")
  field = "TEXT 3 2 {width} {height} '{text}' scale={scale} turn={turn.degrees} align={align.name}"
  layout = lay_out(template(width + 6, height + 4, field), Filling {}) catch rejection {
    expect rejection.reason is :fit
    return
  }

  rows = layout.draw().rows
  inside = rows[2..2 + height].sum(row => row[3..3 + width].count(dot => dot == '#'))
  expect inside == text.bytes.sum(glyph_dots) * scale * scale
  expect inside == rows.sum(row => row.count(dot => dot == '#'))
}

// ## Against a plain drawing, which joins, stretches and turns whole pictures

type Picture = List<List<u8>>

fn blank(size: Int) -> List<u8> { List.filled(size, u8('.')) }

fn stretched<T: Copy>(items: [T], scale: Int) -> List<T> {
  items.flat_map(item => List.filled(scale, item))
}

fn aligned(row: [u8], width: Int, align: Align) -> List<u8> {
  spare = width - row.size
  before = [0, spare / 2, spare][Int(align)]
  blank(before) + row + blank(spare - before)
}

fn turned_clockwise(picture: Picture) -> Picture {
  List.filled_by(picture[0].size, x => picture.reversed().map(row => row[x]))
}

// This and `plain_bars` return none if their content doesn't fit.
fn plain_text(words: [Text], style: Style, room: Extent) -> Picture? {
  var lines = List<Text>()
  for word in words {
    if lines.last() is some(last)
        and ((last.size + 1 + word.size) * 6 - 1) * style.scale <= room.width {
      lines[lines.size - 1].add(" {word}")
    } else {
      lines.push(word)
    }
  }

  var picture = Picture()
  for index, line in lines {
    if index > 0 { picture.push([]) }
    for y in 0..9 {
      picture.push(line.bytes.map(character => glyph_row(character, y)).join("."))
    }
  }

  picture = stretched(picture.map(row => stretched(row, style.scale)), style.scale)
  if picture.size > room.height or picture.any(row => row.size > room.width) { return none }
  picture.grow_to(room.height, [])
  picture.map(row => aligned(row, room.width, style.align))
}

fn glyph_row(character: u8, y: Size) -> List<u8> {
  List.filled_by(5, x => if font.is_inked(character, x, y) { u8('#') } else { u8('.') })
}

fn plain_bars(bars: [Bool], style: Style, room: Extent) -> Picture? {
  modules = bars.map(is_black => if is_black { u8('#') } else { u8('.') })
  row = stretched(modules, style.scale)
  if row.size > room.width { return none }
  List.filled(room.height, aligned(row, room.width, style.align))
}

// Grows the box outward from its hole, a ring at a time.
fn plain_box(line: Int, hole_width: Int, hole_height: Int) -> Picture {
  var picture = List.filled(hole_height, blank(hole_width))
  for ring in 1..=line {
    edge = List.filled(hole_width + 2 * ring, u8('#'))
    picture = [edge] + picture.map(row => concat(["#", row, "#"])) + [edge]
  }

  picture
}

// Expects a field with this much room to draw the picture, or to be reported if there's none.
fn expect_drawn(kind: Str, settings: Str, room: Extent, turn: Turn, upright: Picture?) {
  (width, height) = if turn.degrees % 180 == 0 {
    (room.width, room.height)
  } else {
    (room.height, room.width)
  }

  field = "{kind} 3 2 {width} {height} {settings}"
  var picture = upright else {
    expect drawn(width + 4, height + 7, field) fails Rejection { reason: :fit, .. }
    return
  }

  for _ in 0..turn.degrees / 90 { picture = turned_clockwise(picture) }
  margin = blank(width + 4)
  label =
    List.filled(2, margin) + picture.map(row => blank(3) + row + blank(1)) + List.filled(5, margin)
  expect drawn(width + 4, height + 7, field) == label.join("\n").utf8_lossy()
}

fn settings_for(text: Str, style: Style, turn: Turn) -> Text {
  "'{text}' scale={style.scale} align={style.align.name} turn={turn.degrees}"
}

fn expect_text(words: [Text], style: Style, room: Extent, turn: Turn) {
  settings = settings_for(words.join(" "), style, turn)
  expect_drawn("TEXT", settings, room, turn, plain_text(words, style, room))
}

// Generated rooms are near the size of their content, so that it often just fits or just doesn't.
type Slack = Int where -1 <= it <= 5
type Count = Int where 1 <= it <= 12

test "text has each letter in its place, and is reported only if it doesn't fit" (
  first: Letter,
  more: Words,
  columns: Count,
  lines: Count,
  slack: (Slack, Slack),
  scale: Scale,
  turn: Turn,
  align: Align,
) {
  words = ([[first]] + more)
    .filter(word => not word.is_empty())
    .map(word => word.map(letter => u8(letter)).utf8_lossy())
  room = Extent {
    width: (6 * columns - 1) * scale + slack.0,
    height: (10 * lines - 1) * scale + slack.1,
  }

  expect_text(words, Style { scale, align }, room, turn)
}

test "several lines are drawn right at every turn and alignment" {
  style = Style { scale: each(1, 2), align: each(Align.all) }
  room = Extent { width: 99, height: 80 }
  expect_text(["Keep", "this", "side", "up,", "No.", "42"], style, room, each(Turn.all))
}

test "bars are each in their place, and are reported only if they don't fit" (
  number: u16,
  height: Count,
  slack: Slack,
  scale: Scale,
  turn: Turn,
  align: Align,
) {
  text = "A-{number}"
  style = Style { scale, align }
  room = Extent { width: (16 * text.size + 51) * scale + slack, height }
  picture = plain_bars(code39.encode(text), style, room)
  expect_drawn("BARS", settings_for(text, style, turn), room, turn, picture)
}

test "Code 128 is scaled, aligned and turned in the same way" {
  style = Style { scale: each(1, 3), align: each(Align.all) }
  turn = each(Turn.all)
  room = Extent { width: 110 * style.scale + each(-1, 0, 5), height: 20 }
  picture = plain_bars(code128.encode("Box-7"), style, room)
  expect_drawn("BARS", "{settings_for("Box-7", style, turn)} code=128", room, turn, picture)
}

test "a box is equally thick all around its hole" (line: Count, width: Count, height: Count) {
  picture = plain_box(line, hole_width: width - 1, hole_height: height - 1)
  room = Extent { width: picture[0].size, height: picture.size }
  expect_drawn("BOX", "line={line}", room, :upright, picture)
}

test "a box's sides may share a dot, and no more" (line: Count, extra: Count, is_tall: Bool) {
  for overlap in 1..=2 {
    short = 2 * (line + 1) - overlap
    long = short + extra - 1
    room = if is_tall {
      Extent { width: short, height: long }
    } else {
      Extent { width: long, height: short }
    }

    solid = List.filled(room.height, List.filled(room.width, u8('#')))
    expect_drawn("BOX", "line={line + 1}", room, :upright, if overlap == 1 { solid } else { none })
  }
}

// ## Whole batches

test "a batch is accepted just when each of its labels fits, whatever its serial number" {
  settings = each(
    `{#} code=128`,
    `A{#s}{#}{%} code=128`,
    `(21){#}(37){#s} code=gs1`,
    `(37)12{#s}{#} code=gs1`,
    `(01)095011015{#s}{#}{%} code=gs1`,
    `(01)09501101{#s}{#}{%} code=gs1`,
  )
  for width in 66..=165 by 11 {
    bars = template(width, 1, "BARS 0 0 {width} 1 {settings}")
    var all_fit = true
    for position in 1..=1001 {
      serial = (position * 37 % 1000).zero_pad(3)
      _ = lay_out(bars, Filling { serial, position }) catch _ { all_fit = false }
      if position % 10 is not 0 | 1 | 9 { continue }

      var is_accepted = true
      check_batch(bars, Filling { serial: "000", position }) catch _ { is_accepted = false }
      expect is_accepted == all_fit
    }
  }
}
