fn parsed(lines: Str) -> Template {
  parse(Extent { width: 100, height: 50 }, lines.lines().map(line => copy line.bytes))
}

fn complaint(lines: Str) -> Text {
  _ = parsed(lines) catch rejection { return rejection.detail }
  "none"
}

test "a field's options have defaults" {
  area = Rect { x: 1, y: 2, width: 30, height: 40 }
  hello = content.parse("hello there")
  expect parsed("TEXT 1 2 30 40 'hello there'").fields == [
    Field {
      frame: Frame { area, turn: :upright },
      ink: :text(hello, Style { scale: 1, align: :left }),
    },
  ]
  expect parsed("BARS 1 2 30 40 'hello there' turn=270 align=right scale=3").fields == [
    Field {
      frame: Frame { area, turn: :left },
      ink: :code39(hello, Style { scale: 3, align: :right }),
    },
  ]
  expect parsed("BARS 1 2 30 40 A code=39") == parsed("BARS 1 2 30 40 A")
  expect parsed("BOX 1 2 30 40\nBOX 1 2 30 40 line=4").fields.map(field => field.ink)
    == [:box(1), :box(4)]
}

test "a template knows its values and its counter" {
  template = parsed(`TEXT 0 0 9 9 {a}{#n}{b}` + "\n" + `BARS 0 0 9 9 {#n}{a}{#}`)
  expect template.value_names().keys() == ["a", "b"]
  expect template.counter() == "n"
  expect parsed(`TEXT 0 0 9 9 {#}`).counter() is none

  carton = parsed(`BARS 0 0 9 9 (10){a}(21){b}{#n} code=gs1`)
  expect carton.value_names().keys() == ["a", "b"] and carton.counter() == "n"
}

test "a mistake is reported with its field" {
  expect complaint("BOX 0 0 9 9\nLINE 0 0 9 9") == "field 2: expected TEXT, BARS or BOX"
  expect complaint("BOX 0 0 9") == "field 1: expected TEXT, BARS or BOX, and then x y width height"
  expect complaint("BOX 0 0 9 0") == "field 1: a size is 1 to 2400 dots"
  expect complaint("BOX 2401 0 9 9") == "field 1: a position is 0 to 2400 dots"
  expect complaint("BOX -1 0 9 9") == "field 1: a number is malformed or too large"
  expect complaint("BOX 0 0 9 9 turn=90") == "field 1: it has no option turn"
  expect complaint("TEXT 0 0 9 9") == "field 1: its text is missing"
  expect complaint("TEXT 0 0 9 9 two words")
    == "field 1: expected name=value, with quotes if it has spaces"
  expect complaint("TEXT 0 0 9 9 a turn=45") == "field 1: turn is 0, 90, 180 or 270"
  expect complaint("TEXT 0 0 9 9 a align=top") == "field 1: align is left, center or right"
  expect complaint("TEXT 0 0 9 9 a scale=1 scale=2") == "field 1: scale is given twice"
  expect complaint("BARS 0 0 9 9 a code=93") == "field 1: code is 39, 128 or gs1"
  expect complaint("TEXT 0 0 9 9 a code=128") == "field 1: it has no option code"
  expect complaint(`TEXT 0 0 9 9 {#a}{#b}`) == "a template can use only one counter"
}
