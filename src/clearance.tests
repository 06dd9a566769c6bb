import ./geometry { Extent }

fn template(fields: [Str]) -> Template {
  templates.parse(Extent { width: 200, height: 60 }, fields.map(field => copy field.bytes))
}

fn overlap(fields: [Str]) -> Text {
  check(template(fields)) catch rejection { return "{rejection.reason.name} {rejection.detail}" }

  "none"
}

test "a field may touch a barcode, and a box may go around it" {
  bars = "BARS 10 10 180 30 A"
  other = each("TEXT 10 40 180 9 A", "BOX 0 0 200 60 line=10", "BARS 100 40 90 10 B")
  expect overlap([bars, other]) == "none" and overlap([other, bars]) == "none"
}

test "a field in a barcode's area is reported with it, whichever comes first" {
  bars = "BARS 10 10 180 30 A"
  other = each("TEXT 10 39 180 9 A", "BOX 0 0 200 60 line=11", "BOX 20 20 1 1", "TEXT 0 0 11 11 ''")
  expect overlap([bars, other]) == "fit field 1: its barcode's area overlaps field 2"
  expect overlap([other, bars]) == "fit field 2: its barcode's area overlaps field 1"
  expect overlap([bars, "BOX 0 0 1 1", bars]) == "fit field 1: its barcode's area overlaps field 3"
  expect overlap([other, other]) == "none"
}

test "a barcode in any code has to be clear" {
  bars = each("BARS 100 39 90 10 B code=128", "BARS 100 39 90 10 (37)12 code=gs1")
  expect overlap(["BARS 10 10 180 30 A", bars])
    == "fit field 1: its barcode's area overlaps field 2"
  expect overlap(["TEXT 10 10 180 30 A", bars])
    == "fit field 2: its barcode's area overlaps field 1"
}

test "a box is refused just where it would draw in a barcode's area" {
  box = "BOX 4 4 9 8 line={each(1..=4)}"
  (width, height) = each((1, 1), (3, 2), (11, 2), (2, 10), (11, 10))
  rows = layout.lay_out(template([box]), Filling {}).draw().rows
  for y in 0..14 {
    for x in 0..15 {
      is_inked = rows[y..y + height].any(row => row[x..x + width].has('#'))
      expect (overlap([box, "BARS {x} {y} {width} {height} A"]) != "none") == is_inked
    }
  }
}
