// A template, and the lines that a client writes one in.
import server/store
import ./content { Content, Piece }
import ./geometry { Extent, Frame, Length, Offset, Rect, Turn }
import ./gs1
import ./rejection { Rejection }
import ./words { Name, Settings, parse_length }

pub type Align = left | center | right

// The scale is how many dots wide each of the font's dots is, or a barcode's narrow bar.
pub data Style { scale: Length, align: Align }

pub type Ink =
  | text(Content, Style)
  | code39(Content, Style)
  | code128(Content, Style)
  | gs1(List<gs1.Element>, Style)
  | box(line: Length)

// Code 39 was once the only code, and is saved under the name that it had then.
pub Ink is store.Row { code39 as "bars" }

pub data Field { frame: Frame, ink: Ink }

// The extent is the size of stock that it needs.
pub data Template { extent: Extent, fields: List<Field> }

fn Field.pieces(self) -> List<Piece> {
  claim every name: Name { result.has(:serial(name)) == @shows_serial_of(name) }

  match @ink {
    :text(content, _) | :code39(content, _) | :code128(content, _) => content.pieces
    :gs1(elements, _) => elements.flat_map(element => element.data.pieces)
    :box(_) => []
  }
}

// Whether it's the same on every label.
pub fn Field.is_fixed(self) -> Bool { @pieces().all(piece => piece is :literal(_)) }

pub fn Field.is_barcode(self) -> Bool {
  claim result == (@ink is not :text(_, _) | :box(_))

  @ink is :code39(_, _) or @is_code128()
}

// GS1-128 is Code 128 too.
pub fn Field.is_code128(self) -> Bool { @ink is :code128(_, _) | :gs1(_, _) }

// The names that a batch has to give values for.
pub fn Template.value_names(self) -> Set<Name> {
  pieces = @fields.flat_map(field => field.pieces())
  Set.of(pieces.filter_map(piece => if piece is :value(name) { some(name) } else { none }))
}

fn Template.counters(self) -> Set<Name> {
  claim every name: Name { result.has(name) == @shows_serial_of(name) }

  pieces = @fields.flat_map(field => field.pieces())
  Set.of(pieces.filter_map(piece => if piece is :serial(name) { some(name) } else { none }))
}

pub spec fn Template.shows_serial_of(self, counter: Name) -> Bool {
  any field in @fields { field.shows_serial_of(counter) }
}

spec fn Field.shows_serial_of(self, counter: Name) -> Bool {
  opaque
  match @ink {
    :text(content, _) | :code39(content, _) | :code128(content, _) =>
      content.pieces.has(:serial(counter))
    :gs1(elements, _) => any element in elements { element.data.pieces.has(:serial(counter)) }
    :box(_) => false
  }
}

// The counter that gives each label its serial number.
pub fn Template.counter(self) -> Name? {
  claim if result is some(name) { @shows_serial_of(name) }
  claim if result is none {
    every name: Name { not @shows_serial_of(name) }
  }

  @counters().keys().first()
}

// Says which field a rejection is about. Fields are numbered from 1.
pub fn in_field(index: Size, rejection: Rejection) -> Rejection {
  Rejection(rejection.reason, "field {index + 1}: {rejection.detail}")
}

// Each line is a field.
pub fn parse(extent: Extent, lines: [List<u8>]) -> Template {
  // Every serial number in it comes from the one counter.
  claim if succeeds {
    every name: Name {
      if result.shows_serial_of(name) { result.counter() == name }
    }
  }

  var template = Template { extent, fields: [] }
  for index, line in lines {
    template.fields.push(parse_field(line) catch rejection { fail in_field(index, rejection) })
  }

  if template.counters().size > 1 {
    fail Rejection(:syntax, "a template can use only one counter")
  }

  template
}

fn parse_field(line: [u8]) -> Field {
  parts = words.split(line)
  [kind, x, y, width, height, ..] =
    parts else fail Rejection(:syntax, "expected TEXT, BARS or BOX, and then x y width height")
  area = Rect {
    x: parse_offset(x),
    y: parse_offset(y),
    width: parse_length(width),
    height: parse_length(height),
  }

  match kind[..] {
    "TEXT" | "BARS" => {
      text = parts.get(5) else fail Rejection(:syntax, "its text is missing")
      var known: List<Str> = ["scale", "align", "turn"]
      if kind == "BARS" { known.push("code") }
      settings = parse_options(parts[6..], known)
      style = Style {
        scale: parse_length(settings.get("scale") else "1"),
        align: Align.from_name(settings.get("align") else "left")
          else fail Rejection(:syntax, "align is left, center or right"),
      }

      ink: Ink = if kind == "TEXT" {
        :text(content.parse(text), style)
      } else {
        parse_bars(settings.get("code") else "39", text, style)
      }

      Field { frame: Frame { area, turn: parse_turn(settings.get("turn") else "0") }, ink }
    }
    "BOX" => {
      line_width = parse_length(parse_options(parts[5..], ["line"]).get("line") else "1")
      Field { frame: Frame { area, turn: :upright }, ink: :box(line_width) }
    }
    else => fail Rejection(:syntax, "expected TEXT, BARS or BOX")
  }
}

fn parse_bars(code: Str, text: Str, style: Style) -> Ink {
  match code {
    "39" => :code39(content.parse(text), style)
    "128" => :code128(content.parse(text), style)
    "gs1" => :gs1(gs1.parse(text), style)
    else => fail Rejection(:syntax, "code is 39, 128 or gs1")
  }
}

fn parse_options(options: [Text], known: [Str]) -> Settings {
  settings = words.parse_settings(options)
  for name, _ in settings {
    if not known.has(name) { fail Rejection(:syntax, "it has no option {name}") }
  }

  settings
}

fn parse_offset(word: Str) -> Offset {
  Offset.of(words.parse_number(word))
    else fail Rejection(:syntax, "a position is 0 to {geometry.max_dots} dots")
}

fn parse_turn(word: Str) -> Turn {
  degrees = word.parse_digits(10)
  Turn.all.first_where(turn => degrees == turn.degrees)
    else fail Rejection(:syntax, "turn is 0, 90, 180 or 270")
}
