// Fits one field in its area, or says why it can't. specs/fitting.stet says when it has to fit.
part of layout

fn fit(field: Field, extent: Extent, filling: Filling) -> Placed {
  claim succeeds == field_fits(field, extent, filling)
  claim if succeeds {
    result.frame == field.frame and field.frame.area.is_within(extent)
  }

  claim if succeeds { result.shape.fits(field.frame.room()) }
  claim if succeeds { result.shape.shows(field.ink, filling) }

  check_area(field.frame.area, extent)
  room = field.frame.room()
  shape = match field.ink {
    :text(content, style) => fit_text(content.fill(filling), style, room)
    :code39(content, style) => fit_code39(content.fill(filling), style, room)
    :code128(content, style) => fit_code128(content.fill(filling), style, room)
    :gs1(elements, style) => fit_modules(code128.encode(gs1.fill(elements, filling)), style, room)
    :box(line) => fit_box(line, room)
  }

  Placed { frame: field.frame, shape }
}

fn check_area(area: Rect, extent: Extent) {
  if not area.is_within(extent) {
    needed = "{area.x + area.width}x{area.y + area.height}"
    fail Rejection(:fit, "its area needs a label of {needed}, and this one is {extent.describe()}")
  }
}

fn fit_text(text: Str, style: Style, room: Extent) -> Shape {
  claim succeeds == text_fits(text, style, room)
  claim if succeeds { result.fits(room) }
  claim if succeeds {
    result is :text(kept, used)
      and used == style
      and kept.flat_map(line => visible(line)) == visible(text)
  }

  if text.bytes.find_where(byte => byte != '\n' and not font.has_glyph(byte)) is some(stray) {
    fail Rejection(:fit, "the font has no {describe(text, stray)}")
  }

  // The last column and the last line need no gap after them.
  columns = (room.width / style.scale + 1) / column_pitch
  max_lines = (room.height / style.scale + 1) / line_pitch
  lines = wrapping.wrap(text, columns) catch word {
    fail Rejection(
      :fit,
      "a word needs {word.size.with_noun("column", "columns")}, and there's room for {columns}",
    )
  }

  if lines.size > max_lines {
    fail Rejection(
      :fit,
      "its text needs {lines.size.with_noun("line", "lines")}, and there's room for {max_lines}",
    )
  }

  :text(lines, style)
}

fn fit_code39(text: Str, style: Style, room: Extent) -> Shape {
  claim succeeds == code39_fits(text, style, room)
  claim if succeeds { result.fits(room) }
  claim if succeeds {
    result is :bars(kept, used) and used == style and kept == code39.bars_for(text)
  }

  if text.is_empty() { fail Rejection(:fit, "its bars have nothing to encode") }
  if text.bytes.find_where(byte => not code39.can_encode(byte)) is some(stray) {
    fail Rejection(:fit, "Code 39 has no {describe(text, stray)}")
  }

  fit_modules(code39.encode(text), style, room)
}

fn fit_code128(text: Str, style: Style, room: Extent) -> Shape {
  claim succeeds == code128_fits(text, style, room)
  claim if succeeds { result.fits(room) }
  claim if succeeds {
    result is :bars(kept, used) and used == style and code128.scans_as(kept, text)
  }

  if text.is_empty() { fail Rejection(:fit, "its bars have nothing to encode") }
  if text.bytes.find_where(byte => not code128.can_encode(byte)) is some(stray) {
    fail Rejection(:fit, "Code 128 has no {describe(text, stray)}")
  }

  fit_modules(code128.encode(text), style, room)
}

fn fit_modules(take modules: List<Bool>, style: Style, room: Extent) -> Shape {
  needed = modules.size * style.scale
  if needed > room.width {
    fail Rejection(:fit, "its bars need {needed} dots, and there's room for {room.width}")
  }

  :bars(modules, style)
}

// Opposite sides may meet in the middle, which makes the box solid.
fn fit_box(line: Length, room: Extent) -> Shape {
  thickest = min(room.width, room.height).ceil_div(2)
  if line > thickest {
    fail Rejection(:fit, "its line is {line} dots thick, and there's room for {thickest}")
  }

  :box(line)
}

// Names the character that starts at this byte.
fn describe(text: Str, at: Size) -> Text {
  proved require at < text.size and every i in 0..at { text[i] < 128 }
  claim never panics

  proof { utf8_ascii(text.bytes[..at]) }

  (character, _) = text.bytes[at..].decode_char(0) else panic("all that comes before it is ASCII")
  if font.has_glyph(text[at]) { "'{character}'" } else { "U+{Int(character).hex(4).upper_ascii()}" }
}
