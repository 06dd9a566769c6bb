// Lays out one label, and draws it. Every test of whether a field fits is made in `lay_out`, so
// drawing never has to clip.
part clearance, fitting, inking, proofs/layout

import ./code39
import ./bitmap { Bitmap }
import ./code128
import ./content { Filling, Piece }
import ./font { column_pitch, glyph_height, glyph_width, line_pitch }
import ./geometry { Dot, Extent, Frame, Length, Rect }
import ./gs1
import ./rejection { Rejection }
import ./templates { Field, Ink, Style, Template }
import ./wrapping { visible }

// A field's ink, once its placeholders are filled and its text is wrapped.
type Shape =
  | text(lines: List<List<u8>>, Style)
  | bars(modules: List<Bool>, Style)
  | box(line: Length)

spec fn Shape.fits(self, room: Extent) -> Bool {
  match self {
    :text(lines, style) => (lines.size * line_pitch - 1) * style.scale <= room.height
      and every line in lines {
        (line.size * column_pitch - 1) * style.scale <= room.width and font.has_glyphs(line)
      }
    :bars(modules, style) => modules.size * style.scale <= room.width
    :box(line) => 2 * line <= room.width + 1 and 2 * line <= room.height + 1
  }
}

// It has all that the field says, and nothing else.
spec fn Shape.shows(self, ink: Ink, filling: Filling) -> Bool {
  match ink {
    :text(content, style) => self is :text(lines, used)
      and used == style
      and lines.flat_map(line => visible(line)) == visible(content.says(filling))
    :code39(content, style) => self is :bars(modules, used)
      and used == style
      and modules == code39.bars_for(content.says(filling))
    :code128(content, style) => self is :bars(modules, used)
      and used == style
      and code128.scans_as(modules, content.says(filling))
    :gs1(elements, style) => self is :bars(modules, used)
      and used == style
      and gs1.is_valid(elements, filling)
      and code128.scans_as(modules, gs1.message_for(elements, filling))
    :box(line) => self == :box(line)
  }
}

data Placed { frame: Frame, shape: Shape }

pub type Layout { pub readonly extent: Extent, fields: List<Placed> }
  // Every field's area is on the label, and all of its content fits in that area.
  claim every field in @fields {
    field.frame.area.is_within(@extent) and field.shape.fits(field.frame.room())
  }

// No field is left out, moved or changed.
pub spec fn Layout.shows(self, template: Template, filling: Filling) -> Bool {
  @extent == template.extent
    and @fields.size == template.fields.size
    and every i, field in template.fields {
      @fields[i].frame == field.frame and @fields[i].shape.shows(field.ink, filling)
    }
}

// ## Fitting

// Fails with the first field that can't be drawn whole.
pub fn lay_out(template: Template, filling: Filling) -> Layout {
  claim succeeds == label_fits(template, filling)
  claim if succeeds { result.shows(template, filling) }

  var fields = List<Placed>()
  for index, field in template.fields {
    placed = fit(field, template.extent, filling) catch rejection {
      fail templates.in_field(index, rejection)
    }

    fields.push(placed)
  }

  Layout { extent: template.extent, fields }
}

// Makes the tests that needn't wait for a batch's values.
pub fn check_fixed_parts(template: Template) {
  for index, field in template.fields {
    {
      check_area(field.frame.area, template.extent)
      if field.is_fixed() { _ = fit(field, template.extent, Filling {}) }
    } catch rejection {
      fail templates.in_field(index, rejection)
    }
  }
}

// Fails with the first field that doesn't fit on all of a batch's labels, given the last of them.
pub fn check_batch(template: Template, last: Filling) {
  claim if last.is_no_longer_than(last) {
    succeeds == every filling: Filling {
      if filling.is_no_longer_than(last) { label_fits(template, filling) }
    }
  }

  for index, field in template.fields {
    check_positions(field, template.extent, last) catch rejection {
      fail templates.in_field(index, rejection)
    }
  }
}

// What matters is how many digits a number has, and not which. Text and Code 39 need the most room
// on the last label, but Code 128 packs digits in pairs, so that 100 is wider than 1000.
fn check_positions(field: Field, extent: Extent, last: Filling) {
  claim if last.is_no_longer_than(last) {
    succeeds == fits_up_to(field, extent, last, last.position)
  }

  _ = fit(field, extent, last)
  if not field.is_code128() {
    proof shorter_numbers_fit(field, extent, last)
    return
  }

  var sample = Filling { ..last, position: 1 }
  while sample.position <= last.position {
    // The sample has the first position of its length, and all the shorter ones fit.
    invariant is_power_of_ten(sample.position)
      and fits_up_to(field, extent, last, sample.position - 1)

    _ = fit(field, extent, sample) catch rejection {
      fail Rejection(rejection.reason, "at position {sample.position}, {rejection.detail}")
    }

    proof same_lengths_fit(field, extent, last, sample)
    sample.position *= 10
  }
}

fn fit(field: Field, extent: Extent, filling: Filling) -> Placed {
  claim succeeds == field_fits(field, extent, filling)
  claim if succeeds {
    result.frame == field.frame and field.frame.area.is_within(extent)
  }

  claim if succeeds { result.shape.fits(field.frame.room()) }
  claim if succeeds { result.shape.shows(field.ink, filling) }

  check_area(field.frame.area, extent)
  room = field.frame.room()
  shape = match field.ink {
    :text(content, style) => fit_text(content.fill(filling), style, room)
    :code39(content, style) => fit_code39(content.fill(filling), style, room)
    :code128(content, style) => fit_code128(content.fill(filling), style, room)
    :gs1(elements, style) => fit_modules(code128.encode(gs1.fill(elements, filling)), style, room)
    :box(line) => fit_box(line, room)
  }

  Placed { frame: field.frame, shape }
}

fn check_area(area: Rect, extent: Extent) {
  if not area.is_within(extent) {
    needed = "{area.x + area.width}x{area.y + area.height}"
    fail Rejection(:fit, "its area needs a label of {needed}, and this one is {extent.describe()}")
  }
}

fn fit_text(text: Str, style: Style, room: Extent) -> Shape {
  claim succeeds == text_fits(text, style, room)
  claim if succeeds { result.fits(room) }
  claim if succeeds {
    result is :text(kept, used)
      and used == style
      and kept.flat_map(line => visible(line)) == visible(text)
  }

  if text.bytes.find_where(byte => byte != '\n' and not font.has_glyph(byte)) is some(stray) {
    fail Rejection(:fit, "the font has no {describe(text, stray)}")
  }

  // The last column and the last line need no gap after them.
  columns = (room.width / style.scale + 1) / column_pitch
  max_lines = (room.height / style.scale + 1) / line_pitch
  lines = wrapping.wrap(text, columns) catch word {
    fail Rejection(
      :fit,
      "a word needs {word.size.with_noun("column", "columns")}, and there's room for {columns}",
    )
  }

  if lines.size > max_lines {
    fail Rejection(
      :fit,
      "its text needs {lines.size.with_noun("line", "lines")}, and there's room for {max_lines}",
    )
  }

  :text(lines, style)
}

fn fit_code39(text: Str, style: Style, room: Extent) -> Shape {
  claim succeeds == code39_fits(text, style, room)
  claim if succeeds { result.fits(room) }
  claim if succeeds {
    result is :bars(kept, used) and used == style and kept == code39.bars_for(text)
  }

  if text.is_empty() { fail Rejection(:fit, "its bars have nothing to encode") }
  if text.bytes.find_where(byte => not code39.can_encode(byte)) is some(stray) {
    fail Rejection(:fit, "Code 39 has no {describe(text, stray)}")
  }

  fit_modules(code39.encode(text), style, room)
}

fn fit_code128(text: Str, style: Style, room: Extent) -> Shape {
  claim succeeds == code128_fits(text, style, room)
  claim if succeeds { result.fits(room) }
  claim if succeeds {
    result is :bars(kept, used) and used == style and code128.scans_as(kept, text)
  }

  if text.is_empty() { fail Rejection(:fit, "its bars have nothing to encode") }
  if text.bytes.find_where(byte => not code128.can_encode(byte)) is some(stray) {
    fail Rejection(:fit, "Code 128 has no {describe(text, stray)}")
  }

  fit_modules(code128.encode(text), style, room)
}

fn fit_modules(take modules: List<Bool>, style: Style, room: Extent) -> Shape {
  needed = modules.size * style.scale
  if needed > room.width {
    fail Rejection(:fit, "its bars need {needed} dots, and there's room for {room.width}")
  }

  :bars(modules, style)
}

// Opposite sides may meet in the middle, which makes the box solid.
fn fit_box(line: Length, room: Extent) -> Shape {
  thickest = min(room.width, room.height).ceil_div(2)
  if line > thickest {
    fail Rejection(:fit, "its line is {line} dots thick, and there's room for {thickest}")
  }

  :box(line)
}

// Names the character that starts at this byte.
fn describe(text: Str, at: Size) -> Text {
  proved require at < text.size and every i in 0..at { text[i] < 128 }
  claim never panics

  proof { utf8_ascii(text.bytes[..at]) }

  (character, _) = text.bytes[at..].decode_char(0) else panic("all that comes before it is ASCII")
  if font.has_glyph(text[at]) { "'{character}'" } else { "U+{Int(character).hex(4).upper_ascii()}" }
}

// ## Drawing

pub fn Layout.draw(self) -> Bitmap {
  // Every dot of every field is black, and no other is.
  claim result.extent == @extent
  claim every dot: Dot { result.is_black(dot) == @inks(dot) }

  var label = Bitmap(@extent)
  for Placed { frame, shape } in @fields {
    match shape {
      :text(lines, style) => for row, line in lines {
        draw_line(edit label, frame, line, row, style)
      }
      :bars(modules, style) => draw_bars(edit label, frame, modules, style)
      :box(line) => draw_box(edit label, frame, line)
    }
  }

  label
}

fn draw_line(edit label: Bitmap, frame: Frame, line: [u8], row: Size, style: Style) {
  proved require frame.area.is_within(label.extent)
  proved require (line.size * column_pitch - 1) * style.scale <= frame.room().width
  proved require font.has_glyphs(line)
  proved require (row * line_pitch + glyph_height) * style.scale <= frame.room().height
  claim label.extent == old label.extent
  claim every dot: Dot {
    label.is_black(dot)
      == ((old label).is_black(dot) or line_inks(line, row, style, frame.room(), frame.source(dot)))
  }

  scale = style.scale
  left = indent(style, frame.room().width - (line.size * column_pitch - 1) * scale)
  for column, character in line {
    draw_glyph(
      edit label,
      frame,
      character,
      left + column * column_pitch * scale,
      row * line_pitch * scale,
      scale,
    )
  }
}

fn draw_glyph(
  edit label: Bitmap,
  frame: Frame,
  character: u8,
  left: Size,
  top: Size,
  scale: Length,
) {
  proved require frame.area.is_within(label.extent)
  proved require font.has_glyph(character)
  proved require left + glyph_width * scale <= frame.room().width
  proved require top + glyph_height * scale <= frame.room().height
  claim label.extent == old label.extent
  claim every dot: Dot {
    label.is_black(dot)
      == ((old label).is_black(dot) or glyph_inks(character, left, top, scale, frame.source(dot)))
  }

  for y in 0..glyph_height {
    for x in 0..glyph_width {
      if not font.is_inked(character, x, y) { continue }
      square = Rect { x: left + x * scale, y: top + y * scale, width: scale, height: scale }
      label.fill(frame.place(square))
    }
  }
}

fn draw_bars(edit label: Bitmap, frame: Frame, modules: [Bool], style: Style) {
  proved require frame.area.is_within(label.extent)
  proved require modules.size * style.scale <= frame.room().width
  claim label.extent == old label.extent
  claim every dot: Dot {
    label.is_black(dot)
      == ((old label).is_black(dot) or bars_ink(modules, style, frame.room(), frame.source(dot)))
  }

  Extent { width, height } = frame.room()
  left = indent(style, width - modules.size * style.scale)
  for at, is_black in modules {
    invariant every dot: Dot {
      source = frame.source(dot)
      label.is_black(dot)
        == ((old label).is_black(dot)
          or (0 <= source.y < height and any done in 0..at {
            modules[done] and is_in_cell(source.x - left, done, style.scale)
          }))
    }

    if not is_black { continue }
    label.fill(frame.place(Rect { x: left + at * style.scale, y: 0, width: style.scale, height }))
  }
}

fn draw_box(edit label: Bitmap, frame: Frame, line: Length) {
  proved require frame.area.is_within(label.extent)
  proved require line <= frame.room().width and line <= frame.room().height
  claim label.extent == old label.extent
  claim every dot: Dot {
    label.is_black(dot)
      == ((old label).is_black(dot) or box_inks(line, frame.room(), frame.source(dot)))
  }

  Extent { width, height } = frame.room()
  label.fill(frame.place(Rect { x: 0, y: 0, width, height: line }))
  label.fill(frame.place(Rect { x: 0, y: height - line, width, height: line }))
  label.fill(frame.place(Rect { x: 0, y: 0, width: line, height }))
  label.fill(frame.place(Rect { x: width - line, y: 0, width: line, height }))
}

// How much of the spare width goes before the content.
fn indent(style: Style, spare: Size) -> Size {
  match style.align {
    :left => 0
    :center => spare / 2
    :right => spare
  }
}
