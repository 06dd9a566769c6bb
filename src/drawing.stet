// Draws a label that has been laid out. specs/drawing.stet says which dots have to be black.
part of layout

pub fn Layout.draw(self) -> Bitmap {
  // Every dot of every field is black, and no other is.
  claim result.extent == @extent
  claim every dot: Dot { result.is_black(dot) == @inks(dot) }

  var label = Bitmap(@extent)
  for Placed { frame, shape } in @fields {
    match shape {
      :text(lines, style) => for row, line in lines {
        draw_line(edit label, frame, line, row, style)
      }
      :bars(modules, style) => draw_bars(edit label, frame, modules, style)
      :box(line) => draw_box(edit label, frame, line)
    }
  }

  label
}

fn draw_line(edit label: Bitmap, frame: Frame, line: [u8], row: Size, style: Style) {
  proved require frame.area.is_within(label.extent)
  proved require (line.size * column_pitch - 1) * style.scale <= frame.room().width
  proved require font.has_glyphs(line)
  proved require (row * line_pitch + glyph_height) * style.scale <= frame.room().height
  claim label.extent == old label.extent
  claim every dot: Dot {
    label.is_black(dot)
      == ((old label).is_black(dot) or line_inks(line, row, style, frame.room(), frame.source(dot)))
  }

  scale = style.scale
  left = indent(style, frame.room().width - (line.size * column_pitch - 1) * scale)
  for column, character in line {
    draw_glyph(
      edit label,
      frame,
      character,
      left + column * column_pitch * scale,
      row * line_pitch * scale,
      scale,
    )
  }
}

fn draw_glyph(
  edit label: Bitmap,
  frame: Frame,
  character: u8,
  left: Size,
  top: Size,
  scale: Length,
) {
  proved require frame.area.is_within(label.extent)
  proved require font.has_glyph(character)
  proved require left + glyph_width * scale <= frame.room().width
  proved require top + glyph_height * scale <= frame.room().height
  claim label.extent == old label.extent
  claim every dot: Dot {
    label.is_black(dot)
      == ((old label).is_black(dot) or glyph_inks(character, left, top, scale, frame.source(dot)))
  }

  for y in 0..glyph_height {
    for x in 0..glyph_width {
      if not font.is_inked(character, x, y) { continue }
      square = Rect { x: left + x * scale, y: top + y * scale, width: scale, height: scale }
      label.fill(frame.place(square))
    }
  }
}

fn draw_bars(edit label: Bitmap, frame: Frame, modules: [Bool], style: Style) {
  proved require frame.area.is_within(label.extent)
  proved require modules.size * style.scale <= frame.room().width
  claim label.extent == old label.extent
  claim every dot: Dot {
    label.is_black(dot)
      == ((old label).is_black(dot) or bars_ink(modules, style, frame.room(), frame.source(dot)))
  }

  Extent { width, height } = frame.room()
  left = indent(style, width - modules.size * style.scale)
  for at, is_black in modules {
    invariant every dot: Dot {
      source = frame.source(dot)
      label.is_black(dot)
        == ((old label).is_black(dot)
          or (0 <= source.y < height and any done in 0..at {
            modules[done] and is_in_cell(source.x - left, done, style.scale)
          }))
    }

    if not is_black { continue }
    label.fill(frame.place(Rect { x: left + at * style.scale, y: 0, width: style.scale, height }))
  }
}

fn draw_box(edit label: Bitmap, frame: Frame, line: Length) {
  proved require frame.area.is_within(label.extent)
  proved require line <= frame.room().width and line <= frame.room().height
  claim label.extent == old label.extent
  claim every dot: Dot {
    label.is_black(dot)
      == ((old label).is_black(dot) or box_inks(line, frame.room(), frame.source(dot)))
  }

  Extent { width, height } = frame.room()
  label.fill(frame.place(Rect { x: 0, y: 0, width, height: line }))
  label.fill(frame.place(Rect { x: 0, y: height - line, width, height: line }))
  label.fill(frame.place(Rect { x: 0, y: 0, width: line, height }))
  label.fill(frame.place(Rect { x: width - line, y: 0, width: line, height }))
}

// How much of the spare width goes before the content.
fn indent(style: Style, spare: Size) -> Size {
  match style.align {
    :left => 0
    :center => spare / 2
    :right => spare
  }
}
