// Says which of a label's dots are black. `Layout.draw` is proved to draw just these.
part of layout

pub spec fn Layout.inks(self, dot: Dot) -> Bool {
  any field in @fields {
    field.shape.inks(field.frame.room(), field.frame.source(dot))
  }
}

// Whether this one of its fields has ink there.
pub spec fn Layout.field_inks(self, index: Size, dot: Dot) -> Bool {
  @fields.get(index) is some(field)
    and field.shape.inks(field.frame.room(), field.frame.source(dot))
}

// From here on, a dot is one of the upright content's.
spec fn Shape.inks(self, room: Extent, dot: Dot) -> Bool {
  match self {
    :text(lines, style) => any row, line in lines { line_inks(line, row, style, room, dot) }
    :bars(modules, style) => bars_ink(modules, style, room, dot)
    :box(line) => box_inks(line, room, dot)
  }
}

spec fn line_inks(line: [u8], row: Int, style: Style, room: Extent, dot: Dot) -> Bool {
  left = left_edge(line.size * column_pitch - 1, style, room)
  any column, character in line {
    glyph_inks(
      character,
      left + column * column_pitch * style.scale,
      row * line_pitch * style.scale,
      style.scale,
      dot,
    )
  }
}

spec fn glyph_inks(character: u8, left: Int, top: Int, scale: Int, dot: Dot) -> Bool {
  any y in 0..glyph_height {
    any x in 0..glyph_width {
      font.has_glyph(character)
        and font.is_inked(character, x, y)
        and is_in_cell(dot.x - left, x, scale)
        and is_in_cell(dot.y - top, y, scale)
    }
  }
}

spec fn bars_ink(modules: [Bool], style: Style, room: Extent, dot: Dot) -> Bool {
  left = left_edge(modules.size, style, room)
  0 <= dot.y < room.height
    and any at, is_black in modules { is_black and is_in_cell(dot.x - left, at, style.scale) }
}

pub spec fn box_inks(line: Int, room: Extent, dot: Dot) -> Bool {
  0 <= min(min(dot.x, room.width - 1 - dot.x), min(dot.y, room.height - 1 - dot.y)) < line
}

spec fn is_in_cell(offset: Int, cell: Int, scale: Int) -> Bool {
  cell * scale <= offset < cell * scale + scale
}

// Where content starts that's this wide before it's scaled.
spec fn left_edge(width: Int, style: Style, room: Extent) -> Int {
  spare = room.width - width * style.scale
  match style.align {
    :left => 0
    :center => spare / 2
    :right => spare
  }
}
