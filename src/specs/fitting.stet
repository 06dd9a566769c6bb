// Says when a label fits, and what its layout then has. `lay_out` is proved to agree.
part of layout

import /src/pen { Pen }

// ## When a label fits

pub spec fn label_fits(template: Template, filling: Filling) -> Bool {
  every field in template.fields { field_fits(field, template.extent, filling) }
}

// It fits on each label of the batch that ends with `last`, as far as this position.
spec fn fits_up_to(field: Field, extent: Extent, last: Filling, position: Int) -> Bool {
  every filling: Filling {
    if filling.is_no_longer_than(last) and filling.position <= position {
      field_fits(field, extent, filling)
    }
  }
}

spec fn field_fits(field: Field, extent: Extent, filling: Filling) -> Bool {
  room = field.frame.room()
  field.frame.area.is_within(extent) and match field.ink {
    :text(content, style) =>
      content.can_fill(filling) and text_fits(content.says(filling), style, room)
    :code39(content, style) =>
      content.can_fill(filling) and code39_fits(content.says(filling), style, room)
    :code128(content, style) =>
      content.can_fill(filling) and code128_fits(content.says(filling), style, room)
    :gs1(elements, style) => gs1.is_valid(elements, filling)
      and code128.width_for(gs1.message_for(elements, filling)) * style.scale <= room.width
    :box(line) => Shape.box(line).fits(room)
  }
}

spec fn text_fits(text: [u8], style: Style, room: Extent) -> Bool {
  end = Pen {}.write(text, columns_in(room, style))
  not end.is_stuck
    and (end.line * line_pitch + glyph_height) * style.scale <= room.height
    and every byte in text { byte == '\n' or font.has_glyph(byte) }
}

// The most characters that fit on a line.
spec fn columns_in(room: Extent, style: Style) -> Int {
  claim (result * column_pitch - 1) * style.scale <= room.width
  claim ((result + 1) * column_pitch - 1) * style.scale > room.width

  (room.width / style.scale + 1) / column_pitch
}

spec fn code39_fits(text: [u8], style: Style, room: Extent) -> Bool {
  text.size > 0
    and (16 * text.size + 51) * style.scale <= room.width
    and every byte in text { code39.can_encode(byte) }
}

spec fn code128_fits(text: [u8], style: Style, room: Extent) -> Bool {
  text.size > 0
    and code128.width_for(text) * style.scale <= room.width
    and every byte in text { code128.can_encode(byte) }
}

// ## What its layout has

// No field is left out, moved or changed.
pub spec fn Layout.shows(self, template: Template, filling: Filling) -> Bool {
  @extent == template.extent
    and @fields.size == template.fields.size
    and every i, field in template.fields {
      @fields[i].frame == field.frame and @fields[i].shape.shows(field.ink, filling)
    }
}

spec fn Shape.fits(self, room: Extent) -> Bool {
  match self {
    :text(lines, style) => (lines.size * line_pitch - 1) * style.scale <= room.height
      and every line in lines {
        (line.size * column_pitch - 1) * style.scale <= room.width and font.has_glyphs(line)
      }
    :bars(modules, style) => modules.size * style.scale <= room.width
    :box(line) => 2 * line <= room.width + 1 and 2 * line <= room.height + 1
  }
}

// It has all that the field says, and nothing else.
spec fn Shape.shows(self, ink: Ink, filling: Filling) -> Bool {
  match ink {
    :text(content, style) => self is :text(lines, used)
      and used == style
      and lines.flat_map(line => visible(line)) == visible(content.says(filling))
    :code39(content, style) => self is :bars(modules, used)
      and used == style
      and modules == code39.bars_for(content.says(filling))
    :code128(content, style) => self is :bars(modules, used)
      and used == style
      and code128.scans_as(modules, content.says(filling))
    :gs1(elements, style) => self is :bars(modules, used)
      and used == style
      and gs1.is_valid(elements, filling)
      and code128.scans_as(modules, gs1.message_for(elements, filling))
    :box(line) => self == :box(line)
  }
}
