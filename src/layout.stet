// Lays out one label. Every test of whether a field fits is made in `lay_out`, so drawing never has
// to clip.
part drawing, fitting, sampling, specs/drawing, specs/fitting, proofs/sampling

import ./bitmap { Bitmap }
import ./code128
import ./code39
import ./content { Filling, Piece }
import ./font { column_pitch, glyph_height, glyph_width, line_pitch }
import ./geometry { Dot, Extent, Frame, Length, Rect }
import ./gs1
import ./rejection { Rejection }
import ./templates { Field, Ink, Style, Template }
import ./wrapping { visible }

// A field's ink, once its placeholders are filled and its text is wrapped.
type Shape =
  | text(lines: List<List<u8>>, Style)
  | bars(modules: List<Bool>, Style)  // in any code
  | box(line: Length)

data Placed { frame: Frame, shape: Shape }

pub type Layout { pub readonly extent: Extent, fields: List<Placed> }
  // Every field's area is on the label, and all of its content fits in that area.
  claim every field in @fields {
    field.frame.area.is_within(@extent) and field.shape.fits(field.frame.room())
  }

// Fails with the first field that can't be drawn whole.
pub fn lay_out(template: Template, filling: Filling) -> Layout {
  claim succeeds == label_fits(template, filling)
  claim if succeeds { result.shows(template, filling) }

  var fields = List<Placed>()
  for index, field in template.fields {
    placed = fit(field, template.extent, filling) catch rejection {
      fail templates.in_field(index, rejection)
    }

    fields.push(placed)
  }

  Layout { extent: template.extent, fields }
}

// Makes the tests that needn't wait for a batch's values.
pub fn check_fixed_parts(template: Template) {
  for index, field in template.fields {
    {
      check_area(field.frame.area, template.extent)
      if field.is_fixed() { _ = fit(field, template.extent, Filling {}) }
    } catch rejection {
      fail templates.in_field(index, rejection)
    }
  }
}
