// Keeps other fields out of a barcode's area. `lay_out` doesn't test for this, because batches that
// were accepted before it was a rule still have to print.
part of layout

pub spec fn has_clear_bars(template: Template) -> Bool {
  opaque
  every i, bars in template.fields {
    every j, other in template.fields {
      if bars.is_barcode() and i != j { is_clear_of(bars.frame.area, other) }
    }
  }
}

spec fn is_clear_of(area: Rect, field: Field) -> Bool {
  every dot: Dot { not (area.has(dot) and takes_up(field, dot)) }
}

// A box takes up only its line, and any other field takes up its whole area.
spec fn takes_up(field: Field, dot: Dot) -> Bool {
  :box(line) = field.ink else return field.frame.area.has(dot)
  box_inks(line, field.frame.room(), field.frame.source(dot))
}

// Fails with the first barcode that another field intrudes on.
pub fn check_clear_bars(template: Template) {
  claim succeeds == has_clear_bars(template)

  for index, bars in template.fields {
    if not bars.is_barcode() { continue }
    for other_index, other in template.fields {
      if other_index != index and intrudes(other, bars.frame.area) {
        overlap = Rejection(:fit, "its barcode's area overlaps field {other_index + 1}")
        fail templates.in_field(index, overlap)
      }
    }
  }
}

fn intrudes(field: Field, area: Rect) -> Bool {
  claim result == not is_clear_of(area, field)

  if field.ink is :box(line) and area.is_inside(field.frame.area, margin: line) { return false }
  area.overlaps(field.frame.area)
}
