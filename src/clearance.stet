// Keeps other fields out of a barcode's area. `layout.lay_out` doesn't test for this, because
// batches that were accepted before it was a rule still have to print.
import ./content { Filling }
import ./geometry { Dot, Rect }
import ./layout { Layout }
import ./rejection { Rejection }
import ./templates { Field, Template }

// ## The rule

pub spec fn has_clear_bars(template: Template) -> Bool {
  opaque
  every i, bars in template.fields {
    every j, other in template.fields {
      if bars.is_barcode() and i != j { is_clear_of(bars.frame.area, other) }
    }
  }
}

spec fn is_clear_of(area: Rect, field: Field) -> Bool {
  every dot: Dot { not (area.has(dot) and takes_up(field, dot)) }
}

// A box takes up only its line, and any other field takes up its whole area.
spec fn takes_up(field: Field, dot: Dot) -> Bool {
  :box(line) = field.ink else return field.frame.area.has(dot)
  layout.box_inks(line, field.frame.room(), field.frame.source(dot))
}

// ## Checking it

// Fails with the first barcode that another field intrudes on.
pub fn check(template: Template) {
  claim succeeds == has_clear_bars(template)

  for index, bars in template.fields {
    if not bars.is_barcode() { continue }
    for other_index, other in template.fields {
      if other_index != index and intrudes(other, bars.frame.area) {
        overlap = Rejection(:fit, "its barcode's area overlaps field {other_index + 1}")
        fail templates.in_field(index, overlap)
      }
    }
  }
}

fn intrudes(field: Field, area: Rect) -> Bool {
  claim result == not is_clear_of(area, field)

  // If any dot of the areas' common part is taken up, then its first or its last is.
  spec other = field.frame.area
  spec first = Dot { x: max(area.x, other.x), y: max(area.y, other.y) }
  spec last = Dot {
    x: min(area.x + area.width, other.x + other.width) - 1,
    y: min(area.y + area.height, other.y + other.height) - 1,
  }

  prove if area.has(first) and takes_up(field, first) { not is_clear_of(area, field) }
  prove if area.has(last) and takes_up(field, last) { not is_clear_of(area, field) }

  if field.ink is :box(line) and area.is_inside(field.frame.area, margin: line) { return false }
  area.overlaps(field.frame.area)
}

// On any label of such a template, a dot in a barcode's area is black just if it's in one of the
// bars.
pub proof fn only_bars_ink_their_area(
  label: Layout,
  template: Template,
  filling: Filling,
  index: Size,
  dot: Dot,
) {
  require has_clear_bars(template), label.shows(template, filling)
  require template.fields.get(index) is some(field)
    and field.is_barcode()
    and field.frame.area.has(dot)
  claim label.inks(dot) == label.field_inks(index, dot)
}
