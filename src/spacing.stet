// Keeps a check digit from covering just the last group of a number that's written with spaces.
// `lay_out` doesn't test for this, because batches that were accepted before it was a rule still
// have to print.
import ./content { Content, Filling }
import ./templates { Field, Template }

// No check digit on this label comes after the last group of a spaced number.
pub spec fn has_whole_numbers(template: Template, filling: Filling) -> Bool {
  opaque
  every field in template.fields { field_is_whole(field, filling) }
}

spec fn field_is_whole(field: Field, filling: Filling) -> Bool {
  match field.ink {
    :text(text, _) | :bars(text, _) | :code128(text, _) => is_whole(text, filling)
    :gs1(elements, _) => every element in elements { is_whole(element.data, filling) }
    :box(_) => true
  }
}

spec fn is_whole(text: Content, filling: Filling) -> Bool {
  every at, piece in text.pieces {
    if piece is :check_digit { not ends_in_group(content.said(text.pieces[..at], filling)) }
  }
}

// It ends with a digit, one or more spaces, and one or more digits.
spec fn ends_in_group(text: [u8]) -> Bool {
  last = text.last() else return false
  before = text[..text.size - 1]
  last.is_digit() and (ends_in_gap(before) or ends_in_group(before))
}

// It ends with a digit, and one or more spaces.
spec fn ends_in_gap(text: [u8]) -> Bool {
  last = text.last() else return false
  before = text[..text.size - 1]
  last == ' ' and (content.ends_in_digit(before) or ends_in_gap(before))
}
