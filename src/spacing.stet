// Keeps a check digit from covering just the last group of a number that's written with spaces.
// `layout.lay_out` doesn't test for this, because batches that were accepted before it was a rule
// still have to print.
part proofs/spacing

import ./batches { Design, Quantity }
import ./content { Content, Filling, Piece }
import ./rejection { Rejection }
import ./templates { Field, Template }

// ## The rule

// No check digit on this label comes after the last group of a spaced number.
spec fn has_whole_numbers(template: Template, filling: Filling) -> Bool {
  opaque
  every field in template.fields { field_is_whole(field, filling) }
}

// That's so of each label up to this position, with any serial number that has this many digits.
pub spec fn always_has_whole_numbers(design: Design, digits: Int, last_position: Int) -> Bool {
  opaque
  every filling: Filling {
    if identical(filling.values, design.values)
        and content.is_digits(filling.serial)
        and filling.serial.size == digits
        and 1 <= filling.position <= last_position {
      has_whole_numbers(design.template, filling)
    }
  }
}

spec fn field_is_whole(field: Field, filling: Filling) -> Bool {
  match field.ink {
    :text(text, _) | :code39(text, _) | :code128(text, _) => is_whole(text, filling)
    :gs1(elements, _) => every element in elements { is_whole(element.data, filling) }
    :box(_) => true
  }
}

spec fn is_whole(text: Content, filling: Filling) -> Bool {
  every at, piece in text.pieces {
    if piece is :check_digit { not ends_in_group(content.said(text.pieces[..at], filling)) }
  }
}

// It ends with a digit, one or more spaces, and one or more digits.
spec fn ends_in_group(text: [u8]) -> Bool {
  last = text.last() else return false
  before = text[..text.size - 1]
  last.is_digit() and (ends_in_gap(before) or ends_in_group(before))
}

// It ends with a digit, and one or more spaces.
spec fn ends_in_gap(text: [u8]) -> Bool {
  last = text.last() else return false
  before = text[..text.size - 1]
  last == ' ' and (content.ends_in_digit(before) or ends_in_gap(before))
}

// ## Checking it

// Fails with the first field that breaks the rule on a batch's labels. Any serial number of the
// batch's counter will do.
pub fn check(design: Design, serial: Str, quantity: Quantity) {
  claim if succeeds and content.is_digits(serial) {
    always_has_whole_numbers(design, serial.size, quantity)
  }

  check_up_to(design.template, Filling { values: design.values, serial, position: quantity })
}

fn check_up_to(template: Template, last: Filling) {
  claim if last.is_no_longer_than(last) {
    succeeds == every filling: Filling {
      if filling.is_no_longer_than(last) { has_whole_numbers(template, filling) }
    }
  }

  for index, field in template.fields {
    if not keeps_numbers_whole(field, last) {
      why = `the digits before {%} follow another digit with only spaces between`
      fail templates.in_field(index, Rejection(:fit, "{why}, so it's unclear which ones it checks"))
    }
  }
}

fn keeps_numbers_whole(field: Field, last: Filling) -> Bool {
  claim every filling: Filling {
    if filling.is_no_longer_than(last) { result == field_is_whole(field, filling) }
  }

  match field.ink {
    :text(text, _) | :code39(text, _) | :code128(text, _) => not checks_a_group(text, last)
    :gs1(elements, _) => not elements.any(element => checks_a_group(element.data, last))
    :box(_) => true
  }
}

// Neither which digits a number has nor how many makes a difference, so one label stands for all.
fn checks_a_group(text: Content, last: Filling) -> Bool {
  claim every filling: Filling {
    if filling.is_no_longer_than(last) { result == not is_whole(text, filling) }
  }

  proof endings_agree(text.pieces, last)

  var ending = Ending.other
  for at, piece in text.pieces {
    invariant ending == followed(text.pieces[..at], last)

    if piece is :check_digit and ending is :group { return true }
    ending = match piece {
      :literal(literal) => ending.after_text(literal)
      :value(name) => if last.values.get(name) is some(value) {
        ending.after_text(value)
      } else {
        ending
      }
      :serial(_) => ending.after_text(last.serial)
      :position | :check_digit => ending.after('0')
    }
  }

  false
}

// How a text ends. "7" ends in digits, "7 " in a gap, and "7 1" in a group.
type Ending = other | digits | gap | group

fn Ending.after(self, byte: u8) -> Ending {
  if byte.is_digit() {
    return if self is :gap | :group { :group } else { :digits }
  }

  if byte == ' ' and self is not :other { :gap } else { :other }
}

fn Ending.after_text(self, text: [u8]) -> Ending {
  claim result == walked(self, text)

  var ending = self
  for byte in text { ending = ending.after(byte) }

  ending
}
