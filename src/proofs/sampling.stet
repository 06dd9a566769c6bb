// Why a field that fits on a few sample labels fits on all of their batch's.
part of layout

// ## Text and Code 39 still fit with numbers that are no longer

spec fn needs_no_more_room(text: [u8], other: [u8], columns: Int) -> Bool {
  text.size <= other.size
    and text.is_empty() == other.is_empty()
    and content.ends_in_digit(text) == content.ends_in_digit(other)
    and Pen {}.write(text, columns).is_behind(Pen {}.write(other, columns))
    and every byte in text { byte.is_digit() or other.has(byte) }
}

proof fn shorter_numbers_fit(field: Field, extent: Extent, last: Filling) {
  require field_fits(field, extent, last), not field.is_code128()
  claim every filling: Filling {
    if filling.is_no_longer_than(last) { field_fits(field, extent, filling) }
  } by {
    field_still_fits(field, extent, filling, last)
  }
}

proof fn field_still_fits(field: Field, extent: Extent, filling: Filling, sample: Filling) {
  require filling.is_no_longer_than(sample), field_fits(field, extent, sample)
  require not field.is_code128()
  claim field_fits(field, extent, filling)

  match field.ink {
    :text(content, style) | :code39(content, style) =>
      still_fills(content, filling, sample, columns_in(field.frame.room(), style))
    :code128(_, _) | :gs1(_, _) | :box(_) => {}
  }
}

proof fn still_fills(text: content.Content, filling: Filling, sample: Filling, columns: Int) {
  require filling.is_no_longer_than(sample), text.can_fill(sample)
  claim text.can_fill(filling)
  claim needs_no_more_room(text.says(filling), text.says(sample), columns)

  pieces_need_no_more(text.pieces, filling, sample, columns)
  prove every at, piece in text.pieces {
    piece.can_follow(content.said(text.pieces[..at], filling), filling)
  } by {
    pieces_need_no_more(text.pieces[..at], filling, sample, columns)
  }
}

proof fn pieces_need_no_more(pieces: [Piece], filling: Filling, sample: Filling, columns: Int) {
  require filling.is_no_longer_than(sample)
  claim needs_no_more_room(content.said(pieces, filling), content.said(pieces, sample), columns)

  if pieces.last() is some(last) {
    first = pieces[..pieces.size - 1]
    pieces_need_no_more(first, filling, sample, columns)
    has_no_more_digits(filling.position, sample.position)
    ends_need_no_more(
      content.said(first, filling),
      last.says(content.said(first, filling), filling),
      content.said(first, sample),
      last.says(content.said(first, sample), sample),
      columns,
    )
  }
}

proof fn ends_need_no_more(text: [u8], end: [u8], other: [u8], other_end: [u8], columns: Int) {
  require needs_no_more_room(text, other, columns)
  require end == other_end
    or (content.is_digits(end) and content.is_digits(other_end) and 0 < end.size <= other_end.size)
  claim needs_no_more_room(text + end, other + other_end, columns)

  behind = Pen {}.write(text, columns)
  ahead = Pen {}.write(other, columns)

  // Each pen goes on from where it is.
  pen.writes_in_parts(Pen {}, other, other_end, columns)
  pen.writes_in_parts(Pen {}, text, end, columns)
  if end == other_end {
    pen.stays_behind(behind, ahead, end, columns)
  } else {
    pen.shorter_word_stays_behind(behind, ahead, end, other_end, columns)
  }
}

proof fn has_no_more_digits(number: Int, larger: Int) {
  require 0 <= number <= larger
  claim signed_decimal(number).size <= signed_decimal(larger).size

  if number >= 10 { has_no_more_digits(number / 10, larger / 10) }
}

// ## Code 128 still fits with numbers that are just as long

spec fn is_power_of_ten(number: Int) -> Bool {
  number == 1 or (number >= 10 and number % 10 == 0 and is_power_of_ten(number / 10))
}

// One pass of `check_positions`.
proof fn same_lengths_fit(field: Field, extent: Extent, last: Filling, sample: Filling) {
  require field.is_code128(), field_fits(field, extent, sample)
  require identical(sample.values, last.values), sample.serial == last.serial
  require is_power_of_ten(sample.position), fits_up_to(field, extent, last, sample.position - 1)
  claim fits_up_to(field, extent, last, 10 * sample.position - 1)

  prove every filling: Filling {
    if filling.is_no_longer_than(last)
        and sample.position <= filling.position < 10 * sample.position {
      field_fits(field, extent, filling)
    }
  } by {
    has_as_many_digits(filling.position, sample.position)
    code128_still_fits(field, extent, filling, sample)
  }
}

proof fn code128_still_fits(field: Field, extent: Extent, filling: Filling, sample: Filling) {
  require field.is_code128(), field_fits(field, extent, sample), filling.is_alike(sample)
  claim field_fits(field, extent, filling)

  if field.ink is :code128(text, _) {
    content.fills_alike(text, filling, sample)
    code128.digits_are_equally_wide(text.says(filling), text.says(sample))
  }

  if field.ink is :gs1(elements, _) {
    gs1.stays_valid(elements, filling, sample)

    // The two messages differ only in their digits.
    code128.digits_are_equally_wide(
      gs1.message_for(elements, filling),
      gs1.message_for(elements, sample),
    )
  }
}

proof fn has_as_many_digits(number: Int, power: Int) {
  require is_power_of_ten(power), power <= number < 10 * power
  claim signed_decimal(number).size == signed_decimal(power).size

  if power >= 10 { has_as_many_digits(number / 10, power / 10) }
}
