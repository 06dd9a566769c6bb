// Why a label still fits if its numbers are swapped for others that are no longer.
part of layout

spec fn needs_no_more_room(text: [u8], other: [u8], columns: Int) -> Bool {
  text.size <= other.size
    and text.is_empty() == other.is_empty()
    and Pen {}.write(text, columns).is_behind(Pen {}.write(other, columns))
    and every byte in text { byte.is_digit() or other.has(byte) }
}

proof fn shorter_numbers_fit(field: Field, extent: Extent, last: Filling) {
  require field_fits(field, extent, last), not field.is_code128()
  claim every filling: Filling {
    if filling.is_no_longer_than(last) { field_fits(field, extent, filling) }
  } by {
    field_still_fits(field, extent, filling, last)
  }
}

proof fn field_still_fits(field: Field, extent: Extent, filling: Filling, sample: Filling) {
  require filling.is_no_longer_than(sample), field_fits(field, extent, sample)
  require not field.is_code128()
  claim field_fits(field, extent, filling)

  match field.ink {
    :text(content, style) | :bars(content, style) =>
      pieces_need_no_more(content.pieces, filling, sample, columns_in(field.frame.room(), style))
    :code128(_, _) | :gs1(_, _) | :box(_) => {}
  }
}

proof fn pieces_need_no_more(pieces: [Piece], filling: Filling, sample: Filling, columns: Int) {
  require filling.is_no_longer_than(sample)
  claim needs_no_more_room(content.said(pieces, filling), content.said(pieces, sample), columns)

  if pieces.last() is some(last) {
    first = pieces[..pieces.size - 1]
    pieces_need_no_more(first, filling, sample, columns)
    has_no_more_digits(filling.position, sample.position)
    ends_need_no_more(
      content.said(first, filling),
      last.says(content.said(first, filling), filling),
      content.said(first, sample),
      last.says(content.said(first, sample), sample),
      columns,
    )
  }
}

proof fn ends_need_no_more(text: [u8], end: [u8], other: [u8], other_end: [u8], columns: Int) {
  require needs_no_more_room(text, other, columns)
  require end == other_end
    or (content.is_digits(end) and content.is_digits(other_end) and 0 < end.size <= other_end.size)
  claim needs_no_more_room(text + end, other + other_end, columns)

  behind = Pen {}.write(text, columns)
  ahead = Pen {}.write(other, columns)

  // Each pen goes on from where it is.
  pen.writes_in_parts(Pen {}, other, other_end, columns)
  pen.writes_in_parts(Pen {}, text, end, columns)
  if end == other_end {
    pen.stays_behind(behind, ahead, end, columns)
  } else {
    pen.shorter_word_stays_behind(behind, ahead, end, other_end, columns)
  }
}

proof fn has_no_more_digits(number: Int, larger: Int) {
  require 0 <= number <= larger
  claim signed_decimal(number).size <= signed_decimal(larger).size

  if number >= 10 { has_no_more_digits(number / 10, larger / 10) }
}
