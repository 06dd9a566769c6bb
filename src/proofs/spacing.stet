// Why the endings that the code follows on one label are those of all its batch's texts.
part of spacing

spec fn ending_of(text: [u8]) -> Ending {
  if ends_in_group(text) { return :group }
  if ends_in_gap(text) { return :gap }
  if content.ends_in_digit(text) { :digits } else { :other }
}

spec fn walked(start: Ending, text: [u8]) -> Ending {
  last = text.last() else return start
  walked(start, text[..text.size - 1]).after(last)
}

proof fn walks_on(text: [u8], more: [u8]) {
  claim ending_of(text + more) == walked(ending_of(text), more)

  if more.size > 0 { walks_on(text, more[..more.size - 1]) }
}

proof fn digits_act_as_one(start: Ending, digits: [u8]) {
  require content.is_digits(digits), digits.size > 0
  claim walked(start, digits) == start.after('0')

  if digits.size > 1 { digits_act_as_one(start, digits[..digits.size - 1]) }
}

spec fn after_piece(start: Ending, piece: Piece, filling: Filling) -> Ending {
  match piece {
    :position | :check_digit => start.after('0')
    :literal(_) | :value(_) | :serial(_) => walked(start, piece.says([], filling))
  }
}

spec fn followed(pieces: [Piece], filling: Filling) -> Ending {
  last = pieces.last() else return :other
  after_piece(followed(pieces[..pieces.size - 1], filling), last, filling)
}

proof fn follows_rightly(pieces: [Piece], filling: Filling, sample: Filling) {
  require filling.is_no_longer_than(sample)
  claim ending_of(content.said(pieces, filling)) == followed(pieces, sample)

  if pieces.last() is some(last) {
    first = pieces[..pieces.size - 1]
    follows_rightly(first, filling, sample)
    before = content.said(first, filling)
    more = last.says(before, filling)
    walks_on(before, more)
    if last is :position | :check_digit | :serial(_) and more.size > 0 {
      digits_act_as_one(ending_of(before), more)
    }
  }
}

proof fn endings_agree(pieces: [Piece], sample: Filling) {
  claim every filling: Filling {
    if filling.is_no_longer_than(sample) {
      every at in 0..pieces.size {
        ends_in_group(content.said(pieces[..at], filling))
          == (followed(pieces[..at], sample) is :group)
      }
    }
  } by {
    prove every at in 0..pieces.size {
      ends_in_group(content.said(pieces[..at], filling))
        == (followed(pieces[..at], sample) is :group)
    } by {
      follows_rightly(pieces[..at], filling, sample)
    }
  }
}
