// What a text or a barcode says, with placeholders for the parts that change from label to label.
part proofs/content

import ./check_digits
import ./rejection { Rejection }
import ./words { Name, parse_name }

// A quota, since a few short placeholders could otherwise stand for megabytes.
const max_filled_size = 4_096

pub type Piece =
  | literal(Text)
  | value(Name)            // {name}
  | serial(counter: Name)  // {#counter}
  | position               // {#}
  | check_digit            // {%}

pub data Content { pieces: List<Piece> }

// What the placeholders stand for on one label. The position is the label's place among its
// batch's good labels, from 1. A reprint has its original's.
pub data Filling { values: Map<Name, Text> = Map(), serial: Text = "", position: Int = 1 }

// They differ only in their numbers, and none of this one's has more digits.
pub spec fn Filling.is_no_longer_than(self, other: Filling) -> Bool {
  identical(@values, other.values)
    and is_digits(@serial)
    and is_digits(other.serial)
    and @serial.size == other.serial.size
    and 1 <= @position <= other.position
}

// They differ only in which digits their numbers have.
pub spec fn Filling.is_alike(self, other: Filling) -> Bool {
  identical(@values, other.values)
    and is_alike(@serial, other.serial)
    and is_alike(signed_decimal(@position), signed_decimal(other.position))
}

pub spec fn is_digits(text: [u8]) -> Bool {
  every byte in text { byte.is_digit() }
}

// They differ only in which digits they have.
pub spec fn is_alike(text: [u8], other: [u8]) -> Bool {
  text.size == other.size and every at, byte in text {
    byte == other[at] or (byte.is_digit() and other[at].is_digit())
  }
}

// A brace that isn't part of a placeholder is written twice.
pub fn parse(text: Str) -> Content {
  var pieces = List<Piece>(), rest = text
  while not rest.is_empty() {
    (piece, size) = parse_piece(rest)
    pieces.push(piece)
    rest = rest[size..]
  }

  Content { pieces }
}

// Returns the first piece, and how many bytes it took.
fn parse_piece(text: Str) -> (Piece, Int) {
  if text.starts_with(`{{`) or text.starts_with(`}}`) { return (:literal(text[..1]), 2) }

  literal_size = text.bytes.find_where(byte => byte is '{' | '}') else text.size
  if literal_size > 0 { return (:literal(text[..literal_size]), literal_size) }

  close = text.find_or_end('}')
  if close == 0 or close == text.size {
    fail Rejection(:syntax, `a brace has no partner, so write it as {{ or }}`)
  }

  inside = text[1..close]
  piece: Piece = match inside.strip_prefix("#") {
    none => if inside == "%" { :check_digit } else { :value(parse_name(inside)) }
    some("") => :position
    some(counter) => :serial(parse_name(counter))
  }

  (piece, close + 1)
}

// What it says on one label.
pub spec fn Content.says(self, filling: Filling) -> [u8] { said(@pieces, filling) }

pub spec fn said(pieces: [Piece], filling: Filling) -> [u8] {
  last = pieces.last() else return []
  before = said(pieces[..pieces.size - 1], filling)
  before + last.says(before, filling)
}

pub spec fn Piece.says(self, before: [u8], filling: Filling) -> [u8] {
  match self {
    :literal(literal) => literal.bytes
    :value(name) => if filling.values.get(name) is some(value) { value.bytes } else { [] }
    :serial(_) => filling.serial.bytes
    :position => signed_decimal(filling.position)
    :check_digit => [check_digits.digit_after(before)]
  }
}

pub spec fn Content.can_fill(self, filling: Filling) -> Bool {
  @says(filling).size <= max_filled_size
    and every at, piece in @pieces { piece.can_follow(said(@pieces[..at], filling), filling) }
}

pub spec fn Piece.can_follow(self, before: [u8], filling: Filling) -> Bool {
  match self {
    :value(name) => filling.values.has(name)
    :check_digit => ends_in_digit(before)
    :literal(_) | :serial(_) | :position => true
  }
}

pub spec fn ends_in_digit(text: [u8]) -> Bool { text.last() is some(last) and last.is_digit() }

// A value goes in as it is, so braces inside one aren't placeholders.
pub fn Content.fill(self, filling: Filling) -> Text {
  claim succeeds == @can_fill(filling)
  claim if succeeds { result == @says(filling) }

  var text = ""
  for at, piece in @pieces {
    invariant text == said(@pieces[..at], filling)

    match piece {
      :literal(literal) => text.add(literal)
      :value(name) =>
        text.add(filling.values.get(name) else fail Rejection(:values, "{name} has no value"))
      :serial(_) => text.add(filling.serial)
      :position => text.add_int(filling.position)
      :check_digit => {
        if text.bytes.last() is not some('0'..='9') {
          fail Rejection(:fit, `there's no digit before {%}`)
        }

        text.push(check_digits.compute(text))
      }
    }

    if text.size > max_filled_size {
      proof only_grows(@pieces, at + 1, filling)
      fail Rejection(:fit, "its text is over {max_filled_size} bytes")
    }
  }

  text
}
