// GS1-128's elements, each of which is an application identifier and its data.
part proofs/gs1

import ./check_digits
import ./code128 { fnc1 }
import ./content { Content, Filling }
import ./rejection { Rejection }

// This counts identifiers, data and separators.
const max_characters = 48

const punctuation = `!"%&'*+,-./:;<=>?_`

// A key is a number that ends in its check digit.
pub table Format | varies_in_size: Bool {
  key            | false
  date           | false
  digits         | true
  characters     | true
}

pub table Identifier | code: Str | format: Format | max_size: Int {
  sscc               | "00"      | :key           | 18
  gtin               | "01"      | :key           | 14
  contained_gtin     | "02"      | :key           | 14
  lot                | "10"      | :characters    | 20
  production_date    | "11"      | :date          | 6
  packaging_date     | "13"      | :date          | 6
  best_before        | "15"      | :date          | 6
  use_by             | "17"      | :date          | 6
  serial             | "21"      | :characters    | 20
  count              | "37"      | :digits        | 8
  order              | "400"     | :characters    | 30
  postcode           | "420"     | :characters    | 20
}

pub data Element { identifier: Identifier, data: Content }
  where suits_any_number(identifier.format, data)

// A batch's serial numbers aren't known until it prints, since the batches ahead of it may be
// canceled. So whether data is valid mustn't depend on which digits a number has.
fn suits_any_number(format: Format, data: Content) -> Bool {
  if not data.pieces.any(piece => piece is :serial(_) | :position) { return true }
  match format {
    :key => data.pieces.last() is some(:check_digit)
    :date => false
    :digits | :characters => true
  }
}

// ## Parsing

// Reads a template's text, such as `(01){gtin}(10){lot}`.
pub fn parse(text: Str) -> List<Element> {
  rest = text.strip_prefix("(")
    else fail Rejection(:syntax, "its text has to begin with an identifier, such as (00)")

  var elements = List<Element>()
  for part in rest.split('(') {
    element = parse_element(part)
    if elements.any(other => other.identifier == element.identifier) {
      fail Rejection(:syntax, "({element.identifier.code}) is given twice")
    }

    elements.push(element)
  }

  elements
}

// Reads what follows an opening parenthesis.
fn parse_element(text: Str) -> Element {
  parts = text.split(')').list()
  [code, written] = parts else fail Rejection(:syntax, "a parenthesis has no partner")
  identifier = Identifier.all.first_where(known => known.code == code) else {
    codes = Identifier.all.map(known => known.code).join(", ")
    fail Rejection(:syntax, "an identifier is one of {codes}")
  }

  data = content.parse(written)
  if not suits_any_number(identifier.format, data) {
    fail under(
      identifier,
      Rejection(
        :syntax,
        if identifier.format is :date {
          `a date can't have {#} or a serial number`
        } else {
          `data with {#} or a serial number has to end in {%}`
        },
      ),
    )
  }

  Element { identifier, data }
}

// Says which identifier a rejection is about.
fn under(identifier: Identifier, rejection: Rejection) -> Rejection {
  Rejection(rejection.reason, "under ({identifier.code}), {rejection.detail}")
}

// ## What's valid

pub spec fn is_valid(elements: [Element], filling: Filling) -> Bool {
  message_for(elements, filling).size - 1 <= 48
    and every element in elements { element.is_valid(filling) }
}

spec fn Element.is_valid(self, filling: Filling) -> Bool {
  @data.can_fill(filling) and @identifier.allows(@data.says(filling))
}

spec fn Identifier.allows(self, data: [u8]) -> Bool {
  match @format {
    :key => data.size == @max_size
      and content.is_digits(data)
      and data.last() == check_digits.digit_after(data[..data.size - 1])
    :date => data.size == 6
      and content.is_digits(data)
      and is_real_date(pair_at(data, 0), pair_at(data, 2), pair_at(data, 4))
    :digits => 1 <= data.size <= @max_size and content.is_digits(data)
    :characters => 1 <= data.size <= @max_size and every byte in data { is_character(byte) }
  }
}

spec fn pair_at(digits: [u8], at: Int) -> Int {
  require 0 <= at < digits.size - 1

  10 * (Int(digits[at]) - '0') + Int(digits[at + 1]) - '0'
}

spec fn is_real_date(year: Int, month: Int, day: Int) -> Bool {
  match month {
    1 | 3 | 5 | 7 | 8 | 10 | 12 => day <= 31
    4 | 6 | 9 | 11 => day <= 30
    2 => day <= 28 or (day == 29 and year % 4 == 0)
    else => false
  }
}

// FNC1, and then the elements in order, with a separator after each of varying size but the last.
pub spec fn message_for(elements: [Element], filling: Filling) -> [u8] {
  last = elements.last() else return [fnc1]
  before = elements[..elements.size - 1]
  is_separated = before.last() is some(previous) and previous.identifier.format.varies_in_size
  message_for(before, filling)
    + (if is_separated { [fnc1] } else { [] })
    + last.identifier.code.bytes
    + last.data.says(filling)
}

// ## Filling

// Returns what the bars hold on one label.
pub fn fill(elements: [Element], filling: Filling) -> List<u8> {
  claim succeeds == is_valid(elements, filling)
  claim if succeeds {
    result == message_for(elements, filling) and code128.is_message(result)
  }

  var message: List<u8> = [fnc1]
  for at, element in elements {
    data = element.fill(filling) catch rejection { fail under(element.identifier, rejection) }
    if at > 0 and elements[at - 1].identifier.format.varies_in_size { message.push(fnc1) }
    message.extend(element.identifier.code)
    message.extend(data)
  }

  size = message.size - 1
  if size > max_characters {
    fail Rejection(:fit, "it has {size} characters, and GS1-128 holds {max_characters}")
  }

  message
}

fn Element.fill(self, filling: Filling) -> Text {
  claim succeeds == @is_valid(filling)
  claim if succeeds { result == @data.says(filling) and code128.is_message(result) }

  data = @data.fill(filling)
  @identifier.check(data)
  data
}

fn Identifier.check(self, data: [u8]) {
  claim succeeds == @allows(data)

  is_numeric = @format is not :characters
  min_size = if @format.varies_in_size { 1 } else { @max_size }
  if not min_size <= data.size <= @max_size
      or not data.all(byte => if is_numeric { byte.is_digit() } else { is_character(byte) }) {
    fail Rejection(:fit, "the data has to be {@describe_data()}")
  }

  if @format is :key {
    right = check_digits.compute(data[..data.size - 1])
    if data.last() != right {
      fail Rejection(:fit, "the right check digit is {Char(right)}")
    }
  }

  if @format is :date and not is_date(data) { fail Rejection(:fit, "there's no such date") }
}

fn Identifier.describe_data(self) -> Text {
  match @format {
    :key => "{@max_size} digits"
    :date => "a date, as YYMMDD"
    :digits => "1 to {@max_size} digits"
    :characters => "1 to {@max_size} letters, digits or {punctuation}"
  }
}

fn is_character(byte: u8) -> Bool {
  byte.is_letter() or byte.is_digit() or punctuation.bytes.has(byte)
}

// Day 00 stands for the whole month. From 2000 to 2099, every fourth year is a leap year.
fn is_date(digits: [u8]) -> Bool {
  year = two_digits(digits[0], digits[1])
  month = two_digits(digits[2], digits[3])
  days = [31, if year % 4 == 0 { 29 } else { 28 }, 31, 30, 31, 30, 31, 31, 30, 31, 30, 31]
  1 <= month <= 12 and two_digits(digits[4], digits[5]) <= days[month - 1]
}

fn two_digits(tens: u8, ones: u8) -> Int { 10 * (Int(tens) - '0') + Int(ones) - '0' }
