// A counter gives out serial numbers in order. It only goes forward, and never wraps around.
import server/store
import ./content

pub const max_digits = 18

pub type Digits = Int where 1 <= it <= max_digits

pub type Counter { pub readonly digits: Digits, pub readonly next: Int }
  claim @next >= 0

// The first number that has too many digits.
pub spec fn Counter.end(self) -> Int { Int(10).power(@digits) }

pub Counter is store.Row

// Reads a counter's first number, such as "000120". All its numbers have that many digits.
pub fn Counter.starting_at(first: Str) -> Counter? {
  Counter { digits: try Digits.of(first.size), next: try first.parse_digits(10) }
}

// How many numbers it has yet to give out.
pub fn Counter.left(self) -> Int { 10.pow(@digits) - @next }

// Moves past a number that's now on a good label.
pub fn Counter.advance(edit self) {
  require @left() > 0
  claim @next == old @next + 1 and @digits == old @digits

  @next += 1
}

pub fn Counter.format(self, number: Int) -> Text {
  claim result == zero_padded(number, @digits)

  // All of its numbers are equally long.
  claim if 0 <= number < @end() { content.is_digits(result) and result.size == @digits }

  number.zero_pad(@digits)
}

expect Counter.starting_at("0998")?.left() == 9002
expect Counter.starting_at("999999999999999999")?.left() == 1
expect Counter.starting_at(each("", "-1", "+1", "1a", "0000000000000000000")) is none
