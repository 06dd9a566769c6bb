// The GS1 check digit, of the unbroken run of digits that a text ends with.

// The run's digits are weighed 3, 1, 3… from the right, if `weight` starts at 3.
spec fn weighed_run(text: [u8], weight: Int) -> Int {
  last = text.last() else return 0
  if not last.is_digit() { return 0 }
  weight * (Int(last) - '0') + weighed_run(text[..text.size - 1], if weight == 3 { 1 } else { 3 })
}

pub spec fn digit_after(text: [u8]) -> u8 {
  // It brings the sum up to a multiple of ten.
  claim result.is_digit() and (weighed_run(text, 3) + result - '0').floor_mod(10) == 0

  u8('0' + (-weighed_run(text, 3)).floor_mod(10))
}

pub fn compute(text: [u8]) -> Ascii {
  claim result == digit_after(text)

  var sum = 0, weight = 3, end = text.size
  while end > 0 and text[end - 1].is_digit() {
    invariant weight is 1 | 3 and 0 <= sum <= 27 * (text.size - end)
    invariant sum + weighed_run(text[..end], weight) == weighed_run(text, 3)

    end -= 1
    sum += weight * (Int(text[end]) - '0')
    weight = 4 - weight
  }

  u8('0' + (10 - sum % 10) % 10)
}

expect compute("0950110153000") == '3'
expect compute("00614141000000010") == '4'
expect compute("No. 77-12345") == '7'
expect compute("55") == '0'

test "a change to any one digit changes the check digit" (number: u32) {
  text = copy "{number}".bytes
  for at in 0..text.size {
    for digit in "0123456789".bytes {
      var changed = copy text
      changed[at] = digit
      expect (compute(changed) == compute(text)) == (changed == text)
    }
  }
}
