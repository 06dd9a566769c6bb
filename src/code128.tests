import ./scanner

fn drawn(message: [u8]) -> List<u8> {
  encode(message).map(is_black => if is_black { u8('#') } else { u8('.') })
}

expect choose_symbols("Box-7") == [104, 34, 79, 88, 13, 23, 6]

expect choose_symbols("1Z999AA10123456784")
  == [104, 17, 58, 25, 25, 25, 33, 33, 17, 99, 1, 23, 45, 67, 84, 2]

expect encode("Box-7").chunks_by(is_black => is_black).map(run => "{run.size}").join("")
  == "10 211214 131123 134111 421211 122132 312131 122213 2331112 10".replace(" ", "")

test "a scanner reads back every character, every pair of digits and every check symbol" {
  for character in 32..127 {
    text = [u8(character)]
    expect scanner.read_row(drawn(text)) == text[..]
  }

  var checks = Set<Int>()
  for number in 0..300 {
    text = number.zero_pad(4)
    expect scanner.read_row(drawn(text)) == text
    checks.add(choose_symbols(text)[3])
  }

  expect checks.size == 103
}

// Tries every way to split the message into symbols. Each letter, digit or FNC1 is one in set B.
fn fewest_by_search(message: [u8], is_in_c: Bool) -> Int {
  if message.is_empty() { return 0 }
  var ways: List<Int> = [(if is_in_c { 2 } else { 1 }) + fewest_by_search(message[1..], false)]
  for size in 1..=min(2, message.size) {
    if message[..size] == [fnc1] or (size == 2 and message[..2].all(byte => byte.is_digit())) {
      ways.push((if is_in_c { 1 } else { 2 }) + fewest_by_search(message[size..], true))
    }
  }

  ways.sorted()[0]
}

test "every short mix of letters, digits and FNC1s reads back, from the fewest symbols" {
  size = each(1..=7)
  for mix in 0..3.pow(size) {
    message = List.filled_by(size, at => [u8('x'), u8('1' + at), fnc1][mix / 3.pow(at) % 3])
    expect scanner.read_row(drawn(message)) == message.replace([fnc1], "<FNC1>")
    count = 2 + min(fewest_by_search(message, false), fewest_by_search(message, true))
    expect encode(message).size == 11 * count + 33
  }
}
