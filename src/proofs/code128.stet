// Why `width_for` is the width of a message's narrowest barcode.
part of code128

proof fn counts_modules(symbols: [Symbol]) {
  claim bars_for(symbols).size == 11 * symbols.size + 33

  if symbols.size > 0 { counts_modules(symbols[..symbols.size - 1]) }
}

proof fn none_is_narrower(symbols: [Symbol], message: [u8]) {
  require holds(symbols, message)
  claim width_for(message) <= 11 * symbols.size + 33

  no_start_is_better(symbols[..symbols.size - 1], [])
}

// However a barcode starts, finishing it in the fewest symbols doesn't beat `fewest` of the whole.
proof fn no_start_is_better(start: [Symbol], rest: [u8]) {
  require scan(start).is_valid
  decreases start.size

  spec whole = scan(start).message + rest
  claim start.size + fewest(rest, scan(start).set) >= 1 + min(fewest(whole, :b), fewest(whole, :c))

  if start.size > 1 {
    before = start[..start.size - 1]
    last = start[start.size - 1]
    characters = characters_of(last, scan(before).set)
    no_start_is_better(before, characters + rest)
  }
}

proof fn digits_cost_the_same(message: [u8], other: [u8]) {
  require content.is_alike(message, other)
  claim fewest(message, :b) == fewest(other, :b) and fewest(message, :c) == fewest(other, :c)

  if message.size >= 1 { digits_cost_the_same(message[1..], other[1..]) }
  if message.size >= 2 { digits_cost_the_same(message[2..], other[2..]) }
}
