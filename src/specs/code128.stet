// Says what a Code 128 barcode scans as, and how wide it is. `encode` is proved to agree.
part of code128

import /src/content

// The modules are some symbols' patterns, and those symbols hold just the message.
pub spec fn scans_as(modules: [Bool], message: [u8]) -> Bool {
  opaque
  any symbols: List<Symbol> { modules == bars_for(symbols) and holds(symbols, message) }
}

spec fn bars_for(symbols: [Symbol]) -> [Bool] {
  quiet_zone[..] + symbols.flat_map(symbol => patterns[symbol]) + stop + quiet_zone[..]
}

// The symbols go from the start to the check. An FNC1 marks a barcode as GS1-128 only if it comes
// straight after the start.
spec fn holds(symbols: [Symbol], message: [u8]) -> Bool {
  check = symbols.last() else return false
  body = symbols[..symbols.size - 1]
  scan(body).is_valid
    and scan(body).message == message
    and check == weighed(body) % 103
    and if message.first() == fnc1 { body.get(1) == 102 }
}

spec fn weighed(symbols: [Symbol]) -> Int {
  claim result >= 0

  last = symbols.last() else return 0
  weighed(symbols[..symbols.size - 1]) + max(symbols.size - 1, 1) * last
}

// What a scanner has read so far.
spec data Reading { is_valid: Bool, set: CodeSet = :b, message: List<u8> = [] }

spec fn scan(symbols: [Symbol]) -> Reading {
  last = symbols.last() else return Reading { is_valid: false }
  if symbols.size > 1 { return scan(symbols[..symbols.size - 1]).then(last) }
  Reading { is_valid: last is 104 | 105, set: if last == 104 { :b } else { :c } }
}

spec fn Reading.then(self, symbol: Symbol) -> Reading {
  if @set is :b and symbol == 99 { return Reading { ..self, set: :c } }
  if @set is :c and symbol == 100 { return Reading { ..self, set: :b } }

  characters = characters_of(symbol, @set)
  Reading { is_valid: @is_valid and characters.size > 0, set: @set, message: @message + characters }
}

spec fn characters_of(symbol: Symbol, set: CodeSet) -> [u8] {
  if symbol == 102 { return [fnc1] }
  match set {
    :b if symbol < 95 => [u8(symbol + 32)]
    :c if symbol < 100 => [u8(48 + symbol / 10), u8(48 + symbol % 10)]
    else => []
  }
}

// How many modules the narrowest barcode for a message has, with its start, check and blank ends.
pub spec fn width_for(message: [u8]) -> Int {
  opaque
  11 * (2 + min(fewest(message, :b), fewest(message, :c))) + 33
}

// The fewest symbols that hold a message, for a barcode that's in this set so far.
spec fn fewest(message: [u8], set: CodeSet) -> Int {
  claim 0 <= result <= message.size + if set is :b { 0 } else { 1 }

  if message.is_empty() { return 0 }
  by_b = 1 + fewest(message[1..], :b)
  size = size_in_c(message)
  by_c = 1 + if size > 0 { fewest(message[size..], :c) } else { by_b }
  if set is :b { min(by_b, 1 + by_c) } else { min(by_c, 1 + by_b) }
}

// How many of a message's first bytes one symbol of set C can hold.
spec fn size_in_c(message: [u8]) -> Int {
  if message.first() == fnc1 { return 1 }
  if message.size >= 2 and message[0].is_digit() and message[1].is_digit() { 2 } else { 0 }
}

pub spec fn is_message(message: [u8]) -> Bool {
  every byte in message { byte == fnc1 or can_encode(byte) }
}

pub proof fn digits_are_equally_wide(message: [u8], other: [u8]) {
  require content.is_alike(message, other)
  claim width_for(message) == width_for(other)

  digits_cost_the_same(message, other)
}
