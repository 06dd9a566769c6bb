// Code 128, in sets B and C. A message is printable ASCII and FNC1s.
part specs/code128, proofs/code128

// How a message holds FNC1. It's ASCII's group separator, which is what scanners send for one.
pub const fnc1: u8 = 0x1d

// A scanner needs this much blank on each side, so it counts as part of the barcode.
const quiet_zone = [false; 10]

pub type Symbol = Int where 0 <= it <= 105

const fnc1_symbol: Symbol = 102

// A symbol is a character in set B, and a pair of digits in set C.
table CodeSet | start: Symbol | switch_to: Symbol {
  b           | 104           | 100
  c           | 105           | 99
}

// The widths of each symbol's bars and spaces, in modules.
const widths: Str = """
  212222 222122 222221 121223 121322 131222 122213 122312 132212 221213
  221312 231212 112232 122132 122231 113222 123122 123221 223211 221132
  221231 213212 223112 312131 311222 321122 321221 312212 322112 322211
  212123 212321 232121 111323 131123 131321 112313 132113 132311 211313
  231113 231311 112133 112331 132131 113123 113321 133121 313121 211331
  231131 213113 213311 213131 311123 311321 331121 312113 312311 332111
  314111 221411 431111 111224 111422 121124 121421 141122 141221 112214
  112412 122114 122411 142112 142211 241211 221114 413111 241112 134111
  111242 121142 121241 114212 124112 124211 411212 421112 421211 212141
  214121 412121 111143 111341 131141 114113 114311 411113 411311 113141
  114131 311141 411131 211412 211214 211232
  """

// Whether each of a symbol's modules is black.
type Pattern = List<Bool> where it.size == 11

const patterns: List<Pattern> = widths.words().map(word => Pattern(expand(word)))
const stop: List<Bool> = expand("2331112")

fn expand(word: Str) -> List<Bool> {
  var modules = List<Bool>()
  for element, width in word.bytes { modules.grow_by(Int(width) - '0', element % 2 == 0) }
  modules
}

pub fn can_encode(character: u8) -> Bool { character is ' '..='~' }

// Returns whether each module is black, from one end of the barcode to the other.
pub fn encode(message: [u8]) -> List<Bool> {
  proved require is_message(message)
  claim scans_as(result, message)
  claim result.size == width_for(message)

  // No barcode that holds the message has fewer symbols.
  claim every other: List<Symbol> {
    if holds(other, message) { result.size <= 11 * other.size + 33 }
  } by {
    none_is_narrower(other, message)
  }

  symbols = choose_symbols(message)
  proof counts_modules(symbols)
  quiet_zone[..] + symbols.flat_map(symbol => patterns[symbol]) + stop + quiet_zone[..]
}

// Returns the symbols from the start to the check.
fn choose_symbols(message: [u8]) -> List<Symbol> {
  proved require is_message(message)
  claim holds(result, message)
  claim 11 * result.size + 33 == width_for(message)

  costs = costs_of_endings(message)
  var set = costs[0].cheaper_set() else CodeSet.b
  var symbols: List<Symbol> = [set.start], at = 0
  while at < message.size {
    invariant scan(symbols) == Reading { is_valid: true, set, message: message[..at] }
    invariant symbols.size + fewest(message[at..], set)
      == 1 + min(fewest(message, :b), fewest(message, :c))
    invariant if at == 0 { symbols.size == 1 } else if message[0] == fnc1 { symbols.get(1) == 102 }

    if costs[at].cheaper_set() is some(cheaper) and cheaper != set {
      set = cheaper
      symbols.push(set.switch_to)
    } else {
      (symbol, size) = first_symbol(message[at..], set)
      symbols.push(symbol)
      at += size
    }
  }

  symbols + [check_symbol(symbols)]
}

// Returns the symbol, and how many bytes it holds.
fn first_symbol(message: [u8], set: CodeSet) -> (Symbol, Int) {
  proved require message.size > 0 and is_message(message)
  proved require set is :b or size_in_c(message) > 0
  claim result.1 == if set is :b { 1 } else { size_in_c(message) }
  claim characters_of(result.0, set) == message[..result.1]
  claim if message[0] == fnc1 { result.0 == 102 }

  if message[0] == fnc1 { return (fnc1_symbol, 1) }
  match set {
    :b => (Int(message[0]) - ' ', 1)
    :c => (10 * (Int(message[0]) - '0') + Int(message[1]) - '0', 2)
  }
}

fn check_symbol(symbols: [Symbol]) -> Symbol {
  claim result == weighed(symbols) % 103

  var check: Symbol = 0
  for at, symbol in symbols { check = (check + max(at, 1) * symbol) % 103 }

  check
}

// The fewest symbols that hold the rest of a message, for a barcode that has got there in each set.
data Cost { in_b: Int, in_c: Int }

spec fn Cost.is_of(self, rest: [u8]) -> Bool {
  @in_b == fewest(rest, :b) and @in_c == fewest(rest, :c)
}

fn Cost.cheaper_set(self) -> CodeSet? {
  if @in_b < @in_c { :b } else if @in_c < @in_b { :c } else { none }
}

// Returns the cost from each byte on, and from the end.
fn costs_of_endings(message: [u8]) -> List<Cost> {
  claim result.size == message.size + 1
  claim every at, cost in result { cost.is_of(message[at..]) }

  var costs = List.filled(message.size + 1, Cost { in_b: 0, in_c: 0 })
  for at in reverse 0..message.size {
    // Each cost comes from later ones, which are already right.
    invariant every done in at..=message.size { costs[done].is_of(message[done..]) }

    by_b = 1 + costs[at + 1].in_b
    by_c = if message[at] == fnc1 {
      1 + costs[at + 1].in_c
    } else if at + 1 < message.size and message[at].is_digit() and message[at + 1].is_digit() {
      1 + costs[at + 2].in_c
    } else {
      1 + by_b
    }

    costs[at] = Cost { in_b: min(by_b, 1 + by_c), in_c: min(by_c, 1 + by_b) }
  }

  costs
}
