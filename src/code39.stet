// Code 39, without a check character. Widths are in modules, and a narrow bar is one module.

// A scanner needs this much blank on each side, so it counts as part of the barcode.
const quiet_zone = [false; 10]

const alphabet = "1234567890ABCDEFGHIJKLMNOPQRSTUVWXYZ-. $/+%"

// A pattern has a bit for each of five bars and the four spaces between them, which is 1 if that
// element is wide. These are in the alphabet's order.
const patterns: List<Int> = [
  0b100100001, 0b001100001, 0b101100000, 0b000110001, 0b100110000,
  0b001110000, 0b000100101, 0b100100100, 0b001100100, 0b000110100,
  0b100001001, 0b001001001, 0b101001000, 0b000011001, 0b100011000,
  0b001011000, 0b000001101, 0b100001100, 0b001001100, 0b000011100,
  0b100000011, 0b001000011, 0b101000010, 0b000010011, 0b100010010,
  0b001010010, 0b000000111, 0b100000110, 0b001000110, 0b000010110,
  0b110000001, 0b011000001, 0b111000000, 0b010010001, 0b110010000,
  0b011010000, 0b010000101, 0b110000100, 0b011000100,
  0b010101000, 0b010100010, 0b010001010, 0b000101010,
]

// Whether each of a character's modules is black. Three of its elements are wide, at three modules.
type Symbol = List<Bool> where it.size == 15

const symbols: List<Symbol> = patterns.map(expand)
const start_and_stop: Symbol = expand(0b010010100)

fn expand(pattern: Int) -> Symbol {
  var modules = List<Bool>()
  for element in 0..9 {
    is_wide = ((pattern >> (8 - element)) & 1) == 1
    modules.grow_by(if is_wide { 3 } else { 1 }, element % 2 == 0)
  }

  modules
}

pub fn can_encode(character: u8) -> Bool { alphabet.bytes.has(character) }

// Every character's symbol in order, between the start and the stop, with a gap between each two.
pub spec fn bars_for(text: [u8]) -> [Bool] {
  characters = text.flat_map(character => symbol_for(character) + [false])
  quiet_zone[..] + start_and_stop + [false] + characters + start_and_stop + quiet_zone[..]
}

spec fn symbol_for(character: u8) -> [Bool] {
  index = alphabet.bytes.find(character) else return []
  symbols[index]
}

// Returns whether each module is black, from one end of the barcode to the other.
pub fn encode(text: [u8]) -> List<Bool> {
  proved require every character in text { can_encode(character) }
  claim result == bars_for(text)
  claim result.size == 16 * text.size + 51

  var modules = quiet_zone[..] + start_and_stop + [false]
  for at, character in text {
    invariant modules.size == 16 * at + 26
    invariant modules
      == quiet_zone[..]
        + start_and_stop
        + [false]
        + text[..at].flat_map(done => symbol_for(done) + [false])

    modules.extend(symbols[alphabet.bytes.find(character) else panic("it can be encoded")])
    modules.push(false)
  }

  modules + start_and_stop + quiet_zone[..]
}
