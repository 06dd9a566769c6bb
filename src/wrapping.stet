// Breaks text into lines at its spaces and line feeds. A word is never split, since half of a
// serial number or a postcode reads as a whole one.
part proofs/wrapping

import ./pen { Pen }

pub data WordTooLong { size: Int }

pub spec fn visible(text: [u8]) -> [u8] { text.filter(byte => byte != ' ' and byte != '\n') }

// Puts as many words on each line as fit. Spaces are kept between the words of a line, and dropped
// at its ends.
pub fn wrap(text: [u8], columns: Size) -> List<List<u8>> fails WordTooLong {
  // Every visible character is kept, in order, and no line is too long.
  claim if succeeds { result.flat_map(line => visible(line)) == visible(text) }
  claim if succeeds {
    every line in result { line.size <= columns }
  }

  // A line has only the text's own bytes, and no line feed, for which there's no glyph.
  claim if succeeds {
    every line in result {
      every byte in line { byte != '\n' and text.has(byte) }
    }
  }

  // It fails just when the plain model does, and otherwise takes as many lines.
  spec plain = Pen {}.write(text, columns)
  claim fails == plain.is_stuck
  claim if succeeds { result.size == plain.line + 1 }

  var lines = List<List<u8>>(), start = text.skip(0, " ")
  proof skips_indent(text, start, 0, columns)
  loop {
    invariant start <= text.size and lines.flat_map(line => visible(line)) == visible(text[..start])
    invariant text.get(start) != ' '
    invariant plain == Pen { line: lines.size }.write(text[start..], columns)

    end = start + line_size(text[start..], columns)
    lines.push(copy text[start..end])

    next = text.skip(end, " ")
    proof passes_line(text, start, end, lines.size - 1, columns)
    if next == text.size { return lines }
    start = if text[next] == '\n' { text.skip(next + 1, " ") } else { next }
  }
}

// Returns where the last word that fits on the first line ends.
fn line_size(text: [u8], columns: Size) -> Size fails WordTooLong {
  proved require text.first() != ' '
  claim if succeeds {
    result <= columns and result <= text.size and not text[..result].has('\n')
  }

  claim if succeeds {
    every line: Size { ends_line(text, result, line, columns) }
  }

  claim if fails {
    every line: Size { Pen { line }.write(text, columns).is_stuck }
  }

  var size = 0
  loop {
    // The pen agrees that the words so far go on one line.
    invariant every line: Size { stays_on_line(text, size, line, columns) }

    word_start = text.skip(size, " ")
    word_size =
      text[word_start..].find_where(byte => byte is ' ' | '\n') else (text.size - word_start)
    proof takes_next(text, size, word_start, word_start + word_size, columns)
    if word_size > columns { fail WordTooLong { size: word_size } }
    if word_size == 0 or word_start + word_size > columns { return size }
    size = word_start + word_size
  }
}
