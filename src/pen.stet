// A plain model of wrapping, for proofs. A pen writes a byte at a time, and only keeps its place.

pub spec data Pen {
  line: Int = 0,
  indent: Int = 0,         // the column where the current word starts
  word: Int = 0,           // how much of that word has been written
  is_stuck: Bool = false,  // whether a word was longer than a line
}

pub spec fn is_blank(byte: u8) -> Bool { byte == ' ' or byte == '\n' }

pub spec fn Pen.column(self) -> Int { @indent + @word }

spec fn Pen.put(self, byte: u8, columns: Int) -> Pen {
  if byte == '\n' { return Pen { line: @line + 1, is_stuck: @is_stuck } }
  if byte == ' ' {
    return Pen { ..self, indent: if @column() > 0 { @column() + 1 } else { 0 }, word: 0 }
  }

  longer = Pen { ..self, word: @word + 1, is_stuck: @is_stuck or @word + 1 > columns }
  if @indent > 0 and longer.column() > columns {
    Pen { ..longer, line: @line + 1, indent: 0 }
  } else {
    longer
  }
}

pub spec fn Pen.write(self, text: [u8], columns: Int) -> Pen {
  claim if @is_stuck { result.is_stuck }

  last = text.last() else return self
  @write(text[..text.size - 1], columns).put(last, columns)
}

// ## Writing in parts

pub proof fn writes_in_parts(pen: Pen, first: [u8], second: [u8], columns: Int) {
  claim pen.write(first + second, columns) == pen.write(first, columns).write(second, columns)
}

pub proof fn writes_spaces(pen: Pen, spaces: [u8], columns: Int) {
  require spaces.size > 0, every byte in spaces { byte == ' ' }
  claim pen.write(spaces, columns)
    == Pen { ..pen, indent: if pen.column() > 0 { pen.column() + spaces.size } else { 0 }, word: 0 }
}

pub proof fn writes_word(pen: Pen, word: [u8], columns: Int) {
  require pen.word == 0, word.size > 0, every byte in word { not is_blank(byte) }

  spec wraps = pen.indent > 0 and pen.indent + word.size > columns
  claim pen.write(word, columns) == Pen {
    line: if wraps { pen.line + 1 } else { pen.line },
    indent: if wraps { 0 } else { pen.indent },
    word: word.size,
    is_stuck: pen.is_stuck or word.size > columns,
  }
}

// ## Shorter words never take more lines

// Whatever the other pen can go on to write, this one can too, in no more lines.
pub spec fn Pen.is_behind(self, other: Pen) -> Bool {
  0 <= @word <= other.word
    and @indent >= 0
    and other.indent >= 0
    and (@line < other.line or (@line == other.line and @indent <= other.indent))
    and (other.is_stuck or not @is_stuck)
}

pub proof fn stays_behind(pen: Pen, other: Pen, text: [u8], columns: Int) {
  require pen.is_behind(other)
  claim pen.write(text, columns).is_behind(other.write(text, columns))

  if text.size > 0 { stays_behind(pen, other, text[..text.size - 1], columns) }
}

pub proof fn shorter_word_stays_behind(
  pen: Pen,
  other: Pen,
  word: [u8],
  longer: [u8],
  columns: Int,
) {
  require pen.is_behind(other), word.size <= longer.size
  require every byte in word { not is_blank(byte) }
  require every byte in longer { not is_blank(byte) }
  decreases longer.size
  claim pen.write(word, columns).is_behind(other.write(longer, columns))

  if longer.size > 0 {
    size = longer.size - 1
    shorter_word_stays_behind(pen, other, word[..min(word.size, size)], longer[..size], columns)
  }
}
