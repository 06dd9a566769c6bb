// Why `wrap`, which takes a word at a time, ends on the same line as the pen.
part of wrapping

// The pen writes this much of the text without leaving its line.
spec fn stays_on_line(text: [u8], size: Int, line: Int, columns: Int) -> Bool {
  require 0 <= size <= text.size

  end = Pen { line }.write(text[..size], columns)
  end.line == line and end.column() == size and not end.is_stuck
}

// There are only spaces from `size` to `start`, and some unless that's the start of the line.
spec fn is_gap(text: [u8], size: Int, start: Int) -> Bool {
  0 <= size <= start <= text.size
    and (size == 0) == (start == size)
    and every i in size..start { text[i] == ' ' }
}

spec fn is_word(text: [u8], start: Int, end: Int) -> Bool {
  0 <= start < end <= text.size and every i in start..end { not pen.is_blank(text[i]) }
}

// What comes after the line's spaces is the text's end, a line feed, or a word that doesn't fit.
spec fn ends_line(text: [u8], size: Int, line: Int, columns: Int) -> Bool {
  opaque

  require 0 <= size <= text.size

  whole = Pen { line }.write(text, columns)
  if text.skip(size, " ") == text.size { return whole.line == line and not whole.is_stuck }
  whole == Pen { line: line + 1 }.write(text[next_start(text, size)..], columns)
}

// Where the line starts that follows one that ends here.
spec fn next_start(text: [u8], end: Int) -> Int {
  require 0 <= end <= text.size

  next = text.skip(end, " ")
  if text.get(next) == '\n' { text.skip(next + 1, " ") } else { next }
}

proof fn splits_at(text: [u8], at: Int, line: Int, columns: Int) {
  require 0 <= at <= text.size
  claim Pen { line }.write(text, columns)
    == Pen { line }.write(text[..at], columns).write(text[at..], columns)
}

proof fn takes_word(text: [u8], size: Int, start: Int, end: Int, line: Int, columns: Int) {
  require is_gap(text, size, start),
    is_word(text, start, end),
    stays_on_line(text, size, line, columns)

  spec whole = Pen { line }.write(text, columns)
  claim if end - start > columns { whole.is_stuck }
  claim if end <= columns { stays_on_line(text, end, line, columns) }
  claim if end - start <= columns < end {
    whole == Pen { line: line + 1 }.write(text[start..], columns)
  }

  splits_at(text[..end], start, line, columns)
  splits_at(text[..start], size, line, columns)
  if start > size {
    pen.writes_spaces(Pen { line }.write(text[..size], columns), text[size..start], columns)
  }

  pen.writes_word(Pen { line }.write(text[..start], columns), text[start..end], columns)
}

proof fn takes_line_end(text: [u8], size: Int, line: Int, columns: Int) {
  require 0 <= size <= text.size, stays_on_line(text, size, line, columns)

  spec next = text.skip(size, " ")

  require next == text.size or text[next] == '\n'

  claim ends_line(text, size, line, columns)

  if next < text.size {
    start = text.skip(next + 1, " ")
    if start > next + 1 {
      pen.writes_spaces(Pen { line: line + 1 }, text[next + 1..start], columns)
    }
  }
}

// One pass of `line_size`, which finds the next word from `start` to `end`.
proof fn takes_next(text: [u8], size: Int, start: Int, end: Int, columns: Size) {
  require 0 <= size <= text.size, start == text.skip(size, " "), start <= end <= text.size
  require text.first() != ' ', size == 0 or size == text.size or pen.is_blank(text[size])
  require every i in start..end { not pen.is_blank(text[i]) }
  require end == text.size or pen.is_blank(text[end])
  require every line: Size { stays_on_line(text, size, line, columns) }
  claim every line: Size {
    if end - start > columns {
      Pen { line }.write(text, columns).is_stuck
    } else if end == start or end > columns {
      ends_line(text, size, line, columns)
    } else {
      stays_on_line(text, end, line, columns)
    }
  } by {
    if end == start {
      takes_line_end(text, size, line, columns)
    } else {
      takes_word(text, size, start, end, line, columns)
    }
  }
}

proof fn skips_indent(text: [u8], start: Int, line: Int, columns: Int) {
  require start == text.skip(0, " ")
  claim Pen { line }.write(text, columns) == Pen { line }.write(text[start..], columns)
}

// One pass of `wrap`, in terms of the whole text.
proof fn passes_line(text: [u8], start: Int, end: Int, line: Int, columns: Int) {
  require 0 <= start <= end <= text.size, ends_line(text[start..], end - start, line, columns)

  spec rest = Pen { line }.write(text[start..], columns)
  spec next = next_start(text, end)
  claim if text.skip(end, " ") == text.size {
    rest.line == line and not rest.is_stuck
  } else {
    rest == Pen { line: line + 1 }.write(text[next..], columns)
  }

  claim visible(text[..next]) == visible(text[..start]) + visible(text[start..end])

  prove visible(text[end..next]) == []
}
