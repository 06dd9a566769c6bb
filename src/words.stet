// Reads the words of a request, and checks each as it comes in.
import shlex
import ./geometry { Extent, Length }
import ./rejection { Rejection }

const max_name_size = 64
const quotes = ascii_set(`$'"`)

// The name of a template, a counter or a value.
pub type Name = Text where is_name(it)

fn is_name(text: Str) -> Bool {
  1 <= text.size <= max_name_size
    and text.bytes.all(byte => byte is 'a'..='z' | 'A'..='Z' | '0'..='9' | '_' | '-')
}

// Words are quoted as they are in a shell.
pub fn split(line: [u8]) -> List<Text> {
  text = line.utf8() else fail Rejection(:syntax, "the line isn't UTF-8")
  shlex.split(text) else fail Rejection(:syntax, "a quote or an escape isn't finished")
}

// A request's first line. If it can't be split, `flaw` says why, and its words are only a guess.
pub type Line { words: List<Text>, flaw: Rejection? = none }

pub fn Line.new(bytes: [u8]) -> Line {
  words = split(bytes) catch flaw {
    return Line { words: bytes.words().map(word => word.trim_chars(quotes).utf8_lossy()), flaw }
  }

  Line { words }
}

// Returns none if the line's first word isn't just this one. A form feed, for one, ends a verb but
// not a word.
pub fn Line.words_after(self, verb: Str) -> [Text]? {
  if @flaw is some(flaw) { fail flaw }
  if @words.first() is some(first) and first == verb { @words[1..] } else { none }
}

pub fn Line.likely_word(self, at: Size) -> Text? { @words.get(at) }

pub fn parse_name(word: Str) -> Name {
  Name.of(word)
    else fail Rejection(:syntax, "a name is 1 to {max_name_size} letters, digits, _ or -")
}

pub fn parse_number(word: Str) -> Int {
  word.parse_digits(10) else fail Rejection(:syntax, "a number is malformed or too large")
}

pub fn parse_length(word: Str) -> Length {
  Length.of(parse_number(word))
    else fail Rejection(:syntax, "a size is 1 to {geometry.max_dots} dots")
}

pub fn parse_extent(width: Str, height: Str) -> Extent {
  Extent { width: parse_length(width), height: parse_length(height) }
}

pub type Settings = Map<Name, Text>

// Reads words of the form name=value.
pub fn parse_settings(words: [Text]) -> Settings {
  var settings = Settings()
  for word in words {
    (key, value) = word.cut('=')
    text = value else fail Rejection(:syntax, "expected name=value, with quotes if it has spaces")
    name = parse_name(key)
    if settings.has(name) { fail Rejection(:syntax, "{name} is given twice") }
    settings[name] = text
  }

  settings
}
