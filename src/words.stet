// Reads the words of a request, and checks each as it comes in.
import shlex
import ./rejection { Rejection }

const max_name_size = 64

// The name of a template, a counter or a value.
pub type Name = Text where is_name(it)

fn is_name(text: Str) -> Bool {
  1 <= text.size <= max_name_size
    and text.bytes.all(byte => byte is 'a'..='z' | 'A'..='Z' | '0'..='9' | '_' | '-')
}

// Words are quoted as they are in a shell.
pub fn split(line: [u8]) -> List<Text> {
  text = line.utf8() else fail Rejection(:syntax, "the line isn't UTF-8")
  shlex.split(text) else fail Rejection(:syntax, "a quote or an escape isn't finished")
}

pub fn parse_name(word: Str) -> Name {
  Name.of(word)
    else fail Rejection(:syntax, "a name is 1 to {max_name_size} letters, digits, _ or -")
}
