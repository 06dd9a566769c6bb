import time
import ./words { Name }

// Returns the message, with "|" for each FNC1, or else the rejection.
fn filled(text: Str, value: Str = "") -> Text {
  filling = Filling { values: Map<Name, Text>.of_pairs([("v", value)]), serial: "000000008" }
  message = fill(parse(text), filling) catch rejection {
    return "{rejection.reason.name} {rejection.detail}"
  }

  message.replace([fnc1], "|").utf8_lossy()
}

fn accepts(code: Str, value: Str) -> Bool { filled("({code})\{v}", value) == "|{code}{value}" }

test "a separator follows each element of varying size, unless it's last" {
  expect filled(`(01)09501101530003(10){v}(17)280229`, "AB-123")
    == "|010950110153000310AB-123|17280229"
  expect filled(`(00)00614141{#s}{%}(02)0950110153000{%}(37){#}`)
    == "|000061414100000000810209501101530003371"
  expect filled("(37)12345678(21)a(400)b(420)c(11)270100(10)d")
    == "|3712345678|21a|400b|420c|1127010010d"
}

test "any mix of identifiers is accepted" {
  expect accepts("02", "09501101530003") and accepts("37", "12")
  expect filled("(01)09501101530003(02)09501101530003") == "|01095011015300030209501101530003"
}

test "a mistake in the template's text is one of syntax" {
  expect filled(each("", `{all}`, "A(10)B", " (10)B"))
    == "syntax its text has to begin with an identifier, such as (00)"
  expect filled(each("(10)A)", "(10)A(", "(10", "((10)A")) == "syntax a parenthesis has no partner"
  expect filled(each("(99)1", "()1", "(1)0", `({v})1`, `(1{v})1`))
    == "syntax an identifier is one of 00, 01, 02, 10, 11, 13, 15, 17, 21, 37, 400, 420"
  expect filled("(10)A(10)B") == "syntax (10) is given twice"
}

test "a number that changes can't be in a date, or in a key with a fixed check digit" {
  number = each(`{#}`, `{#s}`)
  for code in ["11", "13", "15", "17"] {
    for end in ["", `{%}`] {
      expect filled("({code})2701{number}{end}")
        == "syntax under ({code}), a date can't have \{#} or a serial number"
    }
  }

  for code in ["00", "01", "02"] {
    for end in ["", "1", `{%}1`, `{%}{v}`] {
      expect filled("({code})006141410{number}{end}")
        == "syntax under ({code}), data with \{#} or a serial number has to end in \{%}"
    }
  }
}

test "a key has all of its digits, and the right check digit" {
  expect filled("(01)09501101530004") == "fit under (01), the right check digit is 3"
  expect filled("(02)09501101530004") == "fit under (02), the right check digit is 3"
  expect filled("(00)006141410000000080") == "fit under (00), the right check digit is 1"
  expect filled(`(01){v}`, each("9501101530003", "009501101530003", "A9501101530003", ""))
    == "fit under (01), the data has to be 14 digits"
  expect filled(`(37){%}`) == `fit under (37), there's no digit before {%}`
}

test "a date is one that the calendar has, or day 00 of a real month" {
  code = each("11", "13", "15", "17")
  for year in [0, 27, 28, 98, 99] {
    for month in 0..=13 {
      for day in 0..=32 {
        moment = "20{year.zero_pad(2)}-{month.zero_pad(2)}-{max(day, 1).zero_pad(2)}T00:00:00Z"
        written = "{year.zero_pad(2)}{month.zero_pad(2)}{day.zero_pad(2)}"
        expect accepts(code, written) == (time.parse(moment) is not none)
      }
    }
  }

  for written in ["27010", "2701011", "27011A"] { expect not accepts(code, written) }
}

test "data of varying size has from one character up to its limit" {
  (code, limit) = each(("37", 8), ("10", 20), ("21", 20), ("420", 20), ("400", 30))
  for size in 0..=31 {
    expect accepts(code, "7".repeat(size)) == (1 <= size <= limit)
  }

  expect accepts(code, "A") == (code != "37")
}

test "a value has only GS1's characters, so it can't add an identifier or a separator" {
  ascii = List.filled_by(128, byte => "{Char(u8(byte))}")
  expect ascii.filter(character => accepts("10", character)).join("")
    == `!"%&'*+,-./0123456789:;<=>?ABCDEFGHIJKLMNOPQRSTUVWXYZ_abcdefghijklmnopqrstuvwxyz`
  expect filled(`(10){v}`, each("A(21)7", "AB 123", "é"))
    == `fit under (10), the data has to be 1 to 20 letters, digits or !"%&'*+,-./:;<=>?_`
}

test "identifiers, data and separators may total 48 characters" {
  text = `(400){v}(10)` + "B".repeat(20)
  expect filled(text, "A".repeat(22)) == "|400{"A".repeat(22)}|10{"B".repeat(20)}"
  expect filled(text, "A".repeat(23)) == "fit it has 49 characters, and GS1-128 holds 48"
}
