// Shipping barcodes, as they're read back from the printed dots.
import server/scenarios { wait }
import /src/scanner
import ./fixtures { save_bars, set_up_carton }
import ./helpers { good_rows, load_roll, read_text, send, with_server }

with scenarios

// ## Code 128 and GS1-128

// Prints batch 1's first label, which is one of `save_bars`, and returns its symbols.
fn first_symbols(width: Int) -> List<Int> {
  load_roll(width, 20, 1)
  wait(1s)
  reply = send("LABEL 1 1")
  rows = reply.lines()
  expect rows[1..] == List.filled(20, rows[1])
  scanner.symbols(rows[1])
}

test "Code 128 holds a value of printable ASCII, and may fill its area exactly" {
  with_server(speed: 200, () => {
    expect save_bars(109, "Box-7 code=128")
      == "ERR fit field 1: its bars need 110 dots, and there's room for 109"
    expect save_bars(209, `{t} code=128`) == "OK"
    expect send("PRINT t 1 t=") == "ERR fit field 1: its bars have nothing to encode"
    expect send("PRINT t 1 t=Müller") == "ERR fit field 1: Code 128 has no U+00FC"
    expect send(`PRINT t 1 t=$'\x1d1'`) == "ERR fit field 1: Code 128 has no U+001D"
    expect send(`PRINT t 1 t=$'\x7f'`) == "ERR fit field 1: Code 128 has no U+007F"
    expect send("PRINT t 1 t=1Z999AA10123456784") == "OK 1"
    expect first_symbols(209) == [104, 17, 58, 25, 25, 25, 33, 33, 17, 99, 1, 23, 45, 67, 84, 2]
  })
}

test "a batch is refused if a label before its last is too wide" {
  with_server(speed: 200, () => {
    too_wide = "its bars need 88 dots, and there's room for 77"
    expect save_bars(77, `{#} code=128`) == "OK"
    expect send("PRINT t 100") == "ERR fit field 1: {too_wide}"
    expect send("PRINT t 1000") == "ERR fit field 1: at position 100, {too_wide}"
    expect send("PRINT t 99") == "OK 1"

    expect save_bars(88, `{#} code=128`) == "OK"
    expect send("PRINT t 10000")
      == "ERR fit field 1: its bars need 99 dots, and there's room for 88"
    expect send("PRINT t 9999") == "OK 2"
  })
}

test "GS1 data is checked when it's stored if it's fixed, and otherwise at PRINT" {
  with_server(speed: 200, () => {
    expect save_bars(700, "(01)09501101530004 code=gs1")
      == "ERR fit field 1: under (01), the right check digit is 3"
    expect save_bars(700, `"(01){gtin}(10){lot}(17){use}" code=gs1`) == "OK"
    for (values, identifier) in [
      ("gtin=09501101530004 lot=AB-123 use=280229", "01"),
      ("gtin=9501101530003 lot=AB-123 use=280229", "01"),
      ("gtin=09501101530003 lot=AB-123 use=270229", "17"),
      ("gtin=09501101530003 lot=AB-123 use=271301", "17"),
      ("gtin=09501101530003 lot= use=280229", "10"),
      (`gtin=09501101530003 lot="AB 123" use=280229`, "10"),
      (`gtin=09501101530003 lot="A(21)7" use=280229`, "10"),
    ] {
      expect send("PRINT t 1 {values}").starts_with("ERR fit field 1: under ({identifier}), ")
    }

    expect send("PRINT t 1 gtin=09501101530003 lot=AB-123 use=280229") == "OK 1"
    expect send("PRINT t 1 gtin=09501101530003 lot=AB-123 use=270200") == "OK 2"
    expect first_symbols(700) == [
      105, 102, 1, 9, 50, 11, 1, 53, 0, 3, 10, 100, 33, 34, 13, 17, 99, 23, 102, 17, 28, 2, 29, 92,
    ]
  })
}

test "a batch with bad data on any label queues nothing, and uses no serial number" {
  with_server(speed: 200, () => {
    expect send("COUNTER s 01") == "OK"
    expect save_bars(700, `(01)095011015{#s}{#}{%} code=gs1`) == "OK"
    expect send("PRINT t 10")
      == "ERR fit field 1: at position 1, under (01), the data has to be 14 digits"
    expect send("TEMPLATE n 99 9\nTEXT 0 0 99 9 'No. 77-\{n}\{%}'\nEND") == "OK"
    expect send("PRINT n 1 n=12A") == `ERR fit field 1: there's no digit before {%}`
    expect send("BATCHES\nCOUNTERS") == "OK 0\nOK 1\ns next=01 left=99"
  })
}

test "a check digit is a placeholder, so its field is checked at PRINT" {
  with_server(speed: 200, () => {
    expect save_bars(700, `A{%} code=128`) == "OK"
    expect send("PRINT t 1") == `ERR fit field 1: there's no digit before {%}`
  })
}

// ## Cartons and check digits

// Expects a good carton whose text and bars both have this SSCC, and returns its symbols.
fn expect_carton(request: Str, sscc: Str) -> List<Int> {
  reply = send(request)
  expect reply.starts_with("OK 400 size=812x400 good")
  rows = reply.lines()[1..].map(line => copy line)
  expect read_text(rows[280..], scale: 4) == "      (00){sscc}"  // It's centered.

  modules = rows[20].bytes[54..758].chunks(4).map(dots => dots[0])
  expect scanner.read_row(modules) == "<FNC1>00{sscc}"
  scanner.symbols(modules)
}

test "each carton has its own SSCC and check digit, across a jam" {
  with_server(speed: 200, () => {
    set_up_carton()
    expect send("PRINT carton 3") == "OK 1"
    wait(2900ms)
    expect send("JAM\nOPEN\nCLOSE") == "OK\nOK\nOK"
    wait(10s)
    expect send("LABELS 1") == """
      OK 4
      1 good position=1 serial=000000008
      2 spoiled position=2 serial=000000009 rows=200
      3 good position=2 serial=000000009
      4 good position=3 serial=000000010
      """
    expect expect_carton("LABEL 1 1", "006141410000000081")
      == [105, 102, 0, 0, 61, 41, 41, 0, 0, 0, 0, 81, 42]
    _ = expect_carton("LABEL 1 3", "006141410000000098")
    _ = expect_carton("LABEL 1 4", "006141410000000104")
  })
}

test "a carton that takes a canceled batch's serial number gets that number's check digit" {
  with_server(speed: 200, () => {
    set_up_carton()
    expect send("PRINT carton 3\nPRINT carton 1") == "OK 1\nOK 2"
    wait(3s)
    expect send("CANCEL 1") == "OK"
    wait(10s)
    _ = expect_carton("LABEL 2 1", "006141410000000098")
  })
}

const spaced = `the digits before {%} follow another digit with only spaces between`

fn save_sscc(text: Str) {
  bars = `BARS 54 20 704 250 "(00)00614141{#s}{%}" code=gs1 scale=4`
  expect send("TEMPLATE t 812 400\n{bars}\nTEXT 0 280 812 40 '{text}' scale=4\nEND") == "OK"
}

test "an SSCC that's written in groups is refused, and uses no serial number" {
  with_server(() => {
    expect send("COUNTER s 000000008") == "OK"
    load_roll(812, 400, 9)
    save_sscc(`(00) 0 0614141 {#s}{%}`)
    expect send("PRINT t 1").starts_with("ERR fit field 2: {spaced}")
    expect send("COUNTERS") == "OK 1\ns next=000000008 left=999999992"

    save_sscc(`(00) 00614141{#s}{%}`)
    expect send("PRINT t 1") == "OK 1"
    wait(1s)
    expect read_text(good_rows(1, 1)[280..], scale: 4) == "(00) 006141410000000081"
  })
}

test "spaces in a value can't part a check digit's number, but any other character ends it" {
  with_server(() => {
    expect send("TEMPLATE t 100 19\nTEXT 0 0 100 19 \{n}\{%}\nEND") == "OK"
    load_roll(100, 19, 9)
    for value in ["77 12345", "77   12345"] {
      expect send("PRINT t 1 n='{value}'").starts_with("ERR fit field 1: {spaced}")
    }

    for at, (value, top) in [("77-12345", 0), ("'Lot A 12345'", 0), (`$'77\n12345'`, 10)] {
      expect send("PRINT t 1 n={value}") == "OK {at + 1}"
      expect read_text(good_rows(at + 1, 1)[top..]).ends_with("123457")
    }
  })
}
