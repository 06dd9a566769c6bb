// The templates that scenes on more than one subject print.
import ./helpers { load_roll, send }

// Adds the counter n and the template tag, which needs stock of 80x200. At a speed of 200, one
// takes a second, in steps of 20 rows.
pub fn add_tag(first_serial: Str) {
  expect send("COUNTER n {first_serial}") == "OK"
  expect send("TEMPLATE tag 80 200\nTEXT 0 0 80 9 \{#n}\nTEXT 0 100 29 9 \{to}\{#}\nEND") == "OK"
}

// The request that stores a 100x9 template with just this text, which `text_of` can read back.
pub fn text_template(name: Str, text: Str) -> Text {
  "TEMPLATE {name} 100 9\nTEXT 0 0 100 9 {text}\nEND\n"
}

// Stores the template t, whose one field is a barcode that's as large as the label.
pub fn save_bars(width: Int, settings: Str) -> Text {
  send("TEMPLATE t {width} 20\nBARS 0 0 {width} 20 {settings}\nEND")
}

// Adds the counter s and the template carton, and loads its stock. At a speed of 200, one takes two
// seconds.
pub fn set_up_carton() {
  expect send("""
    COUNTER s 000000008
    TEMPLATE carton 812 400
    BARS 54 20 704 250 "(00)00614141\{#s}\{%}" code=gs1 scale=4
    TEXT 54 280 704 40 "(00)00614141\{#s}\{%}" scale=4 align=center
    END
    """)
    == "OK\nOK"
  load_roll(812, 400, 9)
}
