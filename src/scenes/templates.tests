// Storing, replacing and deleting templates.
import server/scenarios { write_bytes }
import ./helpers { restart_after_power_loss, send, send_on, with_server }

with scenarios

test "templates are stored, replaced and deleted" {
  with_server(() => {
    expect send("TEMPLATE b 40 20\nEND") == "OK"
    expect send("TEMPLATE a 40 20\nBOX 0 0 40 20\nEND") == "OK"
    expect send("TEMPLATE a 50 20\r\n  BOX 0 0 50 20\r\n\r\n  TEXT 2 2 46 9 \{to}\r\nEND\r") == "OK"
    expect send("TEMPLATES") == "OK 2\na size=50x20 fields=2\nb size=40x20 fields=0"
    expect send("DELETE b") == "OK"
    expect send("DELETE b") == "ERR missing there's no template b"

    restart_after_power_loss()
    expect send("TEMPLATES") == "OK 1\na size=50x20 fields=2"
  })
}

test "a bad template gets one reply, and leaves the old one in place" {
  with_server(() => {
    expect send("TEMPLATE a 40 20\nEND") == "OK"
    expect send("TEMPLATE a 0 20\nDELETE a\nEND") == "ERR syntax a size is 1 to 2400 dots"
    expect send("TEMPLATE a 40 20\nTEXT 0 0 40 20 FRAGILE\nEND")
      == "ERR fit field 1: a word needs 7 columns, and there's room for 6"
    expect send("TEMPLATE a 40 20\nTEXT 1 0 40 20 \{to}\nEND")
      == "ERR fit field 1: its area needs a label of 41x20, and this one is 40x20"
    expect send("TEMPLATE a 40 20\nTEXT 0 0 40 20 \{#n}\nEND") == "ERR missing there's no counter n"
    expect send("TEMPLATE a 200 60\nBARS 10 10 180 30 \{to}\nTEXT 10 39 180 9 A\nEND")
      == "ERR fit field 1: its barcode's area overlaps field 2"
    expect send_on("cut", "TEMPLATE a 9 9\nBOX 0 0 9 9") == ""
    scenarios.close("cut")
    expect send("TEMPLATES") == "OK 1\na size=40x20 fields=0"
  })
}

test "a template that's over the size limits closes the connection" {
  with_server(() => {
    expect send("TEMPLATE a 9 9\n{"BOX 0 0 9 9\n".repeat(100)}END") == "OK"
    body = each("BOX 0 0 9 9\n".repeat(101), "\n".repeat(16_385))
    reply = write_bytes("client", "TEMPLATE a 9 9\n{body}END\n", 1s)
    expect reply.bytes().starts_with("ERR too_long") and reply.is_closed()
  })
}
