// Connections, saving and shutting down. The scenes on other subjects are in src/scenes/.
import tasks
import server/scenarios { checkpoint, send_sigterm, set_disk_fault, start, wait, write_bytes }
import ./scenes/fixtures { add_tag }
import ./scenes/helpers {
  load_roll, logged_refusals, restart_after_power_loss, send, send_on, with_server,
}

with scenarios

test "a counter survives a power failure, and can't be set back" {
  with_server(() => {
    expect send("COUNTER pallet 0120") == "OK"
    restart_after_power_loss()
    expect send("COUNTER pallet 0001") == "ERR exists there's already a counter pallet"
    expect send("COUNTERS") == "OK 1\npallet next=0120 left=9880"
  })
}

test "when two clients add the same counter at once, only one succeeds" {
  with_server(() => {
    replies = simulate(only: [], () => tasks.map_index(2, i => send_on("{i}", "COUNTER a {i}")))
    expect replies.sorted() == ["ERR exists there's already a counter a", "OK"]
  })
}

test "a mistake in a command is explained, and the connection stays open" {
  with_server(() => {
    expect send("COUNTER a") == "ERR syntax COUNTER takes name first-number"
    expect send("COUNTER 'a 1") == "ERR syntax a quote or an escape isn't finished"
    expect send("COUNTER 'a b' 1") == "ERR syntax a name is 1 to 64 letters, digits, _ or -"
    expect send("COUNTER a one") == "ERR syntax a serial number has 1 to 18 digits"
    expect send("\r\nCOUNTERS\r") == "OK 0"
  })
}

test "a line that isn't a command, or is too long, closes the connection" {
  with_server(() => {
    stranger = write_bytes("stranger", "HELLO 'there\nCOUNTER a 1\n", 1s)
    expect stranger.bytes() == "ERR unknown that isn't a command\n" and stranger.is_closed()

    long = write_bytes("long", "COUNTER {"a".repeat(5000)} 1\nCOUNTER a 1\n", 1s)
    expect long.bytes() == "ERR too_long the request is over the size limit\n" and long.is_closed()
    expect send("COUNTERS") == "OK 0"
  })
}

test "a command may follow blanks, but is unknown in lower case or in quotes" {
  with_server(() => {
    since = checkpoint()
    status = "OK out_of_paper stock=none left=0 queued=0"
    expect send("\t STATUS") == status
    expect send("COUNTER {"a".repeat(64)} 1") == "OK"
    expect send("COUNTER {"a".repeat(65)} 1").starts_with("ERR syntax ")
    for line in ["status", `"OPEN"`] {
      reply = write_bytes(line, "{line}\n", 1s)
      expect reply.bytes().starts_with("ERR unknown ") and reply.is_closed()
    }

    expect send("STATUS") == status
    expect logged_refusals(since) == ["COUNTER: syntax"]
  })
}

test "a command that's joined to more by a form feed is a mistake, and doesn't run" {
  with_server(() => {
    expect send("OPEN\x0cnow") == "ERR syntax OPEN takes no arguments"
    expect send("STATUS").starts_with("OK out_of_paper ")
  })
}

test "a change that can't be saved is reported, and isn't seen" {
  with_server(() => {
    set_disk_fault(:full)
    expect send("COUNTER a 1") == "ERR down the change couldn't be saved"
    expect send("COUNTERS") == "OK 0"
    set_disk_fault(:ok)
    expect send("COUNTER a 1") == "OK"
  })
}

test "a connection is closed after five idle minutes" {
  with_server(() => {
    expect send("COUNTERS") == "OK 0"
    expect not write_bytes("client", "", 290s).is_closed()
    expect write_bytes("client", "", 20s).is_closed()
  })
}

test "a shutdown doesn't wait for an idle client" {
  with_server(() => {
    expect send("COUNTERS") == "OK 0"
    since = checkpoint()
    send_sigterm()
    expect since.exit_codes() == [0]
    expect checkpoint().at - since.at < 1000
  })
}

test "a shutdown doesn't wait for a batch, which goes on after the restart" {
  with_server(speed: 200, () => {
    add_tag("1")
    load_roll(80, 200, 9)
    expect send("PRINT tag 3 to=A") == "OK 1"
    wait(1350ms)
    since = checkpoint()
    send_sigterm()
    expect since.exit_codes() == [0]
    expect checkpoint().at - since.at < 1000

    start([])
    wait(5s)
    expect send_on("after", "BATCH 1") == "OK 1 done template=tag quantity=3 good=3 spoiled=0"
  })
}
