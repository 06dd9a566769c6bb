// These tests run the real main on a simulated network, disk and clock.
import tasks
import server/scenarios { checkpoint, power_loss, send_sigterm, set_disk_fault, start, write_bytes }

with scenarios

fn with_server(scenario: fn()) {
  scenarios.run(main, settings: ["--listen", "127.0.0.1:8090"], scenario)
}

// Sends a request on the named connection, which stays open. Returns the reply, which is empty if
// there wasn't one. Each call takes 100 ms.
fn send_on(connection: Str, request: Str) -> Text {
  write_bytes(connection, "{request}\n", 10s).bytes().utf8_lossy().trim_end()
}

fn send(request: Str) -> Text { send_on("client", request) }

test "a counter survives a power failure, and can't be set back" {
  with_server(() => {
    expect send_on("before", "COUNTER pallet 0120") == "OK"
    power_loss()
    start([])
    expect send("COUNTER pallet 0001") == "ERR exists there's already a counter pallet"
    expect send("COUNTERS") == "OK 1\npallet next=0120 left=9880"
  })
}

test "when two clients add the same counter at once, only one succeeds" {
  with_server(() => {
    replies = simulate(only: [], () => tasks.map_index(2, i => send_on("{i}", "COUNTER a {i}")))
    expect replies.sorted() == ["ERR exists there's already a counter a", "OK"]
  })
}

test "a mistake in a command is explained, and the connection stays open" {
  with_server(() => {
    expect send("COUNTER a") == "ERR syntax expected COUNTER name first-number"
    expect send("COUNTER 'a 1") == "ERR syntax a quote or an escape isn't finished"
    expect send("COUNTER 'a b' 1") == "ERR syntax a name is 1 to 64 letters, digits, _ or -"
    expect send("COUNTER a one") == "ERR syntax a serial number has 1 to 18 digits"
    expect send("\r\nCOUNTERS\r") == "OK 0"
  })
}

test "a line that isn't a command, or is too long, closes the connection" {
  with_server(() => {
    stranger = write_bytes("stranger", "HELLO 'there\nCOUNTER a 1\n", 1s)
    expect stranger.bytes() == "ERR unknown that isn't a command\n" and stranger.is_closed()

    long = write_bytes("long", "COUNTER {"a".repeat(5000)} 1\nCOUNTER a 1\n", 1s)
    expect long.bytes() == "ERR too_long the request is over the size limit\n" and long.is_closed()
    expect send("COUNTERS") == "OK 0"
  })
}

test "a change that can't be saved is reported, and isn't seen" {
  with_server(() => {
    set_disk_fault(:full)
    expect send("COUNTER a 1") == "ERR down the change couldn't be saved"
    expect send("COUNTERS") == "OK 0"
    set_disk_fault(:ok)
    expect send("COUNTER a 1") == "OK"
  })
}

test "a shutdown doesn't wait for an idle client" {
  with_server(() => {
    expect send("COUNTERS") == "OK 0"
    since = checkpoint()
    send_sigterm()
    expect since.exit_codes() == [0]
    expect checkpoint().at - since.at < 1000
  })
}
