// These tests run the real main on a simulated network, disk and clock.
import sim
import tasks
import server/scenarios {
  checkpoint, power_loss, send_sigterm, set_disk_fault, start, wait, write_bytes,
}
import ./scanner
import ./scenes/helpers {
  good_rows, load_roll, number_in, quantities, read_text, restart_after_power_loss, send, send_jobs,
  send_on, text_of, with_server,
}

with scenarios

test "a counter survives a power failure, and can't be set back" {
  with_server(() => {
    expect send("COUNTER pallet 0120") == "OK"
    restart_after_power_loss()
    expect send("COUNTER pallet 0001") == "ERR exists there's already a counter pallet"
    expect send("COUNTERS") == "OK 1\npallet next=0120 left=9880"
  })
}

test "when two clients add the same counter at once, only one succeeds" {
  with_server(() => {
    replies = simulate(only: [], () => tasks.map_index(2, i => send_on("{i}", "COUNTER a {i}")))
    expect replies.sorted() == ["ERR exists there's already a counter a", "OK"]
  })
}

test "a mistake in a command is explained, and the connection stays open" {
  with_server(() => {
    expect send("COUNTER a") == "ERR syntax COUNTER takes name first-number"
    expect send("COUNTER 'a 1") == "ERR syntax a quote or an escape isn't finished"
    expect send("COUNTER 'a b' 1") == "ERR syntax a name is 1 to 64 letters, digits, _ or -"
    expect send("COUNTER a one") == "ERR syntax a serial number has 1 to 18 digits"
    expect send("\r\nCOUNTERS\r") == "OK 0"
  })
}

test "a line that isn't a command, or is too long, closes the connection" {
  with_server(() => {
    stranger = write_bytes("stranger", "HELLO 'there\nCOUNTER a 1\n", 1s)
    expect stranger.bytes() == "ERR unknown that isn't a command\n" and stranger.is_closed()

    long = write_bytes("long", "COUNTER {"a".repeat(5000)} 1\nCOUNTER a 1\n", 1s)
    expect long.bytes() == "ERR too_long the request is over the size limit\n" and long.is_closed()
    expect send("COUNTERS") == "OK 0"
  })
}

test "a change that can't be saved is reported, and isn't seen" {
  with_server(() => {
    set_disk_fault(:full)
    expect send("COUNTER a 1") == "ERR down the change couldn't be saved"
    expect send("COUNTERS") == "OK 0"
    set_disk_fault(:ok)
    expect send("COUNTER a 1") == "OK"
  })
}

test "a connection is closed after five idle minutes" {
  with_server(() => {
    expect send("COUNTERS") == "OK 0"
    expect not write_bytes("client", "", 290s).is_closed()
    expect write_bytes("client", "", 20s).is_closed()
  })
}

test "a shutdown doesn't wait for an idle client" {
  with_server(() => {
    expect send("COUNTERS") == "OK 0"
    since = checkpoint()
    send_sigterm()
    expect since.exit_codes() == [0]
    expect checkpoint().at - since.at < 1000
  })
}

// ## Templates

test "templates are stored, replaced and deleted" {
  with_server(() => {
    expect send("TEMPLATE b 40 20\nEND") == "OK"
    expect send("TEMPLATE a 40 20\nBOX 0 0 40 20\nEND") == "OK"
    expect send("TEMPLATE a 50 20\r\n  BOX 0 0 50 20\r\n\r\n  TEXT 2 2 46 9 \{to}\r\nEND\r") == "OK"
    expect send("TEMPLATES") == "OK 2\na size=50x20 fields=2\nb size=40x20 fields=0"
    expect send("DELETE b") == "OK"
    expect send("DELETE b") == "ERR missing there's no template b"

    restart_after_power_loss()
    expect send("TEMPLATES") == "OK 1\na size=50x20 fields=2"
  })
}

test "a bad template gets one reply, and leaves the old one in place" {
  with_server(() => {
    expect send("TEMPLATE a 40 20\nEND") == "OK"
    expect send("TEMPLATE a 0 20\nDELETE a\nEND") == "ERR syntax a size is 1 to 2400 dots"
    expect send("TEMPLATE a 40 20\nTEXT 0 0 40 20 FRAGILE\nEND")
      == "ERR fit field 1: a word needs 7 columns, and there's room for 6"
    expect send("TEMPLATE a 40 20\nTEXT 1 0 40 20 \{to}\nEND")
      == "ERR fit field 1: its area needs a label of 41x20, and this one is 40x20"
    expect send("TEMPLATE a 40 20\nTEXT 0 0 40 20 \{#n}\nEND") == "ERR missing there's no counter n"
    expect send("TEMPLATE a 200 60\nBARS 10 10 180 30 \{to}\nTEXT 10 39 180 9 A\nEND")
      == "ERR fit field 1: its barcode's area overlaps field 2"
    expect send_on("cut", "TEMPLATE a 9 9\nBOX 0 0 9 9") == ""
    scenarios.close("cut")
    expect send("TEMPLATES") == "OK 1\na size=40x20 fields=0"
  })
}

test "a template that's over the size limits closes the connection" {
  with_server(() => {
    expect send("TEMPLATE a 9 9\n{"BOX 0 0 9 9\n".repeat(100)}END") == "OK"
    body = each("BOX 0 0 9 9\n".repeat(101), "\n".repeat(16_385))
    reply = write_bytes("client", "TEMPLATE a 9 9\n{body}END\n", 1s)
    expect reply.bytes().starts_with("ERR too_long") and reply.is_closed()
  })
}

// ## Paper

test "a roll is loaded with the head open, and opening the head clears a jam" {
  with_server(() => {
    expect send("STATUS") == "OK out_of_paper stock=none left=0 queued=0"
    expect send("LOAD 40 20 5") == "ERR head open the head to load a roll"
    expect send("OPEN\nLOAD 40 20 5\nSTATUS") == "OK\nOK\nOK head_open stock=40x20 left=5 queued=0"
    expect send("LOAD 40 20 0") == "ERR syntax a roll has 1 to 1000000 labels"
    expect send("JAM") == "ERR head paper can't jam while the head is open"
    expect send("CLOSE\nSTATUS") == "OK\nOK idle stock=40x20 left=5 queued=0"
    expect send("JAM\nCLOSE\nSTATUS") == "OK\nOK\nOK jammed stock=40x20 left=5 queued=0"
    expect send("OPEN\nCLOSE\nSTATUS") == "OK\nOK\nOK idle stock=40x20 left=5 queued=0"
    expect send("RUNOUT\nSTATUS") == "OK\nOK out_of_paper stock=none left=0 queued=0"
  })
}

// ## Batches

// Adds the counter n and the template tag, which needs stock of 80x200. At a speed of 200, one
// takes a second, in steps of 20 rows.
fn add_tag(first_serial: Str) {
  expect send("COUNTER n {first_serial}") == "OK"
  expect send("TEMPLATE tag 80 200\nTEXT 0 0 80 9 \{#n}\nTEXT 0 100 29 9 \{to}\{#}\nEND") == "OK"
}

test "a batch is refused whole if any of its labels couldn't be drawn" {
  with_server(() => {
    add_tag("001")
    expect send("PRINT tag 10 to=Anna")
      == "ERR fit field 2: a word needs 6 columns, and there's room for 5"
    expect send("PRINT tag 1") == "ERR values field 2: to has no value"
    expect send("PRINT tag 1 to=A too=B") == "ERR values the template has no value too"
    expect send("PRINT tag 0 to=A") == "ERR syntax a batch has 1 to 10000 labels"
    expect send("PRINT tab 1") == "ERR missing there's no template tab"
    expect send("PRINT tag 9 to=Anna") == "OK 1"
    expect send("BATCHES") == "OK 1\n1 queued template=tag quantity=9 good=0 spoiled=0"
  })
}

test "the last serial numbers are promised to only one client, until it cancels" {
  with_server(() => {
    add_tag("95")
    replies = simulate(only: [], () => tasks.map_index(2, i => send_on("{i}", "PRINT tag 3 to=A")))
    expect replies.sorted() == ["ERR serials counter n has room for 2 more", "OK 1"]

    expect send("CANCEL 1") == "OK"
    expect send("CANCEL 1") == "ERR ended batch 1 has ended"
    expect send("CANCEL 2") == "ERR missing there's no batch 2"
    expect send("BATCH 1") == "OK 1 canceled template=tag quantity=3 good=0 spoiled=0"
    expect send("PRINT tag 5 to=A") == "OK 2"
    expect send("STATUS") == "OK out_of_paper stock=none left=0 queued=1 batch=2 needs=80x200 row=0"
  })
}

test "the queue has room for a hundred batches" {
  with_server(() => {
    expect send("TEMPLATE blank 9 9\nEND") == "OK"
    expect send("PRINT blank 1\n".repeat(101))
      .ends_with("OK 100\nERR full too many batches are waiting")
  })
}

// ## Printing

test "labels come out at the printer's speed, and counting goes on after an empty roll" {
  with_server(speed: 200, () => {
    add_tag("098")
    load_roll(80, 200, 2)
    expect send("PRINT tag 3 to=A") == "OK 1"
    wait(1350ms)
    expect send("STATUS") == "OK printing stock=80x200 left=1 queued=1 batch=1 needs=80x200 row=80"
    wait(10s)
    expect send("STATUS") == "OK out_of_paper stock=none left=0 queued=1 batch=1 needs=80x200 row=0"

    load_roll(80, 200, 5)
    wait(10s)
    expect send("STATUS") == "OK idle stock=80x200 left=4 queued=0"
    expect send("LABELS 1") == """
      OK 3
      1 good position=1 serial=098
      2 good position=2 serial=099
      3 good position=3 serial=100
      """
  })
}

test "a fault spoils the label under the head, and its number goes on the next good one" {
  with_server(speed: 200, () => {
    add_tag("7")
    load_roll(80, 200, 9)
    expect send("PRINT tag 3 to=A") == "OK 1"
    wait(1350ms)
    expect send(each("OPEN", "JAM", "RUNOUT")) == "OK"
    wait(10s)
    expect send("BATCH 1") == "OK 1 queued template=tag quantity=3 good=1 spoiled=1"

    load_roll(80, 200, 9)
    wait(10s)
    expect send("LABELS 1") == """
      OK 4
      1 good position=1 serial=7
      2 spoiled position=2 serial=8 rows=91
      3 good position=2 serial=8
      4 good position=3 serial=9
      """
    expect send("COUNTERS") == "OK 1\nn next=none left=0"
  })
}

test "a batch waits for the right stock, and so do those behind it" {
  with_server(speed: 200, () => {
    add_tag("1")
    expect send("TEMPLATE wide 81 200\nEND\nPRINT wide 1\nPRINT tag 1 to=A") == "OK\nOK 1\nOK 2"
    load_roll(80, 200, 9)
    wait(10s)
    expect send("STATUS")
      == "OK wrong_stock stock=80x200 left=9 queued=2 batch=1 needs=81x200 row=0"
    expect send("CANCEL 1") == "OK"
    wait(10s)
    expect send("LABELS 1\nLABELS 2") == "OK 0\nOK 1\n1 good position=1 serial=1"
  })
}

test "canceling a batch partway leaves no gap in the serial numbers" {
  with_server(speed: 200, () => {
    add_tag("1")
    load_roll(80, 200, 9)
    expect send("PRINT tag 5 to=A\nPRINT tag 1 to=B") == "OK 1\nOK 2"
    wait(1350ms)
    expect send("CANCEL 1") == "OK"
    wait(10s)
    expect send("LABELS 1")
      == "OK 2\n1 good position=1 serial=1\n2 spoiled position=2 serial=2 rows=91"
    expect send("LABELS 2") == "OK 1\n1 good position=1 serial=2"
  })
}

test "printing stops while the disk is full, and goes on by itself" {
  with_server(speed: 200, () => {
    add_tag("1")
    load_roll(80, 200, 9)
    expect send("PRINT tag 1 to=A") == "OK 1"
    set_disk_fault(:full)
    wait(10s)
    expect send("LABELS 1") == "OK 0"
    expect send("STATUS") == "OK stalled stock=80x200 left=9 queued=1 batch=1 needs=80x200 row=20"
    expect send("OPEN") == "ERR down the change couldn't be saved"
    set_disk_fault(:ok)
    wait(10s)
    expect send("LABELS 1") == "OK 1\n1 good position=1 serial=1"
  })
}

// ## Speed

test "short labels come out at the printer's speed too" {
  with_server(() => {
    expect send("TEMPLATE t 9 9\nEND") == "OK"
    load_roll(9, 9, 999)
    expect send("PRINT t 999") == "OK 1"
    wait(2155ms)  // With the request's 100 ms, that's time for 1,804 rows.
    expect send("BATCH 1") == "OK 1 queued template=t quantity=999 good=200 spoiled=0"
  })
}

// These give steps from under a millisecond to a second long.
type TestSpeed = Int where 1 <= it <= 2_000
type TestHeight = Int where 1 <= it <= 250

test "the paper is never ahead of its speed, and never more than a step behind" (
  speed: TestSpeed,
  height: TestHeight,
) {
  set_time_limit(120s)
  with_server(speed, () => {
    expect send("TEMPLATE t 9 {height}\nEND") == "OK"
    load_roll(9, height, 9999)
    expect send("PRINT t 9999") == "OK 1"
    wait(400ms)
    status = send("STATUS")
    rows = (9999 - number_in(status, "left")) * height + number_in(status, "row")

    // It has had half a second, give or take 5 ms for the requests and the last save. The simulated
    // disk can save 250 labels a second.
    step = min(height, speed.ceil_div(10))
    expect rows <= speed * 505 / 1000
    expect rows + step > min(speed, 250 * height) * 495 / 1000
  })
}

// Stores the template dot, and loads its stock. At a speed of 1, its one row takes a single step of
// a second.
fn set_up_dot() {
  expect send("TEMPLATE dot 1 1\nEND") == "OK"
  load_roll(1, 1, 9)
}

// Expects the batch's label to come out between 0.95 s and 1.05 s after the last request.
fn expect_label_in_a_second(batch: Int) {
  wait(850ms)
  expect send("LABELS {batch}") == "OK 0"
  expect send("LABELS {batch}") == "OK 1\n1 good position=1 serial=none"
}

test "a new batch gets none of the time that was spent on a canceled one" {
  with_server(speed: 1, () => {
    set_up_dot()
    expect send("PRINT dot 1") == "OK 1"
    expect send("CANCEL 1") == "OK"
    wait(700ms)
    expect send("PRINT dot 1") == "OK 2"
    expect_label_in_a_second(2)
  })
}

test "a waiting batch starts when the one ahead of it is canceled" {
  with_server(speed: 1, () => {
    set_up_dot()
    expect send("PRINT dot 1\nPRINT dot 1") == "OK 1\nOK 2"
    wait(500ms)
    expect send("CANCEL 1") == "OK"
    expect_label_in_a_second(2)
  })
}

test "a step that a fault interrupts starts again once the fault is cleared" {
  with_server(speed: 1, () => {
    set_up_dot()
    expect send("PRINT dot 1") == "OK 1"
    expect send(each("OPEN", "JAM", "RUNOUT")) == "OK"
    wait(500ms)
    load_roll(1, 1, 9)
    expect_label_in_a_second(1)
  })
}

test "a step that ends while a cancellation is being saved isn't given to the next batch" {
  with_server(speed: 1, () => {
    set_up_dot()
    expect send("PRINT dot 1\nPRINT dot 1") == "OK 1\nOK 2"
    wait(850ms)
    set_disk_fault(:slow(100ms))
    expect send("CANCEL 1") == "OK"
    set_disk_fault(:ok)
    expect_label_in_a_second(2)
  })
}

test "the paper doesn't rush to make up for a stall" {
  with_server(speed: 1, () => {
    set_up_dot()
    expect send("PRINT dot 1\nPRINT dot 1\nPRINT dot 1") == "OK 1\nOK 2\nOK 3"
    set_disk_fault(:slow(5s))
    wait(1s)
    set_disk_fault(:ok)

    // The first label is saved after 6 s, and the second was printed meanwhile.
    wait(5s)
    expect_label_in_a_second(3)
  })
}

test "requests that leave the label under the head alone don't slow it down" {
  with_server(speed: 1, () => {
    set_up_dot()
    expect send("PRINT dot 1") == "OK 1"
    wait(500ms)
    expect send("PRINT dot 1\nCANCEL 2\nCLOSE\nDELETE dot") == "OK 2\nOK\nOK\nOK"
    wait(350ms)
    expect send("LABELS 1") == "OK 1\n1 good position=1 serial=none"
  })
}

// ## Where a fault stops the paper

// Adds the counter n and the template t, which shows it, and loads ten labels for it.
fn set_up_numbered(height: Int) {
  expect send("COUNTER n 041\nTEMPLATE t 100 {height}\nTEXT 0 0 100 9 \{#n}\nEND") == "OK\nOK"
  load_roll(100, height, 10)
}

// Sends a second request this long after the first, which may be sooner than `send` returns.
fn send_apart(first: Str, delay: Duration, second: Str) {
  replies = tasks.all(
    () => send(first),
    () => {
      _ = tasks.sleep(delay)
      send_on("operator", second)
    },
  )
  expect replies.0.starts_with("OK") and replies.1.starts_with("OK")
}

test "a jam spoils a label that takes a single step" {
  with_server(() => {
    set_up_numbered(80)
    send_apart("PRINT t 2", 50ms, "JAM")
    expect send("OPEN\nCLOSE") == "OK\nOK"
    wait(1s)
    rows = number_in(send("LABELS 1"), "rows")
    expect 32 <= rows <= 48
    expect send("LABELS 1") == """
      OK 3
      1 spoiled position=1 serial=041 rows={rows}
      2 good position=1 serial=041
      3 good position=2 serial=042
      """
    expect send("STATUS") == "OK idle stock=100x80 left=7 queued=0"
  })
}

test "a cancellation stops the paper between two steps" {
  with_server(() => {
    set_up_numbered(200)
    send_apart("PRINT t 2", 150ms, "CANCEL 1")
    rows = number_in(send("LABELS 1"), "rows")
    expect 112 <= rows <= 128
    expect send("LABELS 1") == "OK 1\n1 spoiled position=1 serial=041 rows={rows}"
    expect send("COUNTERS") == "OK 1\nn next=041 left=959"
  })
}

test "canceling a batch that waits spoils nothing" {
  with_server(() => {
    set_up_numbered(200)
    send_apart("PRINT t 2\nPRINT t 1", 150ms, "CANCEL 2")
    wait(1s)
    expect send("BATCH 1\nLABELS 2") == "OK 1 done template=t quantity=2 good=2 spoiled=0\nOK 0"
  })
}

test "a jam before the first whole row spoils nothing, however long it lasts" {
  with_server(speed: 1, () => {
    set_up_numbered(80)
    send_apart("PRINT t 1", 500ms, "JAM")
    expect send("LABELS 1") == "OK 0"
    wait(5s)
    expect send("OPEN\nLABELS 1") == "OK\nOK 0"
    expect number_in(send("STATUS"), "left") == 10
  })
}

table Stop | request: Str {
  open     | "OPEN"
  jam      | "JAM"
  run_out  | "RUNOUT"
  cancel   | "CANCEL 1"
}

type TestDelay = Int where 1 <= it <= 400  // In milliseconds. At 0, either may come first.

// The rows on all of batch 1's labels.
fn rows_printed(height: Int) -> Int {
  send("LABELS 1").lines()[1..].sum(label => {
    if label.contains(" good ") { return height }
    expect 0 < number_in(label, "rows") < height
    number_in(label, "rows")
  })
}

test "wherever the paper is stopped, it has the rows for just the time that it could move" (
  speed: TestSpeed,
  height: TestHeight,
  stops: [(TestDelay, Stop); 2],
) {
  set_time_limit(120s)
  with_server(speed, () => {
    expect send("TEMPLATE t 9 {height}\nEND\nPRINT t 9999") == "OK\nOK 1"
    for (delay, stop) in stops {
      earlier = rows_printed(height)
      load_roll(10, height, 9999)  // the wrong stock
      expect send("OPEN\nLOAD 9 {height} 9999") == "OK\nOK"
      send_apart("CLOSE", delay * 1ms, stop.request)

      // That's to within 10 ms. The simulated disk can save 250 labels a second.
      rows = rows_printed(height) - earlier
      expect min(speed, 250 * height) * (delay - 10) / 1000 <= rows <= speed * (delay + 10) / 1000
      if stop is :cancel { break }
    }
  })
}

test "the paper's movement while a step is being saved counts too" {
  with_server(() => {
    height = each(80, 200)
    set_up_numbered(height)
    expect send("PRINT t 9") == "OK 1"
    wait(50ms)
    set_disk_fault(:slow(50ms))
    wait(95ms)  // The second step ended 45 ms ago.
    expect send(each(Stop.all).request) == "OK"
    expect 188 <= rows_printed(height) <= 204
  })
}

test "faults and a cancellation that come at once spoil just one label" {
  with_server(speed: 20, () => {
    set_up_numbered(80)
    expect send("PRINT t 1\nPRINT t 1") == "OK 1\nOK 2"
    wait(each(70ms, 95ms))  // A step has two rows, and the paper is partway through its second.
    jobs = ["OPEN\nCLOSE\nOPEN", "CANCEL 1", "RUNOUT"]
    _ = simulate(only: [], () => tasks.map_index(3, i => send_on("{i}", jobs[i])))
    expect send("BATCHES").lines()[1..].map(batch => number_in(batch, "spoiled")) == [1, 0]
  })
}

test "time when the printer was off, or couldn't save, counts for no rows" {
  with_server(() => {
    set_up_numbered(800)
    expect send("PRINT t 1") == "OK 1"
    wait(50ms)
    var time_on = 0s
    if each(true, false) {
      set_disk_fault(:full)
      wait(500ms)
      set_disk_fault(:ok)
    } else {
      scenarios.close("client")
      power_loss()
      wait(5s)
      started = Clock.monotonic()
      start([])  // This returns some time after the paper has started.
      time_on = Clock.monotonic() - started
    }

    expect send("JAM") == "OK"
    expect 80 <= rows_printed(800) <= 80 + 800 * (time_on.ms() + 10) / 1000
  })
}

// ## Stalls

fn status_is(word: Str) -> Bool { send("STATUS").starts_with("OK {word} ") }

test "STATUS says stalled while progress can't be saved, and a stall spoils nothing" {
  with_server(() => {
    set_up_numbered(800)
    expect send("PRINT t 2") == "OK 1"
    wait(250ms)
    set_disk_fault(:full)
    wait(100ms)
    for _ in 0..49 {
      expect send("STATUS")
        == "OK stalled stock=100x800 left=10 queued=1 batch=1 needs=100x800 row=240"
    }

    set_disk_fault(:ok)
    expect scenarios.becomes_true(2s, () => status_is("printing"))
    expect scenarios.becomes_true(2s, () => status_is("idle"))
    expect send("BATCH 1") == "OK 1 done template=t quantity=2 good=2 spoiled=0"
  })
}

type Upset = fill_disk | free_disk | clear_jam | replace_batch | pause(TestDelay)

test "whatever has happened, STATUS says printing just when the paper moves" (upsets: [Upset; 5]) {
  set_time_limit(120s)
  with_server(() => {
    set_up_numbered(2_400)
    expect send("PRINT t 9") == "OK 1"
    var is_full = false
    for upset in upsets {
      match upset {
        :fill_disk | :free_disk => {
          is_full = upset is :fill_disk
          set_disk_fault(if is_full { :full } else { :ok }, optional: true)
        }
        :clear_jam => _ = send("JAM\nOPEN\nCLOSE")
        :replace_batch => _ = send("CANCEL {number_in(send("STATUS"), "batch")}\nPRINT t 9")
        :pause(delay) => wait(delay * 3ms)
      }

      // More than a step passes between the two.
      earlier = send("STATUS")
      wait(20ms)
      status = send("STATUS")
      has_moved = number_in(status, "row") != number_in(earlier, "row")
      expect status.starts_with(
        if has_moved and not is_full { "OK printing" } else { "OK stalled" }
      )
    }

    set_disk_fault(:ok)
    expect scenarios.becomes_true(2s, () => status_is("printing"))
  })
}

// ## Fetching labels

test "a label shows its own number, and the template as it was when the batch was accepted" {
  with_server(speed: 200, () => {
    expect send("COUNTER n 09\nTEMPLATE t 23 9\nTEXT 0 0 23 9 \{to}\{#n}\{#}\nEND") == "OK\nOK"
    expect send("PRINT t 2 to=p\nTEMPLATE t 9 9\nEND\nDELETE t") == "OK 1\nOK\nOK"
    expect send("LABEL 1 1") == "ERR missing batch 1 has no label 1"
    load_roll(23, 9, 2)
    wait(1s)
    expect send("LABEL 1 2") == """
      OK 9 size=23x9 good position=2 serial=10
      ........#....###...###.
      .......##...#...#.#...#
      ####....#...#..##.....#
      #...#...#...#.#.#....#.
      #...#...#...##..#...#..
      #...#...#...#...#..#...
      ####...###...###..#####
      #......................
      #......................
      """
  })
}

test "a spoiled label is blank from the row where it was stopped" {
  with_server(speed: 200, () => {
    expect send("TEMPLATE solid 80 200\nBOX 0 0 80 200 line=40\nEND") == "OK"
    load_roll(80, 200, 1)
    expect send("PRINT solid 1") == "OK 1"
    wait(150ms)
    expect send("JAM") == "OK"
    rows = List.filled(50, "#".repeat(80)) + List.filled(150, ".".repeat(80))
    expect send("LABEL 1 1")
      == "OK 200 size=80x200 spoiled position=1 serial=none rows=50\n{rows.join("\n")}"
  })
}

// ## Shipping barcodes

// Stores the template t, whose one field is a barcode that's as large as the label.
fn save_bars(width: Int, settings: Str) -> Text {
  send("TEMPLATE t {width} 20\nBARS 0 0 {width} 20 {settings}\nEND")
}

// Prints batch 1's first label, which is one of `save_bars`, and returns its symbols.
fn first_symbols(width: Int) -> List<Int> {
  load_roll(width, 20, 1)
  wait(1s)
  reply = send("LABEL 1 1")
  rows = reply.lines()
  expect rows[1..] == List.filled(20, rows[1])
  scanner.symbols(rows[1])
}

test "Code 128 holds a value of printable ASCII, and may fill its area exactly" {
  with_server(speed: 200, () => {
    expect save_bars(109, "Box-7 code=128")
      == "ERR fit field 1: its bars need 110 dots, and there's room for 109"
    expect save_bars(209, `{t} code=128`) == "OK"
    expect send("PRINT t 1 t=") == "ERR fit field 1: its bars have nothing to encode"
    expect send("PRINT t 1 t=Müller") == "ERR fit field 1: Code 128 has no U+00FC"
    expect send(`PRINT t 1 t=$'\x1d1'`) == "ERR fit field 1: Code 128 has no U+001D"
    expect send(`PRINT t 1 t=$'\x7f'`) == "ERR fit field 1: Code 128 has no U+007F"
    expect send("PRINT t 1 t=1Z999AA10123456784") == "OK 1"
    expect first_symbols(209) == [104, 17, 58, 25, 25, 25, 33, 33, 17, 99, 1, 23, 45, 67, 84, 2]
  })
}

test "a batch is refused if a label before its last is too wide" {
  with_server(speed: 200, () => {
    too_wide = "its bars need 88 dots, and there's room for 77"
    expect save_bars(77, `{#} code=128`) == "OK"
    expect send("PRINT t 100") == "ERR fit field 1: {too_wide}"
    expect send("PRINT t 1000") == "ERR fit field 1: at position 100, {too_wide}"
    expect send("PRINT t 99") == "OK 1"

    expect save_bars(88, `{#} code=128`) == "OK"
    expect send("PRINT t 10000")
      == "ERR fit field 1: its bars need 99 dots, and there's room for 88"
    expect send("PRINT t 9999") == "OK 2"
  })
}

test "GS1 data is checked when it's stored if it's fixed, and otherwise at PRINT" {
  with_server(speed: 200, () => {
    expect save_bars(700, "(01)09501101530004 code=gs1")
      == "ERR fit field 1: under (01), the right check digit is 3"
    expect save_bars(700, `"(01){gtin}(10){lot}(17){use}" code=gs1`) == "OK"
    for (values, identifier) in [
      ("gtin=09501101530004 lot=AB-123 use=280229", "01"),
      ("gtin=9501101530003 lot=AB-123 use=280229", "01"),
      ("gtin=09501101530003 lot=AB-123 use=270229", "17"),
      ("gtin=09501101530003 lot=AB-123 use=271301", "17"),
      ("gtin=09501101530003 lot= use=280229", "10"),
      (`gtin=09501101530003 lot="AB 123" use=280229`, "10"),
      (`gtin=09501101530003 lot="A(21)7" use=280229`, "10"),
    ] {
      expect send("PRINT t 1 {values}").starts_with("ERR fit field 1: under ({identifier}), ")
    }

    expect send("PRINT t 1 gtin=09501101530003 lot=AB-123 use=280229") == "OK 1"
    expect send("PRINT t 1 gtin=09501101530003 lot=AB-123 use=270200") == "OK 2"
    expect first_symbols(700) == [
      105, 102, 1, 9, 50, 11, 1, 53, 0, 3, 10, 100, 33, 34, 13, 17, 99, 23, 102, 17, 28, 2, 29, 92,
    ]
  })
}

test "a batch with bad data on any label queues nothing, and uses no serial number" {
  with_server(speed: 200, () => {
    expect send("COUNTER s 01") == "OK"
    expect save_bars(700, `(01)095011015{#s}{#}{%} code=gs1`) == "OK"
    expect send("PRINT t 10")
      == "ERR fit field 1: at position 1, under (01), the data has to be 14 digits"
    expect send("TEMPLATE n 99 9\nTEXT 0 0 99 9 'No. 77-\{n}\{%}'\nEND") == "OK"
    expect send("PRINT n 1 n=12A") == `ERR fit field 1: there's no digit before {%}`
    expect send("BATCHES\nCOUNTERS") == "OK 0\nOK 1\ns next=01 left=99"
  })
}

test "a check digit is a placeholder, so its field is checked at PRINT" {
  with_server(speed: 200, () => {
    expect save_bars(700, `A{%} code=128`) == "OK"
    expect send("PRINT t 1") == `ERR fit field 1: there's no digit before {%}`
  })
}

// Adds the counter s and the template carton, and loads its stock. At a speed of 200, one takes two
// seconds.
fn set_up_carton() {
  expect send("""
    COUNTER s 000000008
    TEMPLATE carton 812 400
    BARS 54 20 704 250 "(00)00614141\{#s}\{%}" code=gs1 scale=4
    TEXT 54 280 704 40 "(00)00614141\{#s}\{%}" scale=4 align=center
    END
    """)
    == "OK\nOK"
  load_roll(812, 400, 9)
}

// Expects a good carton whose text and bars both have this SSCC, and returns its symbols.
fn expect_carton(request: Str, sscc: Str) -> List<Int> {
  reply = send(request)
  expect reply.starts_with("OK 400 size=812x400 good")
  rows = reply.lines()[1..].map(line => copy line)
  expect read_text(rows[280..], scale: 4) == "      (00){sscc}"  // It's centered.

  modules = rows[20].bytes[54..758].chunks(4).map(dots => dots[0])
  expect scanner.read_row(modules) == "<FNC1>00{sscc}"
  scanner.symbols(modules)
}

test "each carton has its own SSCC and check digit, across a jam" {
  with_server(speed: 200, () => {
    set_up_carton()
    expect send("PRINT carton 3") == "OK 1"
    wait(2900ms)
    expect send("JAM\nOPEN\nCLOSE") == "OK\nOK\nOK"
    wait(10s)
    expect send("LABELS 1") == """
      OK 4
      1 good position=1 serial=000000008
      2 spoiled position=2 serial=000000009 rows=200
      3 good position=2 serial=000000009
      4 good position=3 serial=000000010
      """
    expect expect_carton("LABEL 1 1", "006141410000000081")
      == [105, 102, 0, 0, 61, 41, 41, 0, 0, 0, 0, 81, 42]
    _ = expect_carton("LABEL 1 3", "006141410000000098")
    _ = expect_carton("LABEL 1 4", "006141410000000104")
  })
}

test "a carton that takes a canceled batch's serial number gets that number's check digit" {
  with_server(speed: 200, () => {
    set_up_carton()
    expect send("PRINT carton 3\nPRINT carton 1") == "OK 1\nOK 2"
    wait(3s)
    expect send("CANCEL 1") == "OK"
    wait(10s)
    _ = expect_carton("LABEL 2 1", "006141410000000098")
  })
}

const spaced = `the digits before {%} follow another digit with only spaces between`

fn save_sscc(text: Str) {
  bars = `BARS 54 20 704 250 "(00)00614141{#s}{%}" code=gs1 scale=4`
  expect send("TEMPLATE t 812 400\n{bars}\nTEXT 0 280 812 40 '{text}' scale=4\nEND") == "OK"
}

test "an SSCC that's written in groups is refused, and uses no serial number" {
  with_server(() => {
    expect send("COUNTER s 000000008") == "OK"
    load_roll(812, 400, 9)
    save_sscc(`(00) 0 0614141 {#s}{%}`)
    expect send("PRINT t 1").starts_with("ERR fit field 2: {spaced}")
    expect send("COUNTERS") == "OK 1\ns next=000000008 left=999999992"

    save_sscc(`(00) 00614141{#s}{%}`)
    expect send("PRINT t 1") == "OK 1"
    wait(1s)
    expect read_text(good_rows(1, 1)[280..], scale: 4) == "(00) 006141410000000081"
  })
}

test "spaces in a value can't part a check digit's number, but any other character ends it" {
  with_server(() => {
    expect send("TEMPLATE t 100 19\nTEXT 0 0 100 19 \{n}\{%}\nEND") == "OK"
    load_roll(100, 19, 9)
    for value in ["77 12345", "77   12345"] {
      expect send("PRINT t 1 n='{value}'").starts_with("ERR fit field 1: {spaced}")
    }

    for at, (value, top) in [("77-12345", 0), ("'Lot A 12345'", 0), (`$'77\n12345'`, 10)] {
      expect send("PRINT t 1 n={value}") == "OK {at + 1}"
      expect read_text(good_rows(at + 1, 1)[top..]).ends_with("123457")
    }
  })
}

// ## Reprints

// Stores the template tag, and has batch 1 print three of it, as far as a roll of this size lasts.
// At a speed of 200, one takes 200 ms.
fn print_docks(roll: Int = 10) {
  expect send("""
    TEMPLATE tag 100 40
    TEXT 0 0 100 9 "\{dock} \{#} of 3"
    BARS 0 10 100 30 "\{dock}-\{#}" code=128
    END
    PRINT tag 3 dock=B7
    """)
    == "OK\nOK 1"
  load_roll(100, 40, roll)
  wait(2s)
}

test "a reprint is a batch of one label that's the same as its original" {
  with_server(speed: 200, () => {
    print_docks()
    original = good_rows(1, 2)
    expect scanner.read_row(original[10]) == "B7-2"
    expect read_text(original) == "B7 2 of 3"

    expect send("REPRINT 1 2") == "OK 2"
    wait(1s)
    expect send("BATCH 2") == "OK 2 done template=tag quantity=1 good=1 spoiled=0"
    expect send("LABELS 2") == "OK 1\n1 good position=2 serial=none"
    expect good_rows(2, 1) == original and good_rows(1, 2) == original
    expect send("BATCH 1") == "OK 1 done template=tag quantity=3 good=3 spoiled=0"
    expect send("STATUS") == "OK idle stock=100x40 left=6 queued=0"

    expect send("REPRINT 2 1") == "OK 3"
    wait(1s)
    expect send("LABEL 3 1") == send("LABEL 1 2")
  })
}

test "a reprint needs its original's stock, and outlasts its template and a restart" {
  with_server(speed: 200, () => {
    print_docks()
    expect send("TEMPLATE tag 60 20\nBOX 0 0 60 20\nEND") == "OK"
    load_roll(60, 20, 5)
    expect send("REPRINT 1 3") == "OK 2"
    expect send("STATUS") == "OK wrong_stock stock=60x20 left=5 queued=1 batch=2 needs=100x40 row=0"
    expect send("DELETE tag\nREPRINT 1 1") == "OK\nOK 3"

    restart_after_power_loss()
    load_roll(100, 40, 10)
    wait(2s)
    expect good_rows(2, 1) == good_rows(1, 3) and good_rows(3, 1) == good_rows(1, 1)
  })
}

test "a reprint is refused if it's malformed, its label isn't there or the queue is full" {
  with_server(speed: 200, () => {
    print_docks()
    expect send("REPRINT 9 1") == "ERR missing there's no batch 9"
    expect send("REPRINT 1 4") == "ERR missing batch 1 has no label 4"
    expect send("REPRINT 1 0") == "ERR missing batch 1 has no label 0"
    expect send("REPRINT 1") == "ERR syntax REPRINT takes batch number"
    expect send("REPRINT 1 x") == "ERR syntax a number is malformed or too large"
    expect send("REPRINT 1 2 3") == "ERR syntax REPRINT takes batch number"
    expect send("BATCHES") == "OK 1\n1 done template=tag quantity=3 good=3 spoiled=0"

    expect send("OPEN") == "OK"
    expect send("REPRINT 1 1\n".repeat(100)) == List.filled_by(100, i => "OK {i + 2}").join("\n")
    expect send("REPRINT 1 1") == "ERR full too many batches are waiting"
    expect send("CANCEL 2\nREPRINT 1 1") == "OK\nOK 102"
  })
}

test "a jam spoils a reprint like any label, and a spoiled label can't be reprinted" {
  with_server(speed: 200, () => {
    print_docks()
    expect send("REPRINT 1 2") == "OK 2"
    expect send("JAM\nOPEN\nCLOSE") == "OK\nOK\nOK"
    wait(1s)
    expect send("LABELS 2")
      == "OK 2\n1 spoiled position=2 serial=none rows=20\n2 good position=2 serial=none"
    expect send("REPRINT 2 1") == "ERR spoiled that label is spoiled"
    expect send("REPRINT 2 2") == "OK 3"
    wait(1s)
    expect good_rows(3, 1) == good_rows(1, 2)
  })
}

test "a reprint waits behind its original's batch, unless that's canceled" {
  with_server(speed: 200, () => {
    print_docks(roll: 2)
    expect send("REPRINT 1 3") == "ERR missing batch 1 has no label 3"
    is_canceled = each(false, true)
    if is_canceled { expect send("CANCEL 1") == "OK" }
    expect send("REPRINT 1 1") == "OK 2"
    if not is_canceled {
      load_roll(100, 40, 1)
      wait(2s)
      expect send("BATCHES") == """
        OK 2
        1 done template=tag quantity=3 good=3 spoiled=0
        2 queued template=tag quantity=1 good=0 spoiled=0
        """
    }

    load_roll(100, 40, 1)
    wait(2s)
    expect good_rows(2, 1) == good_rows(1, 1)
  })
}

test "a reprint's barcode has its original's position, however many digits that has" {
  with_server(() => {
    expect save_bars(88, `{#} code=128`) == "OK"
    load_roll(88, 20, 1002)
    expect send("PRINT t 1000") == "OK 1"
    wait(30s)
    expect send("REPRINT 1 100\nREPRINT 1 1000") == "OK 2\nOK 3"
    for (batch, position) in [(2, 100), (3, 1000)] {
      expect send("LABELS {batch}") == "OK 1\n1 good position={position} serial=none"
      expect scanner.read_row(good_rows(batch, 1)[0]) == "{position}"
    }
  })
}

test "a label with a serial number can't be reprinted, since two good labels would have it" {
  with_server(speed: 200, () => {
    set_up_carton()
    expect send("PRINT carton 1") == "OK 1"
    expect send("JAM\nOPEN\nCLOSE") == "OK\nOK\nOK"
    wait(3s)
    expect send("REPRINT 1 1") == "ERR spoiled that label is spoiled"
    expect send("REPRINT 1 2")
      == "ERR serials that label has a serial number, which can be on only one good label"
    expect send("BATCHES") == "OK 1\n1 done template=carton quantity=1 good=1 spoiled=1"
    expect send("COUNTERS") == "OK 1\ns next=000000009 left=999999991"
  })
}

// ## Hanging up
// A simulated reset discards unread input, which Linux keeps. So long jobs are in test/hangup.py.

test "a job goes on past fetches and refusals that nobody reads" {
  with_server(() => {
    expect send("TEMPLATE t 80 200\nEND\nPRINT t 1") == "OK\nOK 1"
    load_roll(80, 200, 1)
    wait(1s)
    send_jobs([
      "PRINT t 2\nLABEL 1 1\nPRINT t 3\nLABEL 1 1\nPRINT nope 1\nPRINT t 4\nLABEL 1 1\nPRINT t 5\n",
    ])
    expect quantities() == [1, 2, 3, 4, 5]
  })
}

test "a job runs to its end when its sender never reads, whether or not it hangs up" {
  with_server(() => {
    expect send("TEMPLATE t 812 200\nEND") == "OK"
    load_roll(812, 200, 1)
    expect send("PRINT t 1") == "OK 1"
    wait(1s)
    scenarios.main_host().pause(500ms)  // Otherwise `write_bytes` would read the replies.
    job = "LABEL 1 1\nPRINT t 2\nLABEL 1 1\nPRINT t 3\n"
    expect write_bytes("sender", job, 100ms).bytes().is_empty()
    if each(true, false) { scenarios.close("sender") }
    wait(70s)
    expect quantities() == [1, 2, 3]
  })
}

// ## The order of jobs

fn text_template(name: Str, text: Str) -> Text {
  "TEMPLATE {name} 100 9\nTEXT 0 0 100 9 {text}\nEND\n"
}

test "a job's labels don't get the next job's template" {
  with_server(() => {
    load_roll(100, 9, 1_000)
    count = each(1, 20)
    prints = "PRINT t 1\n".repeat(count)
    send_jobs([text_template("t", "FRAGILE") + prints, text_template("t", "HEAVY") + prints])
    expect List.filled_by(2 * count, i => text_of(i + 1))
      == List<Text>.filled_by(2 * count, i => if i < count { "FRAGILE" } else { "HEAVY" })
  })
}

test "a job can print the last job's template, and batches keep their jobs' order" {
  with_server(() => {
    load_roll(100, 9, 1_000)
    send_jobs(["COUNTER c 001\n{text_template("t", `{#c}`)}", "PRINT t 1\n"])
    expect send("LABELS 1") == "OK 1\n1 good position=1 serial=001"

    expect send(text_template("v", `{n}`)) == "OK"
    prints = List.filled_by(90, i => "PRINT v 1 n={i + 2}\n")
    send_jobs(prints.chunks(3).map(job => job.join("")))
    for batch in 2..=91 { expect text_of(batch) == "{batch}" }
  })
}

// These are the parts of a job, of which only `print` adds a batch.
table Part | lines: Str {
  print    | "PRINT t"
  change   | "CLOSE"
  template | "TEMPLATE u 9 9\nBOX 0 0 9 9\nEND"
  refusal  | "DELETE nope"
  mistake  | "LOAD"
  query    | "BATCHES"
  blank    | ""
}

// What a client that stays connected has sent, without reading a reply.
table Bystander | input: Str {
  idle          | ""
  mid_line      | "CLOSE\nCLO"
  mid_template  | "TEMPLATE w 9 9\nBOX 0 0 9 9\n"
  fetching      | "LABEL 1 1\nLABEL 1 1\nCLOSE\n"
}

test "whatever jobs hold and whoever else is connected, they run promptly and in order" (
  jobs: [[Part; 4]; 4],
  bystanders: [Bystander; 2],
) {
  set_time_limit(120s)
  with_server(() => {
    expect send("TEMPLATE t 812 200\nEND") == "OK"
    load_roll(812, 200, 1)
    expect send("PRINT t 1") == "OK 1"
    wait(1s)
    scenarios.main_host().pause(100ms)
    for i, bystander in bystanders { _ = write_bytes("{i}", bystander.input, 10ms) }
    wait(100ms)

    var texts = List<Text>(), batches = 1
    for job in jobs {
      var text = ""
      for part in job {
        if part is :print { batches += 1 }
        text.add(if part is :print { "{part.lines} {batches}\n" } else { "{part.lines}\n" })
      }

      texts.push(text)
    }

    send_jobs(texts)
    expect quantities() == List.filled_by(batches, i => i + 1)
  })
}

test "jobs keep their order, whichever task runs first" {
  with_server(() => {
    expect send("TEMPLATE t 9 9\nEND") == "OK"
    simulate(only: [], () => send_jobs(["PRINT t 1\nPRINT t 2\n", "PRINT t 3\n", "PRINT t 4\n"]))
    expect quantities() == [1, 2, 3, 4]
  })
}

// ## Refusals that nobody reads

test "PRINT is refused until the connection stores the template that it failed to replace" {
  with_server(() => {
    load_roll(100, 9, 1_000)
    expect send(text_template("t", "OLD") + text_template("other", "OLD")) == "OK\nOK"
    expect send(text_template("t", "Müller")) == "ERR fit field 1: the font has no U+00FC"
    stale = "ERR stale this connection failed to replace template t"
    expect send("PRINT t 1") == stale
    expect send("PRINT other 1") == "OK 1"
    expect send_on("second", "PRINT t 1") == "OK 2"
    expect text_of(2) == "OLD"

    expect send("{text_template("t", "NEW")}PRINT t 1") == "OK\nOK 3"
    expect text_of(3) == "NEW"
    expect send("TEMPLATE t 100\nEND").starts_with("ERR syntax")
    expect send("PRINT t 1") == stale
    expect send(text_template("u", "Müller")).starts_with("ERR fit")
    expect send("PRINT u 1") == "ERR missing there's no template u"
  })
}

// The command and the reason of each refusal that has been logged.
fn logged_refusals(since: scenarios.Checkpoint) -> List<Text> {
  since.log_lines().filter_map(line => {
    words = (try line.cut_text("refused ").1).words().list()
    "{words[0]} {words[1]}"
  })
}

test "a job that's closed unread prints no old template, and its refusals are logged" {
  with_server(() => {
    load_roll(100, 9, 1_000)
    expect send(text_template("t", "OLD") + text_template("other", "OLD")) == "OK\nOK"
    since = checkpoint()
    send_jobs(["{text_template("t", "Müller")}PRINT t 1\n"])
    expect send("BATCHES") == "OK 0"
    expect logged_refusals(since) == ["TEMPLATE: fit", "PRINT: stale"]

    expect send("OPEN") == "OK"
    since_open = checkpoint()
    send_jobs(["PRINT other 1\n".repeat(150)])
    expect quantities().size == 100
    expect logged_refusals(since_open) == List<Text>.filled(50, "PRINT: full")
  })
}

// Each way that a TEMPLATE can be refused with the connection left open. "@" stands for its name.
table Flaw   | lines: Str                           | reason: Str {
  no_height  | "TEMPLATE @ 9"                       | "syntax"
  bad_size   | "TEMPLATE '@' 0 9"                   | "syntax"
  open_quote | "TEMPLATE '@' '9 9"                  | "syntax"
  open_name  | "TEMPLATE '@ 9 9"                    | "syntax"
  bad_field  | "TEMPLATE @ 9 9\nCIRCLE"             | "syntax"
  too_large  | "\tTEMPLATE  @ 9 9\nBOX 0 0 10 9"    | "fit"
  no_counter | "TEMPLATE @ 9 9\nTEXT 0 0 9 9 \{#n}" | "missing"
  full_disk  | "TEMPLATE @ 99 99"                   | "down"
}

type Letter = a | b
type Attempt = store | spoil(Flaw) | delete

test "however a TEMPLATE is refused, just its own connection's PRINT of that name is stale" (
  attempts: [(Letter, Letter, Attempt); 4],
) {
  set_time_limit(120s)
  with_server(() => {
    expect send("TEMPLATE a 9 9\nEND") == "OK"
    var stored = Set.of([Letter.a]), stale = Set<(Letter, Letter)>()
    for (sender, name, attempt) in attempts {
      match attempt {
        :store => {
          expect send_on(sender.name, "TEMPLATE {name.name} 9 9\nEND") == "OK"
          stored.add(name)
          stale.swap_remove((sender, name))
        }
        :spoil(flaw) => {
          if flaw is :full_disk { set_disk_fault(:full) }
          reply = send_on(sender.name, "{flaw.lines.replace("@", name.name)}\nEND")
          expect reply.starts_with("ERR {flaw.reason} ")
          set_disk_fault(:ok)
          if stored.has(name) { stale.add((sender, name)) }
        }
        :delete => {
          _ = send_on(sender.name, "DELETE {name.name}")
          stored.swap_remove(name)
        }
      }

      for asker in Letter.all {
        reply = send_on(asker.name, "PRINT a 1\nPRINT b 1")
        for at, template in Letter.all {
          usual = if stored.has(template) { "OK " } else { "ERR missing " }
          expect reply.lines()[at]
            .starts_with(if stale.has((asker, template)) { "ERR stale " } else { usual })
        }
      }
    }
  })
}

test "a job's malformed template is stale if the job before it stores that name" {
  with_server(() => {
    send_jobs(["OPEN\nTEMPLATE t 9 9\nEND\n", "TEMPLATE t 9\nEND\nPRINT t 1\n"])
    expect send("TEMPLATES\nBATCHES") == "OK 1\nt size=9x9 fields=0\nOK 0"
  })
}

test "every refused change is logged with its command and reason, and no read is" {
  with_server(() => {
    changes: List<Text> = [
      "COUNTER", "TEMPLATE", "DELETE", "PRINT", "REPRINT", "CANCEL", "LOAD", "OPEN", "CLOSE", "JAM",
      "RUNOUT",
    ]
    reads: List<Text> = ["COUNTERS", "TEMPLATES", "BATCHES", "BATCH", "LABELS", "LABEL", "STATUS"]
    (arguments, reason) = each((" '", "syntax"), (" {"x".repeat(5_000)}", "too_long"))
    since = checkpoint()
    for command in changes + reads {
      body = if command == "TEMPLATE" { "\nEND" } else { "" }
      expect send_on(command, "{command}{arguments}{body}").starts_with("ERR {reason} ")
    }

    expect send("TEMPLATE t 9 9\n{"BOX 0 0 9 9\n".repeat(101)}END").starts_with("ERR too_long ")
    expect logged_refusals(since)
      == changes.map(command => "{command}: {reason}") + ["TEMPLATE: too_long"]
  })
}

// ## Many things at once

// The serial numbers of the good labels, in the order that they came out.
fn good_serials(batches: Int) -> List<Text> {
  lines = List
    .filled_by(batches, i => send_on("reader", "LABELS {i + 1}"))
    .join("\n")
    .lines()
    .map(line => copy line)
  lines.filter(line => line.contains(" good ")).map(line => copy (line.cut_last('=').1 else ""))
}

test "clients that print while others cause faults get each serial number once" {
  with_server(speed: 200, () => {
    add_tag("1")
    load_roll(80, 200, 3)
    simulate(only: [], () => {
      _ = tasks.all(
        () => tasks.map_index(3, i => send_on("client-{i}", "PRINT tag 2 to=A")),
        () => tasks.map(["JAM", "RUNOUT", "OPEN"], fault => {
          wait(Duration.from_ms(Sim.below(3000)))
          _ = send_on(fault, fault)
          wait(300ms)
          send_on(fault, "OPEN\nLOAD 80 200 2\nCLOSE")
        }),
      )
    })

    load_roll(80, 200, 9)
    wait(10s)
    expect good_serials(3) == ["1", "2", "3", "4", "5", "6"]
  })
}

// Its runs are short, so it tries many more orders than the one above.
test "a cancellation and a jam that race a label's last step leave no gap or repeat" {
  with_server(speed: 200, () => {
    expect send("COUNTER n 1\nTEMPLATE t 9 30\nTEXT 0 0 9 9 \{#n}\nEND") == "OK\nOK"
    load_roll(9, 30, 9, connection: "operator")
    expect send("PRINT t 1\nPRINT t 1") == "OK 1\nOK 2"
    wait(each(40ms, 50ms, 60ms))  // The first label ends in about 50 ms.
    (cancel, jam) =
      simulate(only: [], () => tasks.all(() => send("CANCEL 1"), () => send_on("operator", "JAM")))
    expect jam == "OK"

    // The second label may have had its first rows by the time of the jam.
    reply = send("BATCH 2\nOPEN\nCLOSE")
    expect [0, 1].any(n => reply == "OK 2 queued template=t quantity=1 good=0 spoiled={n}\nOK\nOK")

    wait(100ms)
    if cancel == "OK" {
      expect good_serials(2) == ["1"]
    } else {
      expect cancel == "ERR ended batch 1 has ended"
      expect good_serials(2) == ["1", "2"]
    }
  })
}

// This runs many times, each with a different fault inside `simulate`: a crash, a power loss, a
// full disk or a failed sync, at each write and sync in turn.
test "whatever fails, a confirmed batch is printed, and each serial number is used once" {
  with_server(speed: 200, () => {
    expect send("COUNTER n 1\nTEMPLATE t 9 40\nTEXT 0 0 9 9 \{#n}\nEND") == "OK\nOK"
    load_roll(9, 40, 9)
    reply = simulate(() => {
      confirmation = send("PRINT t 2")
      wait(200ms)
      _ = send_on("operator", "JAM\nOPEN\nCLOSE")
      wait(300ms)
      confirmation
    })

    expect send_on("after", "OPEN\nCLOSE") == "OK\nOK"
    was_kept = send_on("after", "BATCH 1").starts_with("OK")
    expect was_kept or reply != "OK 1"
    expect send_on("after", "PRINT t 1") == if was_kept { "OK 2" } else { "OK 1" }
    wait(5s)
    restart_after_power_loss()
    expect good_serials(2) == if was_kept { ["1", "2", "3"] } else { ["1"] }
  })
}

test "clients that reprint at once each get their own label, as far as the queue has room" {
  with_server(speed: 200, () => {
    print_docks()
    expect send("OPEN\n{"PRINT tag 1 dock=A\n".repeat(98)}").ends_with("OK 99")
    replies = simulate(only: [], () => tasks.map_index(3, i => send_on("{i}", "REPRINT 1 {i + 1}")))
    expect replies.sorted() == ["ERR full too many batches are waiting", "OK 100", "OK 101"]

    _ = send(List.filled_by(98, i => "CANCEL {i + 2}").join("\n"))
    load_roll(100, 40, 9)
    wait(2s)
    for i, reply in replies {
      batch = reply.strip_prefix("OK ")?.to_int() else continue
      expect send("LABEL {batch} 1") == send("LABEL 1 {i + 1}")
    }
  })
}

// Its runs are short, so it tries many more orders than the one above.
test "a reprint that races its original's cancellation keeps the original's position" {
  with_server(speed: 200, () => {
    expect send("TEMPLATE t 9 9\nEND") == "OK"
    load_roll(9, 9, 2)
    expect send("PRINT t 3") == "OK 1"
    replies = simulate(
      only: [],
      () => tasks.all(() => send("REPRINT 1 2"), () => send_on("operator", "CANCEL 1")),
    )
    expect replies == ("OK 2", "OK")
    load_roll(9, 9, 2)
    expect send("LABELS 2") == "OK 1\n1 good position=2 serial=none"
  })
}

test "whatever fails, a confirmed reprint gives one good label, and leaves its original alone" {
  with_server(speed: 200, () => {
    print_docks()
    original = send("LABEL 1 2")
    reply = simulate(() => {
      confirmation = send("REPRINT 1 2")
      _ = send_on("operator", "JAM\nOPEN\nCLOSE")
      wait(300ms)
      confirmation
    })

    expect send_on("after", "OPEN\nCLOSE") == "OK\nOK"
    wait(5s)
    restart_after_power_loss()
    expect send("LABEL 1 2") == original
    expect send("BATCH 1") == "OK 1 done template=tag quantity=3 good=3 spoiled=0"

    batch = send("BATCH 2")
    if batch.starts_with("ERR missing") {
      expect reply != "OK 2"
    } else {
      spoiled = number_in(batch, "spoiled")
      expect batch == "OK 2 done template=tag quantity=1 good=1 spoiled={spoiled}"
      expect send("LABEL 2 {spoiled + 1}") == original
      expect number_in(send("STATUS"), "left") == 6 - spoiled
    }
  })
}

test "a shutdown doesn't wait for a batch, which goes on after the restart" {
  with_server(speed: 200, () => {
    add_tag("1")
    load_roll(80, 200, 9)
    expect send("PRINT tag 3 to=A") == "OK 1"
    wait(1350ms)
    since = checkpoint()
    send_sigterm()
    expect since.exit_codes() == [0]
    expect checkpoint().at - since.at < 1000

    start([])
    wait(5s)
    expect send_on("after", "BATCH 1") == "OK 1 done template=tag quantity=3 good=3 spoiled=0"
  })
}
