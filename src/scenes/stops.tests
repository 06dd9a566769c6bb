// What a fault, a cancellation or a full disk does to the label under the head.
import tasks
import server/scenarios { power_loss, set_disk_fault, start, wait }
import ./helpers { TestHeight, TestSpeed, load_roll, number_in, send, send_on, with_server }

with scenarios

// ## Where a fault stops the paper

// Adds the counter n and the template t, which shows it, and loads ten labels for it.
fn set_up_numbered(height: Int) {
  expect send("COUNTER n 041\nTEMPLATE t 100 {height}\nTEXT 0 0 100 9 \{#n}\nEND") == "OK\nOK"
  load_roll(100, height, 10)
}

// Sends a second request this long after the first, which may be sooner than `send` returns.
fn send_apart(first: Str, delay: Duration, second: Str) {
  replies = tasks.all(
    () => send(first),
    () => {
      _ = tasks.sleep(delay)
      send_on("operator", second)
    },
  )
  expect replies.0.starts_with("OK") and replies.1.starts_with("OK")
}

test "a jam spoils a label that takes a single step" {
  with_server(() => {
    set_up_numbered(80)
    send_apart("PRINT t 2", 50ms, "JAM")
    expect send("OPEN\nCLOSE") == "OK\nOK"
    wait(1s)
    rows = number_in(send("LABELS 1"), "rows")
    expect 32 <= rows <= 48
    expect send("LABELS 1") == """
      OK 3
      1 spoiled position=1 serial=041 rows={rows}
      2 good position=1 serial=041
      3 good position=2 serial=042
      """
    expect send("STATUS") == "OK idle stock=100x80 left=7 queued=0"
  })
}

test "a cancellation stops the paper between two steps" {
  with_server(() => {
    set_up_numbered(200)
    send_apart("PRINT t 2", 150ms, "CANCEL 1")
    rows = number_in(send("LABELS 1"), "rows")
    expect 112 <= rows <= 128
    expect send("LABELS 1") == "OK 1\n1 spoiled position=1 serial=041 rows={rows}"
    expect send("COUNTERS") == "OK 1\nn next=041 left=959"
  })
}

test "canceling a batch that waits spoils nothing" {
  with_server(() => {
    set_up_numbered(200)
    send_apart("PRINT t 2\nPRINT t 1", 150ms, "CANCEL 2")
    wait(1s)
    expect send("BATCH 1\nLABELS 2") == "OK 1 done template=t quantity=2 good=2 spoiled=0\nOK 0"
  })
}

test "a jam before the first whole row spoils nothing, however long it lasts" {
  with_server(speed: 1, () => {
    set_up_numbered(80)
    send_apart("PRINT t 1", 500ms, "JAM")
    expect send("LABELS 1") == "OK 0"
    wait(5s)
    expect send("OPEN\nLABELS 1") == "OK\nOK 0"
    expect number_in(send("STATUS"), "left") == 10
  })
}

table Stop | request: Str {
  open     | "OPEN"
  jam      | "JAM"
  run_out  | "RUNOUT"
  cancel   | "CANCEL 1"
}

type TestDelay = Int where 1 <= it <= 400  // In milliseconds. At 0, either may come first.

// The rows on all of batch 1's labels.
fn rows_printed(height: Int) -> Int {
  send("LABELS 1").lines()[1..].sum(label => {
    if label.contains(" good ") { return height }
    expect 0 < number_in(label, "rows") < height
    number_in(label, "rows")
  })
}

test "wherever the paper is stopped, it has the rows for just the time that it could move" (
  speed: TestSpeed,
  height: TestHeight,
  stops: [(TestDelay, Stop); 2],
) {
  set_time_limit(120s)
  with_server(speed, () => {
    expect send("TEMPLATE t 9 {height}\nEND\nPRINT t 9999") == "OK\nOK 1"
    for (delay, stop) in stops {
      earlier = rows_printed(height)
      load_roll(10, height, 9999)  // the wrong stock
      expect send("OPEN\nLOAD 9 {height} 9999") == "OK\nOK"
      send_apart("CLOSE", delay * 1ms, stop.request)

      // That's to within 10 ms. The simulated disk can save 250 labels a second.
      rows = rows_printed(height) - earlier
      expect min(speed, 250 * height) * (delay - 10) / 1000 <= rows <= speed * (delay + 10) / 1000
      if stop is :cancel { break }
    }
  })
}

test "the paper's movement while a step is being saved counts too" {
  with_server(() => {
    height = each(80, 200)
    set_up_numbered(height)
    expect send("PRINT t 9") == "OK 1"
    wait(50ms)
    set_disk_fault(:slow(50ms))
    wait(95ms)  // The second step ended 45 ms ago.
    expect send(each(Stop.all).request) == "OK"
    expect 188 <= rows_printed(height) <= 204
  })
}

test "faults and a cancellation that come at once spoil just one label" {
  with_server(speed: 20, () => {
    set_up_numbered(80)
    expect send("PRINT t 1\nPRINT t 1") == "OK 1\nOK 2"
    wait(each(70ms, 95ms))  // A step has two rows, and the paper is partway through its second.
    jobs = ["OPEN\nCLOSE\nOPEN", "CANCEL 1", "RUNOUT"]
    _ = simulate(only: [], () => tasks.map_index(3, i => send_on("{i}", jobs[i])))
    expect send("BATCHES").lines()[1..].map(batch => number_in(batch, "spoiled")) == [1, 0]
  })
}

test "time when the printer was off, or couldn't save, counts for no rows" {
  with_server(() => {
    set_up_numbered(800)
    expect send("PRINT t 1") == "OK 1"
    wait(50ms)
    var time_on = 0s
    if each(true, false) {
      set_disk_fault(:full)
      wait(500ms)
      set_disk_fault(:ok)
    } else {
      scenarios.close("client")
      power_loss()
      wait(5s)
      started = Clock.monotonic()
      start([])  // This returns some time after the paper has started.
      time_on = Clock.monotonic() - started
    }

    expect send("JAM") == "OK"
    expect 80 <= rows_printed(800) <= 80 + 800 * (time_on.ms() + 10) / 1000
  })
}

// ## Stalls

fn status_is(word: Str) -> Bool { send("STATUS").starts_with("OK {word} ") }

test "STATUS says stalled while progress can't be saved, and a stall spoils nothing" {
  with_server(() => {
    set_up_numbered(800)
    expect send("PRINT t 2") == "OK 1"
    wait(250ms)
    set_disk_fault(:full)
    wait(100ms)
    for _ in 0..49 {
      expect send("STATUS")
        == "OK stalled stock=100x800 left=10 queued=1 batch=1 needs=100x800 row=240"
    }

    set_disk_fault(:ok)
    expect scenarios.becomes_true(2s, () => status_is("printing"))
    expect scenarios.becomes_true(2s, () => status_is("idle"))
    expect send("BATCH 1") == "OK 1 done template=t quantity=2 good=2 spoiled=0"
  })
}

type Upset = fill_disk | free_disk | clear_jam | replace_batch | pause(TestDelay)

test "whatever has happened, STATUS says printing just when the paper moves" (upsets: [Upset; 5]) {
  set_time_limit(120s)
  with_server(() => {
    set_up_numbered(2_400)
    expect send("PRINT t 9") == "OK 1"
    var is_full = false
    for upset in upsets {
      match upset {
        :fill_disk | :free_disk => {
          is_full = upset is :fill_disk
          set_disk_fault(if is_full { :full } else { :ok }, optional: true)
        }
        :clear_jam => _ = send("JAM\nOPEN\nCLOSE")
        :replace_batch => _ = send("CANCEL {number_in(send("STATUS"), "batch")}\nPRINT t 9")
        :pause(delay) => wait(delay * 3ms)
      }

      // More than a step passes between the two.
      earlier = send("STATUS")
      wait(20ms)
      status = send("STATUS")
      has_moved = number_in(status, "row") != number_in(earlier, "row")
      expect status.starts_with(
        if has_moved and not is_full { "OK printing" } else { "OK stalled" }
      )
    }

    set_disk_fault(:ok)
    expect scenarios.becomes_true(2s, () => status_is("printing"))
  })
}
