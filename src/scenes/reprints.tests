// Printing one label again.
import tasks
import server/scenarios { wait }
import /src/scanner
import ./fixtures { save_bars, set_up_carton }
import ./helpers {
  good_rows, load_roll, number_in, read_text, restart_after_power_loss, send, send_on, with_server,
}

with scenarios

// Stores the template tag, and has batch 1 print three of it, as far as a roll of this size lasts.
// At a speed of 200, one takes 200 ms.
fn print_docks(roll: Int = 10) {
  expect send("""
    TEMPLATE tag 100 40
    TEXT 0 0 100 9 "\{dock} \{#} of 3"
    BARS 0 10 100 30 "\{dock}-\{#}" code=128
    END
    PRINT tag 3 dock=B7
    """)
    == "OK\nOK 1"
  load_roll(100, 40, roll)
  wait(2s)
}

test "a reprint is a batch of one label that's the same as its original" {
  with_server(speed: 200, () => {
    print_docks()
    original = good_rows(1, 2)
    expect scanner.read_row(original[10]) == "B7-2"
    expect read_text(original) == "B7 2 of 3"

    expect send("REPRINT 1 2") == "OK 2"
    wait(1s)
    expect send("BATCH 2") == "OK 2 done template=tag quantity=1 good=1 spoiled=0"
    expect send("LABELS 2") == "OK 1\n1 good position=2 serial=none"
    expect good_rows(2, 1) == original and good_rows(1, 2) == original
    expect send("BATCH 1") == "OK 1 done template=tag quantity=3 good=3 spoiled=0"
    expect send("STATUS") == "OK idle stock=100x40 left=6 queued=0"

    expect send("REPRINT 2 1") == "OK 3"
    wait(1s)
    expect send("LABEL 3 1") == send("LABEL 1 2")
  })
}

test "a reprint needs its original's stock, and outlasts its template and a restart" {
  with_server(speed: 200, () => {
    print_docks()
    expect send("TEMPLATE tag 60 20\nBOX 0 0 60 20\nEND") == "OK"
    load_roll(60, 20, 5)
    expect send("REPRINT 1 3") == "OK 2"
    expect send("STATUS") == "OK wrong_stock stock=60x20 left=5 queued=1 batch=2 needs=100x40 row=0"
    expect send("DELETE tag\nREPRINT 1 1") == "OK\nOK 3"

    restart_after_power_loss()
    load_roll(100, 40, 10)
    wait(2s)
    expect good_rows(2, 1) == good_rows(1, 3) and good_rows(3, 1) == good_rows(1, 1)
  })
}

test "a reprint is refused if it's malformed, its label isn't there or the queue is full" {
  with_server(speed: 200, () => {
    print_docks()
    expect send("REPRINT 9 1") == "ERR missing there's no batch 9"
    expect send("REPRINT 1 4") == "ERR missing batch 1 has no label 4"
    expect send("REPRINT 1 0") == "ERR missing batch 1 has no label 0"
    expect send("REPRINT 1") == "ERR syntax REPRINT takes batch number"
    expect send("REPRINT 1 x") == "ERR syntax a number is malformed or too large"
    expect send("REPRINT 1 2 3") == "ERR syntax REPRINT takes batch number"
    expect send("BATCHES") == "OK 1\n1 done template=tag quantity=3 good=3 spoiled=0"

    expect send("OPEN") == "OK"
    expect send("REPRINT 1 1\n".repeat(100)) == List.filled_by(100, i => "OK {i + 2}").join("\n")
    expect send("REPRINT 1 1") == "ERR full too many batches are waiting"
    expect send("CANCEL 2\nREPRINT 1 1") == "OK\nOK 102"
  })
}

test "a jam spoils a reprint like any label, and a spoiled label can't be reprinted" {
  with_server(speed: 200, () => {
    print_docks()
    expect send("REPRINT 1 2") == "OK 2"
    expect send("JAM\nOPEN\nCLOSE") == "OK\nOK\nOK"
    wait(1s)
    expect send("LABELS 2")
      == "OK 2\n1 spoiled position=2 serial=none rows=20\n2 good position=2 serial=none"
    expect send("REPRINT 2 1") == "ERR spoiled that label is spoiled"
    expect send("REPRINT 2 2") == "OK 3"
    wait(1s)
    expect good_rows(3, 1) == good_rows(1, 2)
  })
}

test "a reprint waits behind its original's batch, unless that's canceled" {
  with_server(speed: 200, () => {
    print_docks(roll: 2)
    expect send("REPRINT 1 3") == "ERR missing batch 1 has no label 3"
    is_canceled = each(false, true)
    if is_canceled { expect send("CANCEL 1") == "OK" }
    expect send("REPRINT 1 1") == "OK 2"
    if not is_canceled {
      load_roll(100, 40, 1)
      wait(2s)
      expect send("BATCHES") == """
        OK 2
        1 done template=tag quantity=3 good=3 spoiled=0
        2 queued template=tag quantity=1 good=0 spoiled=0
        """
    }

    load_roll(100, 40, 1)
    wait(2s)
    expect good_rows(2, 1) == good_rows(1, 1)
  })
}

test "a reprint's barcode has its original's position, however many digits that has" {
  with_server(() => {
    expect save_bars(88, `{#} code=128`) == "OK"
    load_roll(88, 20, 1002)
    expect send("PRINT t 1000") == "OK 1"
    wait(30s)
    expect send("REPRINT 1 100\nREPRINT 1 1000") == "OK 2\nOK 3"
    for (batch, position) in [(2, 100), (3, 1000)] {
      expect send("LABELS {batch}") == "OK 1\n1 good position={position} serial=none"
      expect scanner.read_row(good_rows(batch, 1)[0]) == "{position}"
    }
  })
}

test "a label with a serial number can't be reprinted, since two good labels would have it" {
  with_server(speed: 200, () => {
    set_up_carton()
    expect send("PRINT carton 1") == "OK 1"
    expect send("JAM\nOPEN\nCLOSE") == "OK\nOK\nOK"
    wait(3s)
    expect send("REPRINT 1 1") == "ERR spoiled that label is spoiled"
    expect send("REPRINT 1 2")
      == "ERR serials that label has a serial number, which can be on only one good label"
    expect send("BATCHES") == "OK 1\n1 done template=carton quantity=1 good=1 spoiled=1"
    expect send("COUNTERS") == "OK 1\ns next=000000009 left=999999991"
  })
}

// ## Races and failures

test "clients that reprint at once each get their own label, as far as the queue has room" {
  with_server(speed: 200, () => {
    print_docks()
    expect send("OPEN\n{"PRINT tag 1 dock=A\n".repeat(98)}").ends_with("OK 99")
    replies = simulate(only: [], () => tasks.map_index(3, i => send_on("{i}", "REPRINT 1 {i + 1}")))
    expect replies.sorted() == ["ERR full too many batches are waiting", "OK 100", "OK 101"]

    _ = send(List.filled_by(98, i => "CANCEL {i + 2}").join("\n"))
    load_roll(100, 40, 9)
    wait(2s)
    for i, reply in replies {
      batch = reply.strip_prefix("OK ")?.to_int() else continue
      expect send("LABEL {batch} 1") == send("LABEL 1 {i + 1}")
    }
  })
}

// Its runs are short, so it tries many more orders than the one above.
test "a reprint that races its original's cancellation keeps the original's position" {
  with_server(speed: 200, () => {
    expect send("TEMPLATE t 9 9\nEND") == "OK"
    load_roll(9, 9, 2)
    expect send("PRINT t 3") == "OK 1"
    replies = simulate(
      only: [],
      () => tasks.all(() => send("REPRINT 1 2"), () => send_on("operator", "CANCEL 1")),
    )
    expect replies == ("OK 2", "OK")
    load_roll(9, 9, 2)
    expect send("LABELS 2") == "OK 1\n1 good position=2 serial=none"
  })
}

test "whatever fails, a confirmed reprint gives one good label, and leaves its original alone" {
  with_server(speed: 200, () => {
    print_docks()
    original = send("LABEL 1 2")
    reply = simulate(() => {
      confirmation = send("REPRINT 1 2")
      _ = send_on("operator", "JAM\nOPEN\nCLOSE")
      wait(300ms)
      confirmation
    })

    expect send_on("after", "OPEN\nCLOSE") == "OK\nOK"
    wait(5s)
    restart_after_power_loss()
    expect send("LABEL 1 2") == original
    expect send("BATCH 1") == "OK 1 done template=tag quantity=3 good=3 spoiled=0"

    batch = send("BATCH 2")
    if batch.starts_with("ERR missing") {
      expect reply != "OK 2"
    } else {
      spoiled = number_in(batch, "spoiled")
      expect batch == "OK 2 done template=tag quantity=1 good=1 spoiled={spoiled}"
      expect send("LABEL 2 {spoiled + 1}") == original
      expect number_in(send("STATUS"), "left") == 6 - spoiled
    }
  })
}
