// Loading paper, queueing and printing batches, and fetching their labels.
import tasks
import server/scenarios { set_disk_fault, wait }
import ./fixtures { add_tag }
import ./helpers { load_roll, send, send_on, with_server }

with scenarios

// ## Paper

test "a roll is loaded with the head open, and opening the head clears a jam" {
  with_server(() => {
    expect send("STATUS") == "OK out_of_paper stock=none left=0 queued=0"
    expect send("LOAD 40 20 5") == "ERR head open the head to load a roll"
    expect send("OPEN\nLOAD 40 20 5\nSTATUS") == "OK\nOK\nOK head_open stock=40x20 left=5 queued=0"
    expect send("LOAD 40 20 0") == "ERR syntax a roll has 1 to 1000000 labels"
    expect send("JAM") == "ERR head paper can't jam while the head is open"
    expect send("CLOSE\nSTATUS") == "OK\nOK idle stock=40x20 left=5 queued=0"
    expect send("JAM\nCLOSE\nSTATUS") == "OK\nOK\nOK jammed stock=40x20 left=5 queued=0"
    expect send("OPEN\nCLOSE\nSTATUS") == "OK\nOK\nOK idle stock=40x20 left=5 queued=0"
    expect send("RUNOUT\nSTATUS") == "OK\nOK out_of_paper stock=none left=0 queued=0"
  })
}

// ## Batches

test "a batch is refused whole if any of its labels couldn't be drawn" {
  with_server(() => {
    add_tag("001")
    expect send("PRINT tag 10 to=Anna")
      == "ERR fit field 2: a word needs 6 columns, and there's room for 5"
    expect send("PRINT tag 1") == "ERR values field 2: to has no value"
    expect send("PRINT tag 1 to=A too=B") == "ERR values the template has no value too"
    expect send("PRINT tag 0 to=A") == "ERR syntax a batch has 1 to 10000 labels"
    expect send("PRINT tab 1") == "ERR missing there's no template tab"
    expect send("PRINT tag 9 to=Anna") == "OK 1"
    expect send("BATCHES") == "OK 1\n1 queued template=tag quantity=9 good=0 spoiled=0"
  })
}

test "the last serial numbers are promised to only one client, until it cancels" {
  with_server(() => {
    add_tag("95")
    replies = simulate(only: [], () => tasks.map_index(2, i => send_on("{i}", "PRINT tag 3 to=A")))
    expect replies.sorted() == ["ERR serials counter n has room for 2 more", "OK 1"]

    expect send("CANCEL 1") == "OK"
    expect send("CANCEL 1") == "ERR ended batch 1 has ended"
    expect send("CANCEL 2") == "ERR missing there's no batch 2"
    expect send("BATCH 1") == "OK 1 canceled template=tag quantity=3 good=0 spoiled=0"
    expect send("PRINT tag 5 to=A") == "OK 2"
    expect send("STATUS") == "OK out_of_paper stock=none left=0 queued=1 batch=2 needs=80x200 row=0"
  })
}

test "the queue has room for a hundred batches" {
  with_server(() => {
    expect send("TEMPLATE blank 9 9\nEND") == "OK"
    expect send("PRINT blank 1\n".repeat(101))
      .ends_with("OK 100\nERR full too many batches are waiting")
  })
}

// ## Printing

test "labels come out at the printer's speed, and counting goes on after an empty roll" {
  with_server(speed: 200, () => {
    add_tag("098")
    load_roll(80, 200, 2)
    expect send("PRINT tag 3 to=A") == "OK 1"
    wait(1350ms)
    expect send("STATUS") == "OK printing stock=80x200 left=1 queued=1 batch=1 needs=80x200 row=80"
    wait(10s)
    expect send("STATUS") == "OK out_of_paper stock=none left=0 queued=1 batch=1 needs=80x200 row=0"

    load_roll(80, 200, 5)
    wait(10s)
    expect send("STATUS") == "OK idle stock=80x200 left=4 queued=0"
    expect send("LABELS 1") == """
      OK 3
      1 good position=1 serial=098
      2 good position=2 serial=099
      3 good position=3 serial=100
      """
  })
}

test "a fault spoils the label under the head, and its number goes on the next good one" {
  with_server(speed: 200, () => {
    add_tag("7")
    load_roll(80, 200, 9)
    expect send("PRINT tag 3 to=A") == "OK 1"
    wait(1350ms)
    expect send(each("OPEN", "JAM", "RUNOUT")) == "OK"
    wait(10s)
    expect send("BATCH 1") == "OK 1 queued template=tag quantity=3 good=1 spoiled=1"

    load_roll(80, 200, 9)
    wait(10s)
    expect send("LABELS 1") == """
      OK 4
      1 good position=1 serial=7
      2 spoiled position=2 serial=8 rows=91
      3 good position=2 serial=8
      4 good position=3 serial=9
      """
    expect send("COUNTERS") == "OK 1\nn next=none left=0"
  })
}

test "a batch waits for the right stock, and so do those behind it" {
  with_server(speed: 200, () => {
    add_tag("1")
    expect send("TEMPLATE wide 81 200\nEND\nPRINT wide 1\nPRINT tag 1 to=A") == "OK\nOK 1\nOK 2"
    load_roll(80, 200, 9)
    wait(10s)
    expect send("STATUS")
      == "OK wrong_stock stock=80x200 left=9 queued=2 batch=1 needs=81x200 row=0"
    expect send("CANCEL 1") == "OK"
    wait(10s)
    expect send("LABELS 1\nLABELS 2") == "OK 0\nOK 1\n1 good position=1 serial=1"
  })
}

test "canceling a batch partway leaves no gap in the serial numbers" {
  with_server(speed: 200, () => {
    add_tag("1")
    load_roll(80, 200, 9)
    expect send("PRINT tag 5 to=A\nPRINT tag 1 to=B") == "OK 1\nOK 2"
    wait(1350ms)
    expect send("CANCEL 1") == "OK"
    wait(10s)
    expect send("LABELS 1")
      == "OK 2\n1 good position=1 serial=1\n2 spoiled position=2 serial=2 rows=91"
    expect send("LABELS 2") == "OK 1\n1 good position=1 serial=2"
  })
}

test "printing stops while the disk is full, and goes on by itself" {
  with_server(speed: 200, () => {
    add_tag("1")
    load_roll(80, 200, 9)
    expect send("PRINT tag 1 to=A") == "OK 1"
    set_disk_fault(:full)
    wait(10s)
    expect send("LABELS 1") == "OK 0"
    expect send("STATUS") == "OK stalled stock=80x200 left=9 queued=1 batch=1 needs=80x200 row=20"
    expect send("OPEN") == "ERR down the change couldn't be saved"
    set_disk_fault(:ok)
    wait(10s)
    expect send("LABELS 1") == "OK 1\n1 good position=1 serial=1"
  })
}

// ## Fetching labels

test "a label shows its own number, and the template as it was when the batch was accepted" {
  with_server(speed: 200, () => {
    expect send("COUNTER n 09\nTEMPLATE t 23 9\nTEXT 0 0 23 9 \{to}\{#n}\{#}\nEND") == "OK\nOK"
    expect send("PRINT t 2 to=p\nTEMPLATE t 9 9\nEND\nDELETE t") == "OK 1\nOK\nOK"
    expect send("LABEL 1 1") == "ERR missing batch 1 has no label 1"
    load_roll(23, 9, 2)
    wait(1s)
    expect send("LABEL 1 2") == """
      OK 9 size=23x9 good position=2 serial=10
      ........#....###...###.
      .......##...#...#.#...#
      ####....#...#..##.....#
      #...#...#...#.#.#....#.
      #...#...#...##..#...#..
      #...#...#...#...#..#...
      ####...###...###..#####
      #......................
      #......................
      """
  })
}

test "a spoiled label is blank from the row where it was stopped" {
  with_server(speed: 200, () => {
    expect send("TEMPLATE solid 80 200\nBOX 0 0 80 200 line=40\nEND") == "OK"
    load_roll(80, 200, 1)
    expect send("PRINT solid 1") == "OK 1"
    wait(150ms)
    expect send("JAM") == "OK"
    rows = List.filled(50, "#".repeat(80)) + List.filled(150, ".".repeat(80))
    expect send("LABEL 1 1")
      == "OK 200 size=80x200 spoiled position=1 serial=none rows=50\n{rows.join("\n")}"
  })
}
