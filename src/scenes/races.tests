// Serial numbers, when several clients act at once or the machine fails.
import sim
import tasks
import server/scenarios { wait }
import ./fixtures { add_tag }
import ./helpers { load_roll, restart_after_power_loss, send, send_on, with_server }

with scenarios

// The serial numbers of the good labels, in the order that they came out.
fn good_serials(batches: Int) -> List<Text> {
  lines = List
    .filled_by(batches, i => send_on("reader", "LABELS {i + 1}"))
    .join("\n")
    .lines()
    .map(line => copy line)
  lines.filter(line => line.contains(" good ")).map(line => copy (line.cut_last('=').1 else ""))
}

test "clients that print while others cause faults get each serial number once" {
  with_server(speed: 200, () => {
    add_tag("1")
    load_roll(80, 200, 3)
    simulate(only: [], () => {
      _ = tasks.all(
        () => tasks.map_index(3, i => send_on("client-{i}", "PRINT tag 2 to=A")),
        () => tasks.map(["JAM", "RUNOUT", "OPEN"], fault => {
          wait(Duration.from_ms(Sim.below(3000)))
          _ = send_on(fault, fault)
          wait(300ms)
          send_on(fault, "OPEN\nLOAD 80 200 2\nCLOSE")
        }),
      )
    })

    load_roll(80, 200, 9)
    wait(10s)
    expect good_serials(3) == ["1", "2", "3", "4", "5", "6"]
  })
}

// Its runs are short, so it tries many more orders than the one above.
test "a cancellation and a jam that race a label's last step leave no gap or repeat" {
  with_server(speed: 200, () => {
    expect send("COUNTER n 1\nTEMPLATE t 9 30\nTEXT 0 0 9 9 \{#n}\nEND") == "OK\nOK"
    load_roll(9, 30, 9, connection: "operator")
    expect send("PRINT t 1\nPRINT t 1") == "OK 1\nOK 2"
    wait(each(40ms, 50ms, 60ms))  // The first label ends in about 50 ms.
    (cancel, jam) =
      simulate(only: [], () => tasks.all(() => send("CANCEL 1"), () => send_on("operator", "JAM")))
    expect jam == "OK"

    // The second label may have had its first rows by the time of the jam.
    reply = send("BATCH 2\nOPEN\nCLOSE")
    expect [0, 1].any(n => reply == "OK 2 queued template=t quantity=1 good=0 spoiled={n}\nOK\nOK")

    wait(100ms)
    if cancel == "OK" {
      expect good_serials(2) == ["1"]
    } else {
      expect cancel == "ERR ended batch 1 has ended"
      expect good_serials(2) == ["1", "2"]
    }
  })
}

// This runs many times, each with a different fault inside `simulate`: a crash, a power loss, a
// full disk or a failed sync, at each write and sync in turn.
test "whatever fails, a confirmed batch is printed, and each serial number is used once" {
  with_server(speed: 200, () => {
    expect send("COUNTER n 1\nTEMPLATE t 9 40\nTEXT 0 0 9 9 \{#n}\nEND") == "OK\nOK"
    load_roll(9, 40, 9)
    reply = simulate(() => {
      confirmation = send("PRINT t 2")
      wait(200ms)
      _ = send_on("operator", "JAM\nOPEN\nCLOSE")
      wait(300ms)
      confirmation
    })

    expect send_on("after", "OPEN\nCLOSE") == "OK\nOK"
    was_kept = send_on("after", "BATCH 1").starts_with("OK")
    expect was_kept or reply != "OK 1"
    expect send_on("after", "PRINT t 1") == if was_kept { "OK 2" } else { "OK 1" }
    wait(5s)
    restart_after_power_loss()
    expect good_serials(2) == if was_kept { ["1", "2", "3"] } else { ["1"] }
  })
}
