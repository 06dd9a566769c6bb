// Jobs whose senders don't read the replies.
import server/scenarios { wait, write_bytes }
import ./fixtures { text_template }
import ./helpers { load_roll, quantities, send, send_jobs, text_of, with_server }

with scenarios

// ## Hanging up
// A simulated reset discards unread input, which Linux keeps. So long jobs are in test/hangup.py.

test "a job goes on past fetches and refusals that nobody reads" {
  with_server(() => {
    expect send("TEMPLATE t 80 200\nEND\nPRINT t 1") == "OK\nOK 1"
    load_roll(80, 200, 1)
    wait(1s)
    send_jobs([
      "PRINT t 2\nLABEL 1 1\nPRINT t 3\nLABEL 1 1\nPRINT nope 1\nPRINT t 4\nLABEL 1 1\nPRINT t 5\n",
    ])
    expect quantities() == [1, 2, 3, 4, 5]
  })
}

test "a job runs to its end when its sender never reads, whether or not it hangs up" {
  with_server(() => {
    expect send("TEMPLATE t 812 200\nEND") == "OK"
    load_roll(812, 200, 1)
    expect send("PRINT t 1") == "OK 1"
    wait(1s)
    scenarios.main_host().pause(500ms)  // Otherwise `write_bytes` would read the replies.
    job = "LABEL 1 1\nPRINT t 2\nLABEL 1 1\nPRINT t 3\n"
    expect write_bytes("sender", job, 100ms).bytes().is_empty()
    if each(true, false) { scenarios.close("sender") }
    wait(70s)
    expect quantities() == [1, 2, 3]
  })
}

// ## The order of jobs

test "a job's labels don't get the next job's template" {
  with_server(() => {
    load_roll(100, 9, 1_000)
    count = each(1, 20)
    prints = "PRINT t 1\n".repeat(count)
    send_jobs([text_template("t", "FRAGILE") + prints, text_template("t", "HEAVY") + prints])
    expect List.filled_by(2 * count, i => text_of(i + 1))
      == List<Text>.filled_by(2 * count, i => if i < count { "FRAGILE" } else { "HEAVY" })
  })
}

test "a job can print the last job's template, and batches keep their jobs' order" {
  with_server(() => {
    load_roll(100, 9, 1_000)
    send_jobs(["COUNTER c 001\n{text_template("t", `{#c}`)}", "PRINT t 1\n"])
    expect send("LABELS 1") == "OK 1\n1 good position=1 serial=001"

    expect send(text_template("v", `{n}`)) == "OK"
    prints = List.filled_by(90, i => "PRINT v 1 n={i + 2}\n")
    send_jobs(prints.chunks(3).map(job => job.join("")))
    for batch in 2..=91 { expect text_of(batch) == "{batch}" }
  })
}

// These are the parts of a job, of which only `print` adds a batch.
table Part | lines: Str {
  print    | "PRINT t"
  change   | "CLOSE"
  template | "TEMPLATE u 9 9\nBOX 0 0 9 9\nEND"
  refusal  | "DELETE nope"
  mistake  | "LOAD"
  query    | "BATCHES"
  blank    | ""
}

// What a client that stays connected has sent, without reading a reply.
table Bystander | input: Str {
  idle          | ""
  mid_line      | "CLOSE\nCLO"
  mid_template  | "TEMPLATE w 9 9\nBOX 0 0 9 9\n"
  fetching      | "LABEL 1 1\nLABEL 1 1\nCLOSE\n"
}

test "whatever jobs hold and whoever else is connected, they run promptly and in order" (
  jobs: [[Part; 4]; 4],
  bystanders: [Bystander; 2],
) {
  set_time_limit(120s)
  with_server(() => {
    expect send("TEMPLATE t 812 200\nEND") == "OK"
    load_roll(812, 200, 1)
    expect send("PRINT t 1") == "OK 1"
    wait(1s)
    scenarios.main_host().pause(100ms)
    for i, bystander in bystanders { _ = write_bytes("{i}", bystander.input, 10ms) }
    wait(100ms)

    var texts = List<Text>(), batches = 1
    for job in jobs {
      var text = ""
      for part in job {
        if part is :print { batches += 1 }
        text.add(if part is :print { "{part.lines} {batches}\n" } else { "{part.lines}\n" })
      }

      texts.push(text)
    }

    send_jobs(texts)
    expect quantities() == List.filled_by(batches, i => i + 1)
  })
}

test "jobs keep their order, whichever task runs first" {
  with_server(() => {
    expect send("TEMPLATE t 9 9\nEND") == "OK"
    simulate(only: [], () => send_jobs(["PRINT t 1\nPRINT t 2\n", "PRINT t 3\n", "PRINT t 4\n"]))
    expect quantities() == [1, 2, 3, 4]
  })
}
