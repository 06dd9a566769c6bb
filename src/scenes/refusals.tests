// Which refusal a change gets, and what follows from one that its sender may never read.
import server/scenarios { checkpoint, set_disk_fault }
import ./fixtures { text_template }
import ./helpers {
  load_roll, logged_refusals, quantities, send, send_jobs, send_on, text_of, with_server,
}

with scenarios

// ## Stale templates and the log

test "PRINT is refused until the connection stores the template that it failed to replace" {
  with_server(() => {
    load_roll(100, 9, 1_000)
    expect send(text_template("t", "OLD") + text_template("other", "OLD")) == "OK\nOK"
    expect send(text_template("t", "Müller")) == "ERR fit field 1: the font has no U+00FC"
    stale = "ERR stale this connection failed to replace template t"
    expect send("PRINT t 1") == stale
    expect send("PRINT other 1") == "OK 1"
    expect send_on("second", "PRINT t 1") == "OK 2"
    expect text_of(2) == "OLD"

    expect send("{text_template("t", "NEW")}PRINT t 1") == "OK\nOK 3"
    expect text_of(3) == "NEW"
    expect send("TEMPLATE t 100\nEND").starts_with("ERR syntax")
    expect send("PRINT t 1") == stale
    expect send(text_template("u", "Müller")).starts_with("ERR fit")
    expect send("PRINT u 1") == "ERR missing there's no template u"
  })
}

test "a job that's closed unread prints no old template, and its refusals are logged" {
  with_server(() => {
    load_roll(100, 9, 1_000)
    expect send(text_template("t", "OLD") + text_template("other", "OLD")) == "OK\nOK"
    since = checkpoint()
    send_jobs(["{text_template("t", "Müller")}PRINT t 1\n"])
    expect send("BATCHES") == "OK 0"
    expect logged_refusals(since) == ["TEMPLATE: fit", "PRINT: stale"]

    expect send("OPEN") == "OK"
    since_open = checkpoint()
    send_jobs(["PRINT other 1\n".repeat(150)])
    expect quantities().size == 100
    expect logged_refusals(since_open) == List<Text>.filled(50, "PRINT: full")
  })
}

// Each way that a TEMPLATE can be refused with the connection left open. "@" stands for its name.
table Flaw   | lines: Str                           | reason: Str {
  no_height  | "TEMPLATE @ 9"                       | "syntax"
  bad_size   | "TEMPLATE '@' 0 9"                   | "syntax"
  open_quote | "TEMPLATE '@' '9 9"                  | "syntax"
  open_name  | "TEMPLATE '@ 9 9"                    | "syntax"
  bad_field  | "TEMPLATE @ 9 9\nCIRCLE"             | "syntax"
  too_large  | "\tTEMPLATE  @ 9 9\nBOX 0 0 10 9"    | "fit"
  no_counter | "TEMPLATE @ 9 9\nTEXT 0 0 9 9 \{#n}" | "missing"
  full_disk  | "TEMPLATE @ 99 99"                   | "down"
}

type Letter = a | b
type Attempt = store | spoil(Flaw) | delete

test "however a TEMPLATE is refused, just its own connection's PRINT of that name is stale" (
  attempts: [(Letter, Letter, Attempt); 4],
) {
  set_time_limit(120s)
  with_server(() => {
    expect send("TEMPLATE a 9 9\nEND") == "OK"
    var stored = Set.of([Letter.a]), stale = Set<(Letter, Letter)>()
    for (sender, name, attempt) in attempts {
      match attempt {
        :store => {
          expect send_on(sender.name, "TEMPLATE {name.name} 9 9\nEND") == "OK"
          stored.add(name)
          stale.swap_remove((sender, name))
        }
        :spoil(flaw) => {
          if flaw is :full_disk { set_disk_fault(:full) }
          reply = send_on(sender.name, "{flaw.lines.replace("@", name.name)}\nEND")
          expect reply.starts_with("ERR {flaw.reason} ")
          set_disk_fault(:ok)
          if stored.has(name) { stale.add((sender, name)) }
        }
        :delete => {
          _ = send_on(sender.name, "DELETE {name.name}")
          stored.swap_remove(name)
        }
      }

      for asker in Letter.all {
        reply = send_on(asker.name, "PRINT a 1\nPRINT b 1")
        for at, template in Letter.all {
          usual = if stored.has(template) { "OK " } else { "ERR missing " }
          expect reply.lines()[at]
            .starts_with(if stale.has((asker, template)) { "ERR stale " } else { usual })
        }
      }
    }
  })
}

test "a job's malformed template is stale if the job before it stores that name" {
  with_server(() => {
    send_jobs(["OPEN\nTEMPLATE t 9 9\nEND\n", "TEMPLATE t 9\nEND\nPRINT t 1\n"])
    expect send("TEMPLATES\nBATCHES") == "OK 1\nt size=9x9 fields=0\nOK 0"
  })
}

test "every refused change is logged with its command and reason, and no read is" {
  with_server(() => {
    changes: List<Text> = [
      "COUNTER", "TEMPLATE", "DELETE", "PRINT", "REPRINT", "CANCEL", "LOAD", "OPEN", "CLOSE", "JAM",
      "RUNOUT",
    ]
    reads: List<Text> = ["COUNTERS", "TEMPLATES", "BATCHES", "BATCH", "LABELS", "LABEL", "STATUS"]
    (arguments, reason) = each((" '", "syntax"), (" {"x".repeat(5_000)}", "too_long"))
    since = checkpoint()
    for command in changes + reads {
      body = if command == "TEMPLATE" { "\nEND" } else { "" }
      expect send_on(command, "{command}{arguments}{body}").starts_with("ERR {reason} ")
    }

    expect send("TEMPLATE t 9 9\n{"BOX 0 0 9 9\n".repeat(101)}END").starts_with("ERR too_long ")
    expect logged_refusals(since)
      == changes.map(command => "{command}: {reason}") + ["TEMPLATE: too_long"]
  })
}

test "a name is stale even if its TEMPLATE line has an open quote, and only syntax comes first" {
  with_server(() => {
    since = checkpoint()
    expect send("TEMPLATE t 9 9\nEND") == "OK"
    expect send("TEMPLATE \"t\" 9 \"9\nEND").starts_with("ERR syntax ")
    expect send("PRINT t 0").starts_with("ERR syntax ")
    expect send("PRINT t 1 x=1").starts_with("ERR stale ")
    expect send_on("second", "TEMPLATE t 9 9\nEND\nPRINT t 1") == "OK\nOK 1"
    expect send("PRINT t 1").starts_with("ERR stale ")
    expect logged_refusals(since)
      == ["TEMPLATE: syntax", "PRINT: syntax", "PRINT: stale", "PRINT: stale"]
  })
}

// ## When several refusals apply

test "a PRINT is refused for its serial numbers, then its values, its fit and a spaced number" {
  with_server(() => {
    expect send("""
      COUNTER c 8
      TEMPLATE t 100 29
      TEXT 0 0 100 9 "7 \{n}\{%}"
      TEXT 0 10 11 9 \{w}
      TEXT 0 20 100 9 \{#c}
      END
      """)
      == "OK\nOK"
    expect send("PRINT t 3 n=1 w=ABC x=1").starts_with("ERR serials ")
    expect send("PRINT t 2 n=1 w=ABC x=1").starts_with("ERR values ")
    expect send("PRINT t 2 n=1 w=ABC").starts_with("ERR fit field 2: ")
    expect send("PRINT t 2 n=1 w=AB").starts_with("ERR fit field 1: ")
    expect send("PRINT t 2 n=A1 w=AB") == "OK 1"
  })
}

test "a full queue is reported only if nothing else is wrong with the batch" {
  with_server(() => {
    load_roll(100, 9, 9)
    expect send("COUNTER c 1\n{text_template("s", `{#c}`)}{text_template("v", `{n}`)}")
      == "OK\nOK\nOK"
    expect send("PRINT s 1\nPRINT v 1 n=A") == "OK 1\nOK 2"
    expect send("OPEN\n{"PRINT v 1 n=A\n".repeat(100)}").ends_with("OK 102")
    for (request, reason) in [
      ("REPRINT 1 2", "missing"),
      ("REPRINT 1 1", "serials"),
      ("REPRINT 2 1", "full"),
      ("PRINT v 1", "values"),
      ("PRINT v 1 n=é", "fit"),
      ("PRINT v 1 n=A", "full"),
    ] {
      expect send(request).starts_with("ERR {reason} ")
    }
  })
}
