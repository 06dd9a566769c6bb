// What the scenes share. A scene runs the real main on a simulated network, disk and clock.
import server/scenarios { power_loss, start, wait, write_bytes }
import /src/font
import /src/main

// ## The server

// The speed is in rows a second, and a step has a tenth of that. Main's own default is 800.
pub fn with_server(speed: Int? = none, scene: fn()) {
  var settings: List<Text> = ["--listen", "127.0.0.1:8090"]
  if speed is some(rows) { settings += ["--speed", "{rows}"] }
  scenarios.run(main.main, settings: settings.map(setting => setting[..]), scene)
}

// Generated speeds and label heights, which give steps from under a millisecond to a second long.
pub type TestSpeed = Int where 1 <= it <= 2_000
pub type TestHeight = Int where 1 <= it <= 250

pub fn restart_after_power_loss() {
  scenarios.close("client")
  power_loss()
  start([])
}

// ## Sending requests

// Sends a request on the named connection, which stays open. Returns the reply, which is empty if
// there wasn't one. Each call takes 100 ms.
pub fn send_on(connection: Str, request: Str) -> Text {
  write_bytes(connection, "{request}\n", 10s).bytes().utf8_lossy().trim_end()
}

pub fn send(request: Str) -> Text { send_on("client", request) }

// Each job has a connection of its own, which is closed unread before the next is opened. The
// printer is paused meanwhile, or `write_bytes` would read its replies.
pub fn send_jobs(jobs: [Text]) {
  scenarios.main_host().pause(500ms)
  for job in jobs {
    expect write_bytes("sender", job, 10ms).bytes().is_empty()
    scenarios.close("sender")
  }

  wait(2s)
}

// This clears any fault too, so a batch that needs the stock starts to print.
pub fn load_roll(width: Int, height: Int, labels: Int, connection: Str = "client") {
  expect send_on(connection, "OPEN\nLOAD {width} {height} {labels}\nCLOSE") == "OK\nOK\nOK"
}

// ## Reading replies and the log

pub fn number_in(reply: Str, name: Str) -> Int {
  reply.words().filter_map(word => word.strip_prefix("{name}=")?.to_int()).first()
    else panic("the reply has that number")
}

// The quantity of each batch, in the order that they were accepted.
pub fn quantities() -> List<Int> {
  send("BATCHES").lines()[1..].map(it => number_in(it, "quantity"))
}

// The command and the reason of each refusal that has been logged.
pub fn logged_refusals(since: scenarios.Checkpoint) -> List<Text> {
  since.log_lines().filter_map(line => {
    words = (try line.cut_text("refused ").1).words().list()
    "{words[0]} {words[1]}"
  })
}

pub fn good_rows(batch: Int, number: Int) -> List<Text> {
  reply = send("LABEL {batch} {number}")
  lines = reply.lines()
  expect lines[0].starts_with("OK ") and lines[0].contains(" good ")
  lines[1..].map(line => copy line)
}

// Reads a line of text whose characters are in columns from the label's left edge.
pub fn read_text(rows: [Text], scale: Int = 1) -> Text {
  dots = List.filled_by(45, i => (i % 5, i / 5))
  text = List.filled_by(rows[0].size / (6 * scale), column => {
    var found: u8 = '?'
    for character in u8(' ')..='~' {
      is_same = dots.all(((x, y)) => {
        (rows[scale * y][scale * (6 * column + x)] == '#') == font.is_inked(character, x, y)
      })

      if is_same { found = character }
    }

    found
  })

  copy text.utf8_lossy().trim_end()
}

// Reads the top line of a batch's first label.
pub fn text_of(batch: Int) -> Text { read_text(good_rows(batch, 1)) }
