// Handles one connection. A write gets its reply only once it's on disk, and a read sees only
// what's on disk.
import cores
import error
import net
import server/listener
import server/rules
import ./batches { LabelKey }
import ./clients { Client }
import ./commands
import ./motor { Motor }
import ./protocol { Command, Request }
import ./queries
import ./rejection { Rejection }
import ./state { database }

const max_fields = 100
const max_body_size = 16_384

pub const options: listener.Options = listener.Options {
  idle_timeout: 5m,
  shutdown_timeout: 4s,
  files_per_connection: 0,
  memory_per_connection: 4 * max_body_size,

  // Otherwise someone who connects to open the head waits behind everyone who's fetching a label.
  queues_new_callers: false,

  // Otherwise jobs that were closed while they waited to be accepted pass for clients that gave up.
  accept_queue_timeout: forever,
}

pub fn handle_connection(edit connection: listener.Connection) {
  var client = Client(connection)
  answer_requests(edit client, edit connection) catch :too_long {
    client.flush(edit connection)
    fail listener.EndReason.too_long
  }

  client.flush(edit connection)
}

fn answer_requests(edit client: Client, edit connection: listener.Connection) {
  loop {
    connection.mark_idle()  // A shutdown doesn't wait for a connection that is between requests.
    line = client.read_line(edit connection)
    if line.trim().is_empty() { continue }

    body = if protocol.has_body(line) { read_body(edit client, edit connection) } else { [] }
    respond(edit client, edit connection, protocol.parse(line, body)) catch Rejection(rejection) {
      client.send(edit connection, "ERR {rejection.reason.name} {rejection.detail}\n")

      // The client may be speaking another protocol, so its later lines mustn't run as commands.
      if rejection.reason is :unknown { return }
    }
  }
}

// Reads a template's fields, up to its END.
fn read_body(edit client: Client, edit connection: listener.Connection) -> List<List<u8>> {
  var lines = List<List<u8>>(), size = 0
  loop {
    line = client.read_line(edit connection)
    if line.trim() == "END" { return lines }
    size += line.size + 1
    if not line.trim().is_empty() { lines.push(line) }
    if lines.size > max_fields or size > max_body_size { fail listener.EndReason.too_long }
  }
}

fn respond(edit client: Client, edit connection: listener.Connection, request: Request) {
  match request {
    :query(_) | :fetch(_) if client.is_gone() => {}  // All that these do is reply.
    :query(query) => {
      reply = queries.run(database.state(), query, Motor.stalled_work())
      client.send(edit connection, "{reply}\n")
    }
    :fetch(key) => send_label(edit client, edit connection, key)
    :command(command) => {
      client.turn.wait()
      client.send(edit connection, "{run_command(command)}\n")
    }
  }
}

fn run_command(command: Command) -> Text {
  travel = Motor.travel(Clock.monotonic())
  database.change(
    rules.no_caller(),
    (state, _) => commands.run(edit state, command, travel),
  ) catch error.Error(failure) {
    Log.line("can't save a change: {failure}")
    if failure.had_no_effect() { fail Rejection(:down, "the change couldn't be saved") }
    fail Rejection(:unsure, "the change may or may not have been saved")
  }
}

fn send_label(edit client: Client, edit connection: listener.Connection, key: LabelKey) {
  _aside = client.turn.step_aside(:fetching)
  state = database.state()
  label = state.label(key)
  layout = state.lay_out(key.0, label)
  extent = layout.extent
  heading = "OK {extent.height} size={extent.describe()} {queries.describe_label(state, label)}\n"

  // A large, crowded label takes long enough to draw that it would hold up the paper, and any
  // replies that `send` has held back.
  client.flush(edit connection)
  client.reserve_memory(edit connection, extent.width * extent.height)
  if client.is_gone() { return }
  dots = cores.compute(() => Frozen.of(label.draw(layout))) else fail listener.EndReason.full

  client.send(edit connection, heading)
  for row in dots.rows {
    client.send(edit connection, row)
    client.send(edit connection, "\n")
  }
}

// The listener calls this whenever a connection ends, unless handle_connection returned normally.
pub fn send_goodbye(socket: net.Conn, reason: listener.EndReason) {
  match reason {
    :full => _ = Net.write(socket, "ERR busy the printer has no room for this connection\n")
    :too_long => _ = Net.write(socket, "ERR too_long the request is over the size limit\n")
    :draining | :idle | :stopped(_) | :closed | :aborted => {}
  }
}
