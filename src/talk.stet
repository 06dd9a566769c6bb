// Handles one connection. A write gets its reply only once it's on disk, and a read sees only
// what's on disk.
import error
import net
import server/listener
import server/rules
import ./clients { Client }
import ./commands
import ./fetching
import ./memory
import ./motor { Motor }
import ./protocol { Command, Request }
import ./queries
import ./rejection { Rejection }
import ./state { database }
import ./words { Name }

const max_fields = 100
const max_body_size = 16_384
const too_long_detail = "the request is over the size limit"

pub const options: listener.Options = listener.Options {
  idle_timeout: 5m,
  shutdown_timeout: 4s,
  files_per_connection: 0,
  memory_per_connection: 4 * max_body_size,

  // Otherwise someone who connects to open the head waits behind everyone who's fetching a label.
  queues_new_callers: false,

  // Otherwise jobs that were closed while they waited to be accepted pass for clients that gave up.
  accept_queue_timeout: forever,
}

// The stored templates that a connection has failed to replace, and so mustn't print.
type Stale = Set<Name>

pub fn handle_connection(edit connection: listener.Connection) {
  var client = Client(connection), stale = Stale()
  loop {
    connection.mark_idle()  // A shutdown doesn't wait for a connection that is between requests.
    line = client.read_line(edit connection) catch :too_long {
      end_too_long(edit client, edit connection, copy client.unread(connection))
    }

    if line.trim().is_empty() { continue }
    body = read_body(edit client, edit connection, line) catch :too_long {
      end_too_long(edit client, edit connection, line)
    }

    // Even a malformed change waits, since an earlier job may store the template that it names.
    if protocol.is_change(line) { client.turn.wait() }

    {
      respond(edit client, edit connection, edit stale, protocol.parse(line, body))
    } catch Rejection { reason, detail } {
      log_refusal(line, reason.name, detail)
      if protocol.template_name(line) is some(name) and database.state().templates.has(name) {
        stale.add(name)
      }

      client.send(edit connection, "ERR {reason.name} {detail}\n")

      // The client may be speaking another protocol, so its later lines mustn't run as commands.
      if reason is :unknown { return client.flush(edit connection) }
    }
  }
}

// A job's sender may never read its replies.
fn log_refusal(line: [u8], reason: Str, detail: Str) {
  if protocol.is_change(line) {
    Log.line("refused {protocol.first_word(line)}: {reason} {detail}")
  }
}

fn end_too_long(edit client: Client, edit connection: listener.Connection, line: [u8]) -> never {
  log_refusal(line, "too_long", too_long_detail)
  client.flush(edit connection)
  fail listener.EndReason.too_long
}

// Reads a template's fields, up to its END. Other requests have only their first line.
fn read_body(
  edit client: Client,
  edit connection: listener.Connection,
  first: [u8],
) -> List<List<u8>> {
  if not protocol.has_body(first) { return [] }
  var lines = List<List<u8>>(), size = 0
  loop {
    line = client.read_line(edit connection)
    if line.trim() == "END" { return lines }
    size += line.size + 1
    if not line.trim().is_empty() { lines.push(line) }
    if lines.size > max_fields or size > max_body_size { fail listener.EndReason.too_long }
  }
}

fn respond(
  edit client: Client,
  edit connection: listener.Connection,
  edit stale: Stale,
  request: Request,
) {
  match request {
    :query(_) | :fetch(_) if client.is_gone() => {}  // All that these do is reply.
    :query(query) => {
      reply = queries.run(database.state(), query, Motor.stalled_work())
      client.send(edit connection, "{reply}\n")
    }
    :fetch(key) => fetching.send_label(edit client, edit connection, key)
    :command(:print(name, _, _)) if stale.has(name) =>
      fail Rejection(:stale, "this connection failed to replace template {name}")
    :command(command) => {
      reply = run_command(command)
      if command is :save_template(name, _) { stale.swap_remove(name) }
      client.send(edit connection, "{reply}\n")
    }
  }
}

fn run_command(command: Command) -> Text {
  memory.make_room()
  travel = Motor.travel(Clock.monotonic())
  database.change(
    rules.no_caller(),
    (state, _) => commands.run(edit state, command, travel),
  ) catch error.Error(failure) {
    Log.line("can't save a change: {failure}")
    if failure.had_no_effect() { fail Rejection(:down, "the change couldn't be saved") }
    fail Rejection(:unsure, "the change may or may not have been saved")
  }
}

// The listener calls this whenever a connection ends, unless handle_connection returned normally.
pub fn send_goodbye(socket: net.Conn, reason: listener.EndReason) {
  match reason {
    :full => _ = Net.write(socket, "ERR busy the printer has no room for this connection\n")
    :too_long => _ = Net.write(socket, "ERR too_long {too_long_detail}\n")
    :draining | :idle | :stopped(_) | :closed | :aborted => {}
  }
}
