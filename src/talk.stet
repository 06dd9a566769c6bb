// Handles one connection. A write gets its reply only once it's on disk, and a read sees only
// what's on disk.
import error
import net
import server/listener { Connection }
import ./clients { Client }
import ./commands
import ./fetching
import ./motor { Motor }
import ./protocol { ChangeVerb, Command, Read, Verb }
import ./queries
import ./rejection { Rejection }
import ./saving
import ./stale { Stale }
import ./state { database }
import ./words { Line }

const max_fields = 100
const max_body_size = 16_384
const too_long_detail = "the request is over the size limit"

pub const options: listener.Options = listener.Options {
  idle_timeout: 5m,
  shutdown_timeout: 4s,
  files_per_connection: 0,
  memory_per_connection: 4 * max_body_size,

  // Otherwise someone who connects to open the head waits behind everyone who's fetching a label.
  queues_new_callers: false,

  // Otherwise jobs that were closed while they waited to be accepted pass for clients that gave up.
  accept_queue_timeout: forever,
}

pub fn handle_connection(edit connection: Connection) {
  var client = Client(connection), stale = Stale()
  loop {
    request =
      read_request(edit client, edit connection) else return turn_away(edit client, edit connection)
    respond(edit client, edit connection, edit stale, request) catch Rejection(rejection) {
      refuse(edit client, edit connection, rejection)
    }
  }
}

// ## Reading a request

// Only a template has a body, which is its fields.
data Request { verb: Verb, line: List<u8>, body: List<List<u8>> }

// Returns none if the next line that isn't blank has no verb.
fn read_request(edit client: Client, edit connection: Connection) -> Request? {
  loop {
    connection.mark_idle()  // A shutdown doesn't wait for a connection that is between requests.
    line = client.read_line(edit connection) catch :too_long {
      verb = Verb.of(client.unread(connection))
      end_too_long(edit client, edit connection, verb)
    }

    if line.trim().is_empty() { continue }
    verb = try Verb.of(line)
    if not verb.has_body() { return Request { verb, line, body: [] } }
    body = read_body(edit client, edit connection) catch :too_long {
      end_too_long(edit client, edit connection, verb)
    }

    return Request { verb, line, body }
  }
}

fn read_body(edit client: Client, edit connection: Connection) -> List<List<u8>> {
  var lines = List<List<u8>>(), size = 0
  loop {
    line = client.read_line(edit connection)
    if line.trim() == "END" { return lines }
    size += line.size + 1
    if not line.trim().is_empty() { lines.push(line) }
    if lines.size > max_fields or size > max_body_size { fail listener.EndReason.too_long }
  }
}

// ## Running it

fn respond(edit client: Client, edit connection: Connection, edit stale: Stale, request: Request) {
  match request.verb {
    :to_read(verb) => run_read(edit client, edit connection, verb.parse(Line(request.line)))
    :to_change(verb) => {
      // Even a malformed change waits, since an earlier job may store the template that it names.
      client.turn.wait()
      reply = run_change(edit stale, verb, Line(request.line), request.body)
      client.send(edit connection, "{reply}\n")
    }
  }
}

fn run_read(edit client: Client, edit connection: Connection, request: Read) {
  if client.is_gone() { return }  // All that a read does is reply.
  match request {
    :query(query) => {
      reply = queries.run(database.state(), query, Motor.stalled_work())
      client.send(edit connection, "{reply}\n")
    }
    :fetch(key) => fetching.send_label(edit client, edit connection, key)
  }
}

fn run_change(edit stale: Stale, verb: ChangeVerb, line: Line, body: [List<u8>]) -> Text {
  {
    command = verb.parse(line, body)
    stale.check(command)
    reply = run_command(command)
    stale.note_success(command)
    reply
  } catch Rejection(rejection) {
    log_refusal(verb, rejection.reason.name, rejection.detail)
    stale.note_refusal(verb, line)
    fail rejection
  }
}

fn run_command(command: Command) -> Text {
  saving.change(
    (state, _, travel) => commands.run(edit state, command, travel)
  ) catch error.Error(failure) {
    Log.line("can't save a change: {failure}")
    if failure.had_no_effect() { fail Rejection(:down, "the change couldn't be saved") }
    fail Rejection(:unsure, "the change may or may not have been saved")
  }
}

// ## Refusing it

fn refuse(edit client: Client, edit connection: Connection, rejection: Rejection) {
  client.send(edit connection, "ERR {rejection.reason.name} {rejection.detail}\n")
}

// A job's sender may never read its replies.
fn log_refusal(verb: ChangeVerb, reason: Str, detail: Str) {
  Log.line("refused {verb.word}: {reason} {detail}")
}

// The client may be speaking another protocol, so its later lines mustn't run as commands.
fn turn_away(edit client: Client, edit connection: Connection) {
  refuse(edit client, edit connection, Rejection(:unknown, "that isn't a command"))
  client.flush(edit connection)
}

// `send_goodbye` gives the reply.
fn end_too_long(edit client: Client, edit connection: Connection, verb: Verb?) -> never {
  if verb is some(:to_change(change)) { log_refusal(change, "too_long", too_long_detail) }
  client.flush(edit connection)
  fail listener.EndReason.too_long
}

// The listener calls this whenever a connection ends, unless handle_connection returned normally.
pub fn send_goodbye(socket: net.Conn, reason: listener.EndReason) {
  match reason {
    :full => _ = Net.write(socket, "ERR busy the printer has no room for this connection\n")
    :too_long => _ = Net.write(socket, "ERR too_long {too_long_detail}\n")
    :draining | :idle | :stopped(_) | :closed | :aborted => {}
  }
}
