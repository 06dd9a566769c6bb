// Reads from a client and writes to it, so that its requests don't depend on its replies. Once the
// connection breaks, replies are dropped, and the lines that have arrived can still be read.
import net
import tasks
import server/listener { Connection, EndReason }
import ./turns { Turn }

const max_line_size = 4_096

// A closed job that's larger than this doesn't hold up later connections.
const max_job_size = 32 * 1_024

pub const max_unsent_size = 64 * 1_024

pub type Client {
  pub turn: Turn,

  // Replies are held back here, since a Connection doesn't say when a write has to wait.
  unsent: List<u8> = [],

  // A broken Connection refuses to read, so from then on the input is buffered here.
  leftover: List<u8>? = none,
}

pub fn Client.new(connection: Connection) -> Client { Client { turn: Turn(connection.socket) } }

pub fn Client.is_gone(self) -> Bool { @leftover is not none }

// ## Reading

// The input that has been buffered, starting with the next line.
pub fn Client.unread(self, connection: Connection) -> [u8] {
  if @leftover is some(input) { input } else { connection.buffered() }
}

// Returns the next whole line, without its ending.
pub fn Client.read_line(edit self, edit connection: Connection) -> List<u8> {
  loop {
    if @turn.has_newcomers() and not @has_closed_job(edit connection) { @turn.let_newcomers_pass() }
    if edit @leftover is some(input) { return read_leftover_line(connection.socket, edit input) }

    {
      // The "\r" of a line's ending doesn't count toward its size.
      if connection.buffered().has('\n') or connection.buffered_size() > max_line_size + 1 {
        return connection.read_line(max_line_size)
      }

      @flush(edit connection)
      if not @is_gone() { connection.fill_buffer() }
    } catch :aborted {
      @mark_gone(connection)
    }
  }
}

// Reads ahead, to see whether the input ends within a job's size.
fn Client.has_closed_job(edit self, edit connection: Connection) -> Bool {
  while @unread(connection).size <= max_job_size {
    if Net.peek(connection.socket) is :quiet { return false }
    if edit @leftover is some(input) {
      if not read_leftover(connection.socket, edit input) { return true }
    } else {
      connection.fill_buffer() catch reason {
        if reason is not :aborted { return true }
        @mark_gone(connection)
      }
    }
  }

  false
}

fn Client.mark_gone(edit self, connection: Connection) { @leftover = copy connection.buffered() }

fn read_leftover_line(socket: net.Conn, edit input: List<u8>) -> List<u8> {
  while tasks.yield_now() {
    (first, rest) = input.cut('\n')
    line = copy (first.strip_suffix("\r") else first)
    if line.size > max_line_size { fail EndReason.too_long }
    if rest is not none {
      input.remove_range(0, first.size + 1)
      return line
    }

    if not read_leftover(socket, edit input) { break }
  }

  fail EndReason.aborted
}

// It doesn't wait for more input, since the client may still be there, waiting for a lost reply.
fn read_leftover(socket: net.Conn, edit input: List<u8>) -> Bool {
  Net.read_some(socket, edit input, max_line_size) is not :ok(0) | :closed | :broken
}

// ## Writing

// If more requests have arrived, the reply is held back, to go out with theirs.
pub fn Client.send(edit self, edit connection: Connection, bytes: [u8]) {
  if @unsent.size + bytes.size > max_unsent_size { @flush(edit connection) }
  if bytes.size > max_unsent_size { return @write(edit connection, bytes) }
  @unsent.extend(bytes)
  if connection.buffered_size() == 0 { @flush(edit connection) }
}

pub fn Client.flush(edit self, edit connection: Connection) {
  unsent = replace(edit @unsent, [])
  @write(edit connection, unsent)
}

fn Client.write(edit self, edit connection: Connection, bytes: [u8]) {
  var rest = bytes
  while not rest.is_empty() and not @is_gone() {
    match Net.write_some(connection.socket, rest) {
      :sent(0) | :secured => return @write_slowly(edit connection, rest)
      :sent(size) => rest = rest[size..]
      :closed => @mark_gone(connection)
    }
  }
}

fn Client.write_slowly(edit self, edit connection: Connection, bytes: [u8]) {
  _aside = @turn.step_aside(:blocked)
  {
    connection.send(bytes)
    connection.flush()
  } catch :aborted {
    @mark_gone(connection)
  }
}
