// Reads from a client and writes to it, so that its requests don't depend on its replies. Once the
// connection breaks, replies are dropped, and the lines that have arrived can still be read.
import net
import tasks
import server/listener { Connection, EndReason }

const max_line_size = 4_096

// A broken Connection refuses to read, so from then on the input is buffered in `leftover`.
pub type Client { leftover: List<u8>? = none }

pub fn Client.new() -> Client { Client {} }

pub fn Client.is_gone(self) -> Bool { @leftover is not none }

// Returns the next whole line, without its ending.
pub fn Client.read_line(edit self, edit connection: Connection) -> List<u8> {
  loop {
    if edit @leftover is some(input) { return read_leftover_line(connection.socket, edit input) }
    return connection.read_line(max_line_size) catch :aborted {
      @mark_gone(connection)
      continue
    }
  }
}

pub fn Client.send(edit self, edit connection: Connection, bytes: [u8]) {
  if not @is_gone() {
    connection.send(bytes) catch :aborted { @mark_gone(connection) }
  }
}

pub fn Client.flush(edit self, edit connection: Connection) {
  if not @is_gone() {
    connection.flush() catch :aborted { @mark_gone(connection) }
  }
}

// Waits until there's memory for a large reply, or the client is gone.
pub fn Client.reserve_memory(edit self, edit connection: Connection, bytes: Int) {
  if @is_gone() { return }
  connection.reserve_memory(bytes) catch reason {
    // The listener reports a reset during this wait as `:full`, which would end the job.
    if Net.peek(connection.socket) is not :broken { fail reason }
    @mark_gone(connection)
  }
}

fn Client.mark_gone(edit self, connection: Connection) { @leftover = copy connection.buffered() }

// It doesn't wait for more input, since the client may still be there, waiting for a lost reply.
fn read_leftover_line(socket: net.Conn, edit input: List<u8>) -> List<u8> {
  while tasks.yield_now() {
    (first, rest) = input.cut('\n')
    line = copy (first.strip_suffix("\r") else first)
    if line.size > max_line_size { fail EndReason.too_long }
    if rest is not none {
      input.remove_range(0, first.size + 1)
      return line
    }

    if Net.read_some(socket, edit input, max_line_size) is :ok(0) | :closed | :broken { break }
  }

  fail EndReason.aborted
}
