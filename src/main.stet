// label-printer --listen HOST:PORT [--data DIR] [--speed ROWS]
//
// A thermal label printer with a line-based protocol. README.md lists the commands.
import cli
import net
import serving
import system
import server/listener
import server/saved_state
import ./motor { Drive, Motor, Speed }
import ./state { database }
import ./talk
import ./turns { Senders, Turns }

data Options is cli.Cli {
  listen: net.Address,  // where clients connect
  data: cli.File?,      // the folder that holds the printer's memory (data by default)
  speed: Speed = 800,   // how many rows of dots it prints in a second
}

fn run_listener(address: net.Address, speed: Speed) {
  _serving = serving.begin()
  socket = net.listen(address.host, address.port)
  port = net.LocalPort.of_conn(socket) else panic("a TCP socket has a port")
  max_connections = talk.options.effective_max_connections()
  listener.serve_on(
    socket,
    talk.options,
    () => {
      turns.wait_for_room(max_connections)
      Net.accept(socket)
    },
    connection => talk.handle_connection(edit connection),
    talk.send_goodbye,
    background: () => {
      // By now, SIGTERM starts a shutdown and doesn't just end the process.
      Console.line("listening on {address.line_with_port(port)}")
      motor.run(speed)
    },
  )
}

// The exit code is 2 for a bad option, 3 if the data is in use, 4 if it's damaged, and 1 for any
// other failure.
fn main() {
  system.private_file_modes()  // so that this machine's other users can't read what it saves
  options = cli.read<Options>("label-printer")
  data: Path = options.data?.path() else "data"
  with saved_state.Store = database.open_in(data, saved_state.Options {}),
      Motor = Drive(options.speed),
      Turns = Senders() {
    database.upkeep().run(() => run_listener(options.listen, options.speed))
  }
}
