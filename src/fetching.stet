// Draws a label and sends it, in a bounded share of the memory, however many are fetched at once.
import cores
import runtime
import tasks
import server/listener { Connection, EndReason }
import server/slots
import ./batches { Label, LabelKey }
import ./bitmap { Packed }
import ./clients { Client }
import ./geometry { Extent }
import ./layout { Layout }
import ./queries
import ./rejection { Rejection }
import ./state { database }

// Those ahead may be slow to read, and the rest of the job is waiting.
const max_wait = 10s

pub fn send_label(edit client: Client, edit connection: Connection, key: LabelKey) {
  _aside = client.turn.step_aside(:fetching)

  // A label that isn't there is refused now, and doesn't wait for memory first.
  stock = database.state().stock_of(key)

  // Earlier replies shouldn't wait for the label.
  client.flush(edit connection)
  if client.is_gone() { return }

  with_memory("sending", bytes_to_send(stock), max_wait, () => {
    (heading, packed) = with_memory("drawing", bytes_to_draw(stock), forever, () => draw(key))
    client.send(edit connection, heading)
    for row in 0..stock.height { client.send(edit connection, packed.line(row)) }
  })
}

// A Bitmap has a byte for each dot. As much again is allowed for the layout and the packed copy.
fn bytes_to_draw(stock: Extent) -> Size {
  dots = stock.width * stock.height
  2 * dots
}

// The packed dots are kept until the last row is sent. Rows wait in the Client's buffer, and in the
// Connection's too if the client is slow.
fn bytes_to_send(stock: Extent) -> Size {
  packed = stock.width * stock.height / 8  // a bit for each dot
  buffers = 2 * clients.max_unsent_size
  packed + buffers
}

// Each stage has a sixteenth of the memory. A label that needs more than that has it to itself.
fn with_memory<R>(
  stage: Str,
  bytes: Size,
  timeout: Duration,
  work: fn() -> R fails Rejection | EndReason,
) -> R {
  share = (runtime.read(:memory_limit) else Size.max_items()) / 16
  slots.run_when_free_by_size(stage, bytes, share, timeout, work) else fail no_room()
}

fn no_room() -> Rejection {
  Rejection(:full, "there's no memory to spare for that label")
}

// It's isolated, so that running out of memory doesn't end the connection.
fn draw(key: LabelKey) -> (Text, Packed) {
  tasks.isolated(() => {
    (heading, label, layout) = look_up(key)

    // A large, crowded label takes long enough to draw that it would hold up the paper.
    (heading, cores.compute(() => label.draw(layout).pack()) else fail no_room())
  }) catch tasks.StopReport(report) {
    if report.reason is :panic { panic("any label that the printer holds can be drawn") }
    fail no_room()
  }
}

// The State isn't held while the label is drawn, since that would keep forgotten batches in memory.
fn look_up(key: LabelKey) -> (Text, Label, Layout) {
  state = database.state()
  label = state.label(key)
  layout = state.lay_out(key.0, label)
  extent = layout.extent
  heading = "OK {extent.height} size={extent.describe()} {queries.describe_label(state, label)}\n"
  (heading, label, layout)
}
