import ./geometry { Extent }
import ./mechanism { Roll }

const stock = Extent { width: 60, height: 9 }

// A loaded printer with the counter n, and a template t that shows it.
fn ready_printer() -> State {
  var state = State {}
  state.add_counter("n", Counter.starting_at("000001") else panic("that's a number"))
  state.save_template("t", templates.parse(stock, [copy `TEXT 0 0 60 9 {#n}`.bytes]))
  state.handle(:open)
  state.handle(:load(Roll { stock, left: 1_000_000 }))
  state.handle(:close)
  state
}

fn print_batch(edit state: State, quantity: Quantity) {
  _ = state.submit("t", quantity, Map())
  for _ in 0..quantity { state.feed(stock.height) }
}

test "the oldest batch is forgotten, unless it's still waiting" {
  var state = ready_printer()
  print_batch(edit state, 1)
  waiting = state.submit("t", 1, Map())
  for _ in 0..1_000 { state.cancel(state.submit("t", 1, Map())) }

  expect state.batches.size() == 1_000 and state.designs.size() == 1_000
  expect state.batches.all().limit(2).keys() == [waiting, 4]
  expect state.labels.size() == 0

  state.feed(stock.height)
  expect state.label((waiting, 1)).serial?.number == 2
}

test "old labels make room for new ones, a batch at a time" {
  set_time_limit(120s)
  var state = ready_printer()
  for _ in 0..10 { print_batch(edit state, 10_000) }
  expect state.labels.size() == 100_000

  print_batch(edit state, 1)
  expect state.labels.size() == 90_001
  expect state.label((1, 1)) fails Rejection { reason: :missing, .. }
  expect state.label((11, 1)).serial?.number == 100_001
}
