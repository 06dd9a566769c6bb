import ./mechanism { Roll }

const stock = Extent { width: 60, height: 9 }

// A loaded printer with the counter n, and a template t that shows it.
fn ready_printer() -> State {
  var state = State {}
  state.add_counter("n", Counter.starting_at("000001") else panic("that's a number"))
  state.save_template("t", templates.parse(stock, [copy `TEXT 0 0 60 9 {#n}`.bytes]))
  state.handle(:open, travel: none)
  state.handle(:load(Roll { stock, left: 1_000_000 }), travel: none)
  state.handle(:close, travel: none)
  state
}

fn print_batch(edit state: State, quantity: Quantity) {
  _ = state.submit("t", quantity, Map())
  for _ in 0..quantity { state.feed(stock.height) }
}

test "the oldest batch is forgotten, unless it's still waiting" {
  var state = ready_printer()
  print_batch(edit state, 1)
  waiting = state.submit("t", 1, Map())
  for _ in 0..1_000 { state.cancel(state.submit("t", 1, Map()), travel: none) }

  expect state.batches.size() == 1_000 and state.designs.size() == 1_000
  expect state.batches.all().limit(2).keys() == [waiting, 4]
  expect state.labels.size() == 0

  state.feed(stock.height)
  expect state.label((waiting, 1)).serial?.number == 2
}

test "old labels make room for new ones, a batch at a time" {
  set_time_limit(120s)
  var state = ready_printer()
  for _ in 0..10 { print_batch(edit state, 10_000) }
  expect state.labels.size() == 100_000

  print_batch(edit state, 1)
  expect state.labels.size() == 90_001
  expect state.label((1, 1)) fails Rejection { reason: :missing, .. }
  expect state.label((11, 1)).serial?.number == 100_001
}

// ## The safeguards, which these tests break on purpose

// Returns the rule that an edit breaks, on a printer that has printed the first of three labels
// and this many rows of the second. Batch 2 is waiting, and batch 3 is canceled.
fn broken_rule(
  is_open: Bool = false,
  rows: Size = 0,
  make_edit: fn(edit State) fails Rejection,
) -> Text {
  var before = ready_printer()
  _ = before.submit("t", 3, Map())
  _ = before.submit("t", 1, Map())
  before.cancel(before.submit("t", 1, Map()), travel: none)
  before.feed(stock.height)
  before.feed(rows)
  if is_open { before.handle(:open, travel: none) }
  rule_broken_by(before, make_edit)
}

fn rule_broken_by(before: State, make_edit: fn(edit State) fails Rejection) -> Text {
  var after = copy before, tx = saved_state.fake_tx("", Moment.epoch())
  make_edit(edit after)
  saved_state.run_rules(before, after, edit tx)
  tx.broken_rule.map(rule => "{rule.text()}") else "none"
}

test "a label can't be changed, or come out of turn" {
  spoiled = Label { outcome: :spoiled(1), position: 1, serial: none }
  expect broken_rule(make_edit: state => state.labels.put((1, 1), spoiled))
    == "labels and designs never change"
  expect broken_rule(make_edit: state => state.labels.put((1, 3), spoiled))
    == "labels come out one at a time"
}

test "nothing can print with the head open" {
  expect broken_rule(is_open: false, make_edit: state => state.record_label(:good)) == "none"
  expect broken_rule(is_open: true, make_edit: state => state.record_label(:good))
    == "nothing prints through a fault"
}

test "a label can't gain rows with the head open, even if it's spoiled" {
  expect broken_rule(is_open: false, make_edit: state => state.record_spoiled(1)) == "none"
  expect broken_rule(is_open: true, make_edit: state => state.record_spoiled(1))
    == "nothing prints through a fault"
}

test "a serial number can't be repeated, left off or skipped" {
  serial = each(some(Serial { counter: "n", number: 1 }), none)
  expect "a good label is counted" == broken_rule(make_edit: state => {
    state.feed(stock.height)
    state.labels.put((1, 2), Label { outcome: :good, position: 2, serial })
  })

  expect "only a good label moves a counter" == broken_rule(make_edit: state => {
    _ = state.counters.update("n", counter => counter.advance())
  })

  expect "only a good label moves a counter"
    == broken_rule(make_edit: state => state.counters.remove("n"))
}

test "a batch can't count a label that wasn't printed" {
  expect "only a good label fills a batch" == broken_rule(make_edit: state => {
    _ = state.batches.update(1, batch => { batch.good += 1 })
  })
}

// Each of these would have a batch print on the wrong stock, or with the wrong numbers.
fn falsify(edit batch: Batch) {
  match each(0..3) {
    0 => batch.stock.height += 1
    1 => batch.counter = none
    else => batch.template = "other"
  }
}

test "a batch's stock and counter are its template's, from first to last" {
  expect "a new batch is its template's" == broken_rule(make_edit: state => {
    id = state.submit("t", 1, Map())
    _ = state.batches.update(id, falsify)
  })

  expect "a batch stays as it was asked for"
    == broken_rule(make_edit: state => { _ = state.batches.update(1, falsify) })
}

// Returns the rule that an edit breaks, on a printer that has printed two labels with no serial
// number as batch 1, and has a reprint of the second waiting as batch 2.
fn rule_broken_with_reprint(make_edit: fn(edit State) fails Rejection) -> Text {
  var before = ready_printer()
  before.save_template("t", templates.parse(stock, [copy `TEXT 0 0 60 9 {#}`.bytes]))
  print_batch(edit before, 2)
  _ = before.reprint((1, 2))
  rule_broken_by(before, make_edit)
}

test "a reprint can't differ from its original, or be for more than one label" {
  expect rule_broken_with_reprint(state => { _ = state.reprint((1, 1)) }) == "none"
  expect "a reprint is its original's" == rule_broken_with_reprint(state => {
    id = state.reprint((1, 1))
    var batch = state.batch(id), design = state.design(id)
    match each(0..7) {
      0 => batch.stock.height += 1
      1 => batch.counter = "n"
      2 => batch.template = "other"
      3 => batch.quantity = 2
      4 => batch.original = Original { key: (1, 1), position: 2 }
      5 => design.values["v"] = "other"
      else => design.template.fields.clear()
    }

    state.batches.put(id, batch)
    state.designs.put(id, design)
  })
}

test "a reprint can't lose its original's position" {
  expect rule_broken_with_reprint(state => state.feed(stock.height)) == "none"
  expect "a batch stays as it was asked for" == rule_broken_with_reprint(state => {
    _ = state.batches.update(2, batch => { batch.original = none })
  })

  expect "a label is recorded as it was printed" == rule_broken_with_reprint(state => {
    state.feed(stock.height)
    _ = state.labels.update((2, 1), label => { label.position = 1 })
  })
}

test "a reprint can't be of a label with a serial number, even by leaving that off" {
  expect "a reprint is its original's" == broken_rule(make_edit: state => {
    original = Original { key: (1, 1), position: 1 }
    batch = Batch { template: "t", stock, counter: none, quantity: 1, original }
    _ = state.enqueue(batch, state.design(1))
  })
}

test "a batch that's kept can't lose a label or its design" {
  rule = "a batch that's kept is kept whole"
  expect broken_rule(make_edit: state => state.labels.remove((1, 1))) == rule
  expect broken_rule(make_edit: state => state.designs.remove(1)) == rule
}

test "a batch that's owed labels can't be dropped, even with all that it has" {
  expect "a batch stays until it's done or canceled" == broken_rule(make_edit: state => {
    state.queue = [1]
    state.batches.remove(2)
    state.designs.remove(2)
  })
}

test "the queue can't lose a batch, repeat one, change its order or hold one that has ended" {
  rule = "the queue has the waiting batches, in order"
  queue: List<BatchId> = each([1], [2], [2, 1], [1, 2, 2], [1, 2, 3], [1, 2, 4])
  expect broken_rule(make_edit: state => { state.queue = queue }) == rule
  expect rule == broken_rule(make_edit: state => {
    state.cancel(2, travel: none)
    state.queue = [1, 2]
  })

  expect rule == broken_rule(make_edit: state => {
    id = state.submit("t", 1, Map())
    state.queue = [1, id, 2]
  })
}

test "a canceled batch stays canceled" {
  expect "a batch stays as it was asked for" == broken_rule(make_edit: state => {
    _ = state.batches.update(3, batch => { batch.is_canceled = false })
  })
}

test "a half-printed label can't vanish, pass to another batch or be recorded wrongly" {
  rule = "a label is recorded as it was printed"
  expect broken_rule(rows: 4, make_edit: state => state.cancel(1, travel: none)) == "none"
  expect broken_rule(rows: 4, make_edit: state => { _ = state.mechanism.spoil() }) == rule
  expect broken_rule(rows: 4, make_edit: state => state.record_spoiled(3)) == rule
  expect broken_rule(rows: 4, make_edit: state => state.record_spoiled(stock.height)) == rule
  expect rule == broken_rule(rows: 4, make_edit: state => {
    _ = state.batches.update(1, batch => { batch.is_canceled = true })
    state.queue = [2]
  })

  expect rule == broken_rule(make_edit: state => {
    state.feed(stock.height)
    _ = state.labels.update((1, 2), label => { label.position = 1 })
  })
}
