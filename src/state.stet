// The printer's memory, which is saved after every change.
part guarantees, invariants, safeguards

import server/saved_state
import server/store
import ./batches { Batch, BatchId, Design, Label, LabelKey, Original, Outcome, Quantity, Serial }
import ./clearance
import ./content { Filling }
import ./counters { Counter }
import ./geometry { Extent }
import ./layout { Layout }
import ./mechanism { Action, Mechanism }
import ./rejection { Rejection }
import ./spacing
import ./templates { Template }
import ./words { Name, Settings }

const max_counters = 10_000
const max_templates = 1_000
const max_queue_size = 100

// Past either of these, the oldest batches that have ended are forgotten. saving.stet may forget
// them sooner.
const batches_to_keep = 1_000
const labels_to_keep = 100_000

pub type State {
  pub readonly mechanism: Mechanism = Mechanism.new(),
  pub readonly counters: store.Table<Name, Counter> = store.Table(),
  pub readonly templates: store.Table<Name, Template> = store.Table(),
  pub readonly batches: store.Table<BatchId, Batch> = store.Table(),
  designs: store.Table<BatchId, Design> = store.Table(),
  pub readonly labels: store.Table<LabelKey, Label> = store.Table(),
  pub readonly queue: List<BatchId> = [],  // The batches that are owed labels, oldest first.
  last_batch: BatchId = 0,
  stops: Int = 0,  // Goes up whenever the paper stops, so that no movement counts past a stop.
}

pub State is store.Tables

pub const database = saved_state.Database<State>.new()

pub fn State.new() -> State { State {} }

// ## Counters

// A counter is never replaced or removed, since its numbers could then be printed again.
pub fn State.add_counter(edit self, name: Name, counter: Counter) {
  if @counters.has(name) { fail Rejection(:exists, "there's already a counter {name}") }
  if @counters.size() >= max_counters { fail Rejection(:full, "there are too many counters") }
  @counters.insert(name, counter)
}

pub fn State.counter(self, name: Name) -> Counter {
  @counters.get(name) else fail Rejection(:missing, "there's no counter {name}")
}

// ## Templates

pub fn State.template(self, name: Name) -> Template {
  @templates.get(name) else fail Rejection(:missing, "there's no template {name}")
}

// Replaces any template with that name.
pub fn State.save_template(edit self, name: Name, template: Template) {
  layout.check_fixed_parts(template)
  clearance.check(template)
  if template.counter() is some(counter) { _ = @counter(counter) }
  if @templates.size() >= max_templates and not @templates.has(name) {
    fail Rejection(:full, "there are too many templates")
  }

  @templates.put(name, template)
}

pub fn State.delete_template(edit self, name: Name) {
  _ = @template(name)
  @templates.remove(name)
}

// ## Batches

pub fn State.batch(self, id: BatchId) -> Batch {
  @batches.get(id) else fail Rejection(:missing, "there's no batch {id}")
}

fn State.queued_batch(self, id: BatchId) -> Batch {
  @batches.get(id) else panic("a batch is kept while it's in the queue")
}

fn State.design(self, id: BatchId) -> Design {
  @designs.get(id) else panic("a design is kept as long as its batch")
}

// The batch that's printing, or is waiting to.
pub fn State.current_batch(self) -> Batch? { @queued_batch(try @queue.first()) }

// A batch is accepted only if all of it can be printed, given the right paper.
pub fn State.submit(edit self, name: Name, quantity: Quantity, values: Settings) -> BatchId {
  design = Design { template: @template(name), values }
  clearance.check(design.template)  // It may have been stored before that was a rule.
  counter = design.template.counter()
  serial = if counter is some(counter_name) { @check_serials(counter_name, quantity) } else { "" }
  design.check(serial, quantity)
  spacing.check(design, serial, quantity)
  @enqueue(Batch { template: name, stock: design.template.extent, counter, quantity }, design)
}

// Queues a batch of one label that's the same as this one.
pub fn State.reprint(edit self, key: LabelKey) -> BatchId {
  label = @label(key)
  if label.outcome is not :good { fail Rejection(:spoiled, "that label is spoiled") }
  if label.serial is not none {
    fail Rejection(:serials, "that label has a serial number, which can be on only one good label")
  }

  design = @design(key.0)
  clearance.check(design.template)  // It may have been printed before that was a rule.

  Batch { template, stock, .. } = @batch(key.0)
  proof {
    if @batches.row(key.0) is some(source) and design.always_fits(0, last_position(source)) {
      batches.earlier_labels_fit(design, 0, last_position(source))
    }
  }

  original = Original { key, position: label.position }
  @enqueue(Batch { template, stock, counter: none, quantity: 1, original }, design)
}

fn State.enqueue(edit self, batch: Batch, design: Design) -> BatchId {
  if @queue.size >= max_queue_size { fail Rejection(:full, "too many batches are waiting") }

  @last_batch += 1
  id = @last_batch
  @batches.insert(id, batch)
  @designs.insert(id, design)
  @queue.push(id)
  if @batches.size() > batches_to_keep { @forget_oldest_batch() }

  // The batches that were waiting still are, so the queue's rules needn't follow each edit above.
  spec before = old self
  prove if before.has_fair_queue() {
    every other in before.queue { other < id and is_waiting(self, other) }
  }

  prove if before.has_fair_queue() {
    before.queue.filter(other => is_waiting(self, other)) == before.queue
  }

  proof {
    if is_owed(batch) { keeps_queue_and_labels(before, self) }
  }

  id
}

// Checks that a counter has enough numbers besides those that the queue will take, and returns one
// of them as a sample.
fn State.check_serials(self, name: Name, quantity: Quantity) -> Text {
  claim succeeds
    == (@counters.has(name) and @serials_promised(name) + quantity <= @serials_left(name))
  claim if succeeds {
    content.is_digits(result) and result.size == @serial_digits(name)
  }

  counter = @counter(name)
  free = counter.left() - @count_promised(name)
  if quantity > free {
    fail Rejection(:serials, "counter {name} has room for {free} more")
  }

  counter.format(counter.next)
}

fn State.count_promised(self, name: Name) -> Int {
  claim result == @serials_promised(name)

  var promised = 0
  for at, id in @queue {
    invariant promised == @queue[..at].sum(it => @serials_owed(it, name))

    batch = @queued_batch(id)
    if batch.counter == name { promised += batch.owed() }
  }

  promised
}

pub fn State.cancel(edit self, id: BatchId, travel: Travel?) {
  if @batch(id).owed() == 0 { fail Rejection(:ended, "batch {id} has ended") }
  if @queue.first() == id {
    @stop_paper(travel)
    @record_spoiled(@mechanism.spoil())
  }

  @batches.put(id, Batch { ..@queued_batch(id), is_canceled: true })
  @queue.retain(other => other != id)

  proof keeps_queue_and_labels(old self, self)
}

pub fn State.oldest_ended_batch(self) -> BatchId? {
  claim if result is some(id) { not @queue.has(id) }

  oldest = @batches.all().limit(@queue.size + 1).keys()
  oldest.first_where(id => not @queue.has(id))
}

// Forgets the oldest batch that has ended, with its labels. Their serial numbers stay used.
pub fn State.forget_oldest_batch(edit self) {
  id = @oldest_ended_batch() else return
  @batches.remove(id)
  @designs.remove(id)
  _ = @labels.remove_range(:under(id))
}

// ## Paper

pub fn State.handle(edit self, action: Action, travel: Travel?) {
  if action.is_fault() { @stop_paper(travel) }
  @record_spoiled(@mechanism.handle(action))

  proof keeps_queue_and_labels(old self, self)
}

// The label under the head, and how many more rows it needs.
pub data Work { label: LabelKey, rows_left: Int, stops: Int }

// How far the paper has moved in the motor's step, which began at `work`. It goes on into the next
// step while that one is being saved.
pub data Travel { work: Work, rows: Size, rows_of_next_step: Size }

// Returns none if nothing can print.
pub fn State.work(self) -> Work? {
  batch = try @current_batch()
  if @mechanism.obstacle(batch.stock) is not none { return none }
  Work {
    label: (@queue[0], batch.labels_out() + 1),
    rows_left: batch.stock.height - @mechanism.rows_done,
    stops: @stops,
  }
}

// Prints up to this many rows of the current label, if it can.
pub fn State.feed(edit self, rows: Size) {
  batch = @current_batch() else return
  if @mechanism.feed(batch.stock, rows) is :finished { @record_label(:good) }
  if @queue.is_empty() { @stops += 1 }
}

fn State.stop_paper(edit self, travel: Travel?) {
  @mechanism.feed_partway(@current_batch()?.stock, @unsaved_rows(travel))
  @stops += 1
}

// How far the paper has moved since its last saved step.
fn State.unsaved_rows(self, travel: Travel?) -> Size {
  moved = travel else return 0
  if moved.work.stops != @stops { return 0 }
  if @work() == moved.work { moved.rows } else { moved.rows_of_next_step }
}

// A fault between two labels spoils neither.
fn State.record_spoiled(edit self, rows: Size) {
  if rows > 0 { @record_label(:spoiled(rows)) }
}

// A serial number is used up only here, in the change that puts it on a good label. So no fault,
// cancellation or crash has anything to give back.
fn State.record_label(edit self, outcome: Outcome) {
  if @labels.size() >= labels_to_keep { @forget_oldest_batch() }

  id = @queue.first() else panic("a label belongs to the first batch in the queue")
  var batch = @queued_batch(id), serial: Serial? = none
  if batch.counter is some(name) {
    var counter = @counters.get(name) else panic("a counter is never removed")
    serial = Serial { counter: name, number: counter.next }
    if outcome is :good {
      // allow(slow-guard): the loop only raises 10 to the number of digits.
      counter.advance()
      @counters.put(name, counter)
    }
  }

  position = batch.next_position()
  @labels.insert((id, batch.labels_out() + 1), Label { outcome, position, serial })
  if outcome is :good { batch.good += 1 } else { batch.spoiled += 1 }
  if batch.owed() == 0 { _ = @queue.remove(0) }
  @batches.put(id, batch)
}

// ## Labels

pub fn State.label(self, key: LabelKey) -> Label {
  _ = @batch(key.0)
  @labels.get(key) else fail no_such_label(key)
}

// The size of a label that has come out.
pub fn State.stock_of(self, key: LabelKey) -> Extent {
  batch = @batch(key.0)
  if not @labels.has(key) { fail no_such_label(key) }
  batch.stock
}

fn no_such_label(key: LabelKey) -> Rejection {
  Rejection(:missing, "batch {key.0} has no label {key.1}")
}

// What a label shows, or would have if it hadn't been spoiled.
pub fn State.lay_out(self, id: BatchId, label: Label) -> Layout {
  design = @design(id)
  serial = label.serial.map(it => @format_serial(it)) else ""
  design.lay_out(serial, label.position) catch _ {
    panic("the batch was accepted, so its labels fit")
  }
}

// A serial number as it's printed. It's inline so that `prove_fetching` can rule out its panic.
pub inline fn State.format_serial(self, serial: Serial) -> Text {
  counter = @counters.get(serial.counter) else panic("a counter is never removed")
  counter.format(serial.number)
}
