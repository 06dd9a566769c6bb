// The printer's memory, which is saved after every change.
import server/saved_state
import server/store
import ./batches { Batch, BatchId, Design, Quantity }
import ./counters { Counter }
import ./layout
import ./mechanism { Action, Mechanism }
import ./rejection { Rejection }
import ./templates { Template }
import ./words { Name, Settings }

const max_counters = 10_000
const max_templates = 1_000
const max_queue_size = 100

pub type State {
  pub readonly mechanism: Mechanism = Mechanism.new(),
  pub readonly counters: store.Table<Name, Counter> = store.Table(),
  pub readonly templates: store.Table<Name, Template> = store.Table(),
  pub readonly batches: store.Table<BatchId, Batch> = store.Table(),
  designs: store.Table<BatchId, Design> = store.Table(),
  pub readonly queue: List<BatchId> = [],  // The batches that are owed labels, oldest first.
  last_batch: BatchId = 0,
}

pub State is store.Tables

pub const database = saved_state.Database<State>.new()

pub State is saved_state.Stored {
  fn rules(_before: State, _after: State, edit _tx: saved_state.Tx) {}
}

// ## Counters

// A counter is never replaced or removed, since its numbers could then be printed again.
pub fn State.add_counter(edit self, name: Name, counter: Counter) {
  if @counters.has(name) { fail Rejection(:exists, "there's already a counter {name}") }
  if @counters.size() >= max_counters { fail Rejection(:full, "there are too many counters") }
  @counters.insert(name, counter)
}

pub fn State.counter(self, name: Name) -> Counter {
  @counters.get(name) else fail Rejection(:missing, "there's no counter {name}")
}

// ## Templates

pub fn State.template(self, name: Name) -> Template {
  @templates.get(name) else fail Rejection(:missing, "there's no template {name}")
}

// Replaces any template with that name.
pub fn State.save_template(edit self, name: Name, template: Template) {
  layout.check_fixed_parts(template)
  if template.counter() is some(counter) { _ = @counter(counter) }
  if @templates.size() >= max_templates and not @templates.has(name) {
    fail Rejection(:full, "there are too many templates")
  }

  @templates.put(name, template)
}

pub fn State.delete_template(edit self, name: Name) {
  _ = @template(name)
  @templates.remove(name)
}

// ## Batches

pub fn State.batch(self, id: BatchId) -> Batch {
  @batches.get(id) else fail Rejection(:missing, "there's no batch {id}")
}

fn State.queued_batch(self, id: BatchId) -> Batch {
  @batches.get(id) else panic("a batch is kept while it's in the queue")
}

// The batch that's printing, or is waiting to.
pub fn State.current_batch(self) -> Batch? { @queued_batch(try @queue.first()) }

// A batch is accepted only if all of it can be printed, given the right paper.
pub fn State.submit(edit self, name: Name, quantity: Quantity, values: Settings) -> BatchId {
  design = Design { template: @template(name), values }
  counter = design.template.counter()
  serial = if counter is some(counter_name) { @check_serials(counter_name, quantity) } else { "" }
  design.check(serial, quantity)
  if @queue.size >= max_queue_size { fail Rejection(:full, "too many batches are waiting") }

  @last_batch += 1
  id = @last_batch
  @batches.insert(id, Batch { template: name, stock: design.template.extent, counter, quantity })
  @designs.insert(id, design)
  @queue.push(id)
  id
}

// Checks that a counter has enough numbers besides those that the queue will take, and returns one
// of them as a sample.
fn State.check_serials(self, name: Name, quantity: Quantity) -> Text {
  counter = @counter(name)
  waiting = @queue.map(id => @queued_batch(id)).filter(batch => batch.counter == name)
  free = counter.left() - waiting.sum(batch => batch.owed())
  if quantity > free {
    fail Rejection(:serials, "counter {name} has room for {free} more")
  }

  counter.format(counter.next)
}

pub fn State.cancel(edit self, id: BatchId) {
  batch = @batch(id)
  if batch.owed() == 0 { fail Rejection(:ended, "batch {id} has ended") }
  @batches.put(id, Batch { ..batch, is_canceled: true })
  @queue.retain(other => other != id)
}

// ## Paper

pub fn State.handle(edit self, action: Action) { _ = @mechanism.handle(action) }
