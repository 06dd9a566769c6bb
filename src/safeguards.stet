// The rules that every change to the State has to follow, whichever command made it. Each is
// proved, and is also tested before a change is saved. They call none of the code that they judge,
// apart from `Template.counter`, which has claims of its own.
part of state

pub State is saved_state.Stored {
  fn rules(before: State, after: State, edit tx: saved_state.Tx) {
    fixed = tx.keeps_rule("labels and designs never change", history_is_fixed(before, after))
    proved require fixed

    safe = tx.keeps_rule("nothing prints through a fault", prints_safely(before, after))
    proved require safe

    in_turn = tx.keeps_rule("labels come out one at a time", labels_are_in_turn(before, after))
    proved require in_turn

    counted = tx.keeps_rule("a good label is counted", good_label_is_counted(before, after))
    proved require counted

    no_gaps = tx.keeps_rule("only a good label moves a counter", counters_are_exact(before, after))
    proved require no_gaps

    no_short = tx.keeps_rule("only a good label fills a batch", batches_are_exact(before, after))
    proved require no_short

    copied = tx.keeps_rule("a new batch is its template's", new_batches_match(before, after))
    proved require copied

    repeated = tx.keeps_rule("a reprint is its original's", reprints_match(before, after))
    proved require repeated

    as_asked = tx.keeps_rule("a batch stays as it was asked for", orders_are_fixed(before, after))
    proved require as_asked

    whole = tx.keeps_rule("a batch that's kept is kept whole", batches_stay_whole(before, after))
    proved require whole

    truthful = tx.keeps_rule("a label is recorded as it was printed", record_is_true(before, after))
    proved require truthful

    // These rest on the queue's being right beforehand.
    served = owed_batches_stay(before, after)
    tx.guard_rule("a batch stays until it's done or canceled", served)

    in_order = queue_follows_batches(before, after)
    tx.guard_rule("the queue has the waiting batches, in order", in_order)

    if not tx.skips_proof {
      proved require if before.has_unique_serials() { after.has_unique_serials() }

      // `reprint_matches` needs this, since `==` ignores the order of a design's values.
      proved require every id: BatchId {
        if before.designs.row(id) is some(was) and after.designs.row(id) is some(now) {
          identical(was, now)
        }
      }

      spec was_sound = before.is_sound()
      proved require if was_sound { served }
      proved require if was_sound { in_order }
      proved require if was_sound { after.has_fair_queue() }
      proved require if was_sound {
        every name: Name { keeps_promises(before, after, name) }
      }

      proof {
        if was_sound {
          serials_last(before, after)
          next_serial_is_left(before)
        }
      }

      proved require if was_sound { after.batches_fit() }
      proved require if was_sound and before.has_next_serial() { after.labels_belong() }
      proved require if was_sound { after.reprints_keep_position() }

      // This follows from the lines above, and makes sure that they leave no part of it out.
      proved require if was_sound { after.is_sound() }
    }
  }
}

// These parts of the proof above are too long for all the commands at once. So a command's function
// ends by calling this, and has to prove each line for itself. They're much slower as one `and`.
proof fn keeps_queue_and_labels(before: State, after: State) {
  require if before.has_fair_queue() {
    if queue_follows_batches(before, after) returns holds { holds }
  }

  require if before.has_fair_queue() { after.has_fair_queue() }
  require if before.is_sound() and before.has_next_serial() { after.labels_belong() }
}

// ## What one change may do

// Old rows may be forgotten, but not edited.
fn history_is_fixed(before: State, after: State) -> Bool {
  after.labels.all_changes(before.labels, (_, was, now) => was is none or now is none or was == now)
    and after.designs.all_changes(before.designs, (_, was, now) => {
      was is none or now is none or was == now
    })
}

fn prints_safely(before: State, after: State) -> Bool {
  has_printed = after.mechanism.rows_done > before.mechanism.rows_done
    or (new_label(before, after) is some(label)
      and label.outcome != :spoiled(before.mechanism.rows_done))
  if not has_printed { return true }

  batch = first_in_queue(before) else return false
  roll = before.mechanism.roll else return false
  not before.mechanism.is_open and not before.mechanism.is_jammed and roll.stock == batch.stock
}

// This lets the other rules look in one place for a new label.
fn labels_are_in_turn(before: State, after: State) -> Bool {
  after.labels.all_changes(before.labels, (key, was, _) => {
    was is not none or key == next_label_key(before)
  })
}

// It counts toward its batch, and takes the next number of the batch's counter, if there is one.
fn good_label_is_counted(before: State, after: State) -> Bool {
  label = new_good_label(before, after) else return true
  batch = first_in_queue(before) else return false
  if after.batches.get(before.queue[0])?.good != batch.good + 1 { return false }
  if label.serial?.counter != batch.counter { return false }

  serial = label.serial else return true
  was = before.counters.get(serial.counter) else return false
  now = after.counters.get(serial.counter) else return false
  serial.number == was.next and now.next == was.next + 1
}

fn counters_are_exact(before: State, after: State) -> Bool {
  used = new_good_label(before, after)?.serial?.counter
  after.counters.all_changes(before.counters, (name, was, now) => {
    old_counter = was else return true
    counter = now else return false
    counter.digits == old_counter.digits and (counter.next == old_counter.next or name == used)
  })
}

fn batches_are_exact(before: State, after: State) -> Bool {
  filled = if new_good_label(before, after) is none { none } else { before.queue.first() }
  after.batches.all_changes(before.batches, (id, was, now) => {
    batch = now else return true
    old_batch = was else return batch.good == 0
    batch.quantity == old_batch.quantity and (batch.good == old_batch.good or id == filled)
  })
}

// The rules above trust a batch's stock and counter, and this is where those come from.
fn new_batches_match(before: State, after: State) -> Bool {
  after.batches.all_changes(before.batches, (id, was, now) => {
    if was is not none { return true }
    batch = now else return true
    if batch.original is not none { return true }  // `reprints_match` judges these.
    design = after.designs.get(id) else return false
    before.templates.get(batch.template) == design.template
      and batch.stock == design.template.extent
      and batch.counter == design.template.counter()
  })
}

// A new reprint is for one label, with the design and position of a good one that has no serial
// number.
fn reprints_match(before: State, after: State) -> Bool {
  after.batches.all_changes(before.batches, (id, was, now) => {
    if was is not none { return true }
    batch = now else return true
    Original { key, position } = batch.original else return true
    source = before.batches.get(key.0) else return false
    before.labels.get(key) == Label { outcome: :good, position, serial: none }
      and after.designs.get(id) == before.designs.get(key.0)
      and batch.template == source.template
      and batch.stock == source.stock
      and batch.counter is none
      and batch.quantity == 1
  })
}

fn orders_are_fixed(before: State, after: State) -> Bool {
  after.batches.all_changes(before.batches, (_, was, now) => {
    old_batch = was else return true
    batch = now else return true
    batch.template == old_batch.template
      and batch.stock == old_batch.stock
      and batch.counter == old_batch.counter
      and batch.original == old_batch.original
      and (batch.is_canceled or not old_batch.is_canceled)
  })
}

// A label or a design goes only when its batch does.
fn batches_stay_whole(before: State, after: State) -> Bool {
  after.labels.all_changes(before.labels, (key, _, now) => {
    now is not none or not after.batches.has(key.0)
  })
    and after.designs.all_changes(before.designs, (id, _, now) => {
      now is not none or not after.batches.has(id)
    })
}

// A label that has been started stays under the head, for the same batch, until it's recorded. If
// it's spoiled, it has at least the rows that were saved, and never all of the stock's.
fn record_is_true(before: State, after: State) -> Bool {
  rows = before.mechanism.rows_done
  batch = first_in_queue(before) else return true
  key = next_label_key(before) else return true
  if before.labels.has(key) { return true }
  label = after.labels.get(key)
    else return rows == 0 or (after.mechanism.rows_done >= rows and after.queue.first() == key.0)
  if label.position != (batch.original?.position else batch.good + 1) { return false }

  :spoiled(shown) = label.outcome else return true
  before.mechanism.roll is some(roll) and max(rows, 1) <= shown < roll.stock.height
}

fn owed_batches_stay(before: State, after: State) -> Bool {
  after.batches.all_changes(before.batches, (id, _, now) => {
    now is not none or not is_waiting(before, id)
  })
}

// A batch leaves the queue just when it ends, and a new one joins at the back.
fn queue_follows_batches(before: State, after: State) -> Bool {
  var expected = before.queue.filter(id => is_waiting(after, id))
  if after.last_batch != before.last_batch { expected.push(after.last_batch) }
  after.queue == expected and after.batches.all_changes(before.batches, (id, _, _) => {
    after.queue.has(id) == is_waiting(after, id)
  })
}

fn is_waiting(state: State, id: BatchId) -> Bool {
  state.batches.get(id) is some(batch) and is_owed(batch)
}

fn is_owed(batch: Batch) -> Bool { batch.good < batch.quantity and not batch.is_canceled }

fn first_in_queue(state: State) -> Batch? { state.batches.get(try state.queue.first()) }

fn next_label_key(state: State) -> LabelKey? {
  batch = try first_in_queue(state)
  (state.queue[0], batch.good + batch.spoiled + 1)
}

fn new_label(before: State, after: State) -> Label? {
  key = try next_label_key(before)
  if before.labels.has(key) { none } else { after.labels.get(key) }
}

fn new_good_label(before: State, after: State) -> Label? {
  label = try new_label(before, after)
  if label.outcome is :good { label } else { none }
}
