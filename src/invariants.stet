// What's true of the State at all times. Each is proved of a new printer here, and of every change
// in safeguards.stet. They speak of whole tables, so nothing tests them as the printer runs.
part of state

spec fn State.is_sound(self) -> Bool {
  @has_unique_serials()
    and @has_enough_serials()
    and @has_fair_queue()
    and @batches_fit()
    and @labels_belong()
    and @reprints_keep_position()
}

pub proof fn new_printer_is_sound() { claim State {}.is_sound() }

// ## Serial numbers

// No two good labels have the same serial number, and no counter will come to one that's used.
spec fn State.has_unique_serials(self) -> Bool {
  every key: LabelKey {
    if @good_serial(key) is some(serial) {
      @counters.row(serial.counter) is some(counter)
        and serial.number < counter.next
        and every other: LabelKey { other == key or @good_serial(other) != serial }
    }
  }
}

spec fn State.good_serial(self, key: LabelKey) -> Serial? {
  if @labels.row(key) is some(label) and label.outcome is :good { label.serial } else { none }
}

// Each counter has a number left for every label that the waiting batches are owed.
spec fn State.has_enough_serials(self) -> Bool {
  every name: Name { @serials_promised(name) <= @serials_left(name) }
}

spec fn State.serials_left(self, name: Name) -> Int {
  if @counters.row(name) is some(counter) { max(counter.end() - counter.next, 0) } else { 0 }
}

spec fn State.serials_promised(self, name: Name) -> Int {
  @queue.sum(id => @serials_owed(id, name))
}

spec fn State.serials_owed(self, id: BatchId, name: Name) -> Int {
  claim result >= 0

  batch = @batches.row(id) else return 0
  if is_owed(batch) and batch.counter == name { batch.quantity - batch.good } else { 0 }
}

// So the label under the head always has a number to take.
spec fn State.has_next_serial(self) -> Bool {
  if first_in_queue(self)?.counter is some(name) { @serials_left(name) > 0 }
}

proof fn next_serial_is_left(state: State) {
  require state.has_enough_serials(), state.has_fair_queue()
  claim state.has_next_serial()
}

// No waiting batch comes to be owed more, a number is used up only on one that's then owed less,
// and a new batch is added only if there's room for it.
spec fn keeps_promises(before: State, after: State, name: Name) -> Bool {
  used = before.serials_left(name) - after.serials_left(name)
  free = before.serials_left(name) - before.serials_promised(name)
  (every id in before.queue {
    after.serials_owed(id, name) <= before.serials_owed(id, name)
  })
    and (used <= 0
      or (before.queue.first() is some(id)
        and after.serials_owed(id, name) + used <= before.serials_owed(id, name)))
    and (after.last_batch == before.last_batch
      or after.serials_owed(after.last_batch, name) <= max(free, 0))
}

proof fn serials_last(before: State, after: State) {
  require before.has_enough_serials(), queue_follows_batches(before, after)
  require every name: Name { keeps_promises(before, after, name) }
  claim after.has_enough_serials()

  queue = before.queue

  prove every name: Name { after.serials_promised(name) <= after.serials_left(name) } by {
    // The old queue is owed less by at least what was used.
    prove keeps_promises(before, after, name)
    used = max(before.serials_left(name) - after.serials_left(name), 0)
    prove queue.sum(id => after.serials_owed(id, name)) <= before.serials_promised(name) - used by {
      if queue.size > 0 {
        sum_le(queue[1..], id => after.serials_owed(id, name), id => before.serials_owed(id, name))
      }
    }

    // The batches that left it are owed none.
    filter_sum(queue, id => is_waiting(after, id), id => after.serials_owed(id, name))
  }
}

// ## The queue

// It has just the batches that are owed labels, each once, in the order that they were accepted.
spec fn State.has_fair_queue(self) -> Bool {
  (every id: BatchId {
    @queue.has(id) == (@batches.row(id) is some(batch) and is_owed(batch))
  })
    and (every id: BatchId { @batches.row(id) is none or id <= @last_batch })
    and every j in 0..@queue.size {
      every i in 0..j { @queue[i] < @queue[j] }
    }
}

// ## Labels

// Each batch has its design, and any label that it could have fits.
spec fn State.batches_fit(self) -> Bool {
  every id: BatchId {
    if @batches.row(id) is some(batch) {
      @designs.row(id) is some(design)
        and design.template.extent == batch.stock
        and (if batch.counter is some(name) { @counters.row(name) is not none })
        and last_position(batch) >= 1
        and design.always_fits(@serial_digits(batch.counter), last_position(batch))
    }
  }
}

spec fn last_position(batch: Batch) -> Int { batch.original?.position else batch.quantity }

spec fn State.serial_digits(self, counter: Name?) -> Int {
  name = counter else return 0
  @counters.row(name)?.digits else 0
}

// Each label is one that its batch could have.
spec fn State.labels_belong(self) -> Bool {
  every key: LabelKey {
    if @labels.row(key) is some(label) {
      @batches.row(key.0) is some(batch)
        and 1 <= label.position <= last_position(batch)
        and label.serial?.counter == batch.counter
        and if label.serial is some(serial) {
          @counters.row(serial.counter) is some(counter) and 0 <= serial.number < counter.end()
        }
    }
  }
}

// Each of a reprint's labels has its original's position.
spec fn State.reprints_keep_position(self) -> Bool {
  every key: LabelKey {
    if @labels.row(key) is some(label) and @batches.row(key.0)?.original is some(original) {
      label.position == original.position
    }
  }
}
