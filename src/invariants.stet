// What's true of the State at all times. Each is proved of a new printer here, and of every change
// in safeguards.stet. They speak of whole tables, so nothing tests them as the printer runs.
part of state

spec fn State.is_sound(self) -> Bool {
  @has_unique_serials() and @has_enough_serials() and @has_fair_queue()
}

pub proof fn new_printer_is_sound() { claim State {}.is_sound() }

// ## Serial numbers

// No two good labels have the same serial number, and no counter will come to one that's used.
spec fn State.has_unique_serials(self) -> Bool {
  every key: LabelKey {
    if @good_serial(key) is some(serial) {
      @counters.row(serial.counter) is some(counter)
        and serial.number < counter.next
        and every other: LabelKey { other == key or @good_serial(other) != serial }
    }
  }
}

spec fn State.good_serial(self, key: LabelKey) -> Serial? {
  if @labels.row(key) is some(label) and label.outcome is :good { label.serial } else { none }
}

// Each counter has a number left for every label that the waiting batches are owed.
spec fn State.has_enough_serials(self) -> Bool {
  every name: Name { @serials_promised(name) <= @serials_left(name) }
}

spec fn State.serials_left(self, name: Name) -> Int {
  if @counters.row(name) is some(counter) { max(counter.end() - counter.next, 0) } else { 0 }
}

spec fn State.serials_promised(self, name: Name) -> Int {
  @queue.sum(id => @serials_owed(id, name))
}

spec fn State.serials_owed(self, id: BatchId, name: Name) -> Int {
  claim result >= 0

  batch = @batches.row(id) else return 0
  if is_owed(batch) and batch.counter == name { batch.quantity - batch.good } else { 0 }
}

// No waiting batch comes to be owed more, a number is used up only on one that's then owed less,
// and a new batch is added only if there's room for it.
spec fn keeps_promises(before: State, after: State, name: Name) -> Bool {
  used = before.serials_left(name) - after.serials_left(name)
  free = before.serials_left(name) - before.serials_promised(name)
  (every id in before.queue {
    after.serials_owed(id, name) <= before.serials_owed(id, name)
  })
    and (used <= 0
      or (before.queue.first() is some(id)
        and after.serials_owed(id, name) + used <= before.serials_owed(id, name)))
    and (after.last_batch == before.last_batch
      or after.serials_owed(after.last_batch, name) <= max(free, 0))
}

proof fn serials_last(before: State, after: State) {
  require before.has_enough_serials(), queue_follows_batches(before, after)
  require every name: Name { keeps_promises(before, after, name) }
  claim after.has_enough_serials()

  queue = before.queue
  prove every name: Name { after.serials_promised(name) <= after.serials_left(name) } by {
    prove keeps_promises(before, after, name)
    used = max(before.serials_left(name) - after.serials_left(name), 0)
    prove queue.sum(id => after.serials_owed(id, name)) <= before.serials_promised(name) - used by {
      if queue.size > 0 {
        sum_le(queue[1..], id => after.serials_owed(id, name), id => before.serials_owed(id, name))
      }
    }

    filter_sum(queue, id => is_waiting(after, id), id => after.serials_owed(id, name))
  }
}

// ## The queue

// It has just the batches that are owed labels, each once, in the order that they were accepted.
spec fn State.has_fair_queue(self) -> Bool {
  (every id: BatchId {
    @queue.has(id) == (@batches.row(id) is some(batch) and is_owed(batch))
  })
    and (every id: BatchId { @batches.row(id) is none or id <= @last_batch })
    and every j in 0..@queue.size {
      every i in 0..j { @queue[i] < @queue[j] }
    }
}
