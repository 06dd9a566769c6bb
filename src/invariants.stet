// What's true of the State at all times. Each is proved of a new printer here, and of every change
// in safeguards.stet. They speak of whole tables, so nothing tests them as the printer runs.
part of state

pub proof fn new_printer_is_sound() {
  claim State {}.has_unique_serials()
  claim State {}.has_fair_queue()
}

// ## Serial numbers

// No two good labels have the same serial number, and no counter will come to one that's used.
spec fn State.has_unique_serials(self) -> Bool {
  every key: LabelKey {
    if @good_serial(key) is some(serial) {
      @counters.row(serial.counter) is some(counter)
        and serial.number < counter.next
        and every other: LabelKey { other == key or @good_serial(other) != serial }
    }
  }
}

spec fn State.good_serial(self, key: LabelKey) -> Serial? {
  if @labels.row(key) is some(label) and label.outcome is :good { label.serial } else { none }
}

// ## The queue

// It has just the batches that are owed labels, each once, in the order that they were accepted.
spec fn State.has_fair_queue(self) -> Bool {
  (every id: BatchId {
    @queue.has(id) == (@batches.row(id) is some(batch) and is_owed(batch))
  })
    and (every id: BatchId { @batches.row(id) is none or id <= @last_batch })
    and every j in 0..@queue.size {
      every i in 0..j { @queue[i] < @queue[j] }
    }
}
