// What the printer has to do, since one that did nothing would keep all of its safeguards.
//
// Each function is like a test that's proved for every input, and nothing calls it. The claims
// aren't on the functions that they're about, where they'd hide the edits from the safeguards'
// proofs.
part of state

import ./commands
import ./protocol { Command }

pub fn prove_request(edit state: State, command: Command, travel: Travel?) -> Text {
  // An accepted PRINT queues the batch that was asked for, and replies with its number.
  claim if succeeds and command is :print(template, quantity, values) {
    state.queue.last() is some(id)
      and result == "OK {id}"
      and state.batches.row(id) is some(batch)
      and batch.template == template
      and batch.quantity == quantity
      and batch.original is none
      and state.designs.row(id) is some(design)
      and identical(design.values, values)
  }

  // A counter starts where it was asked to, and a template replaces any that had its name.
  claim if succeeds and command is :add_counter(name, counter) {
    state.counters.row(name) == counter
  }

  claim if succeeds and command is :save_template(name, template) {
    state.templates.row(name) == template
  }

  // Neither a new template nor a new batch has another field in a barcode's area.
  claim if succeeds and command is :save_template(_, template) {
    clearance.has_clear_bars(template)
  }

  claim if succeeds and command is :print(_, _, _) | :reprint(_) {
    state.queue.last() is some(id)
      and state.designs.row(id) is some(design)
      and clearance.has_clear_bars(design.template)
  }

  // No label of an accepted PRINT has a check digit for only the last group of a spaced number.
  claim if succeeds and command is :print(_, quantity, _) {
    state.queue.last() is some(id)
      and state.batches.row(id) is some(batch)
      and state.designs.row(id) is some(design)
      and spacing.always_has_whole_numbers(design, state.serial_digits(batch.counter), quantity)
  }

  // An accepted CANCEL cancels the batch that it names, and no other request cancels one.
  claim if succeeds and command is :cancel(id) { state.is_canceled(id) }
  claim every id: BatchId {
    if succeeds and state.is_canceled(id) and not (old state).is_canceled(id) {
      command is :cancel(named) and named == id
    }
  }

  commands.run(edit state, command, travel)
}

pub fn prove_reprinting(edit state: State, key: LabelKey, travel: Travel?) -> Text {
  spec was = old state

  // Any good label can be reprinted while the queue has room, unless that would repeat a serial
  // number or put another field in a barcode's area.
  claim succeeds
    == (was.batches.row(key.0) is not none
      and was.labels.row(key) is some(label)
      and label.outcome is :good
      and label.serial is none
      and was.designs.row(key.0) is some(design)
      and clearance.has_clear_bars(design.template)
      and was.queue.size < 100)

  // It joins the back of the queue, and the reply is its number.
  claim if succeeds {
    state.queue.last() is some(id)
      and state.queue == was.queue + [id]
      and result == "OK {id}"
      and state.holds_reprint(id, was, key)
  }

  // No label or older batch changes, though one that has ended may be forgotten.
  claim every other: LabelKey {
    state.labels.row(other) is none or state.labels.row(other) == was.labels.row(other)
  }

  claim every id: BatchId {
    if was.batches.row(id) is some(before) and state.batches.row(id) is some(after) {
      after == before
    }
  }

  commands.run(edit state, :reprint(key), travel)
}

// This batch is a reprint of a label that the printer held earlier. The safeguards let none of this
// change while the batch is kept.
spec fn State.holds_reprint(self, id: BatchId, earlier: State, key: LabelKey) -> Bool {
  @batches.row(id) is some(batch)
    and earlier.labels.row(key) is some(original)
    and original.outcome is :good
    and original.serial is none
    and batch.quantity == 1
    and batch.counter is none
    and batch.original?.position == original.position
    and identical(@designs.row(id), earlier.designs.row(key.0))
}

// A reprint that comes out good is drawn just as its original was, even if that's forgotten by now.
pub proof fn reprint_matches(
  state: State,
  key: LabelKey,
  label: Label,
  earlier: State,
  original_key: LabelKey,
  original: Label,
) {
  require state.is_sound(), state.holds_reprint(key.0, earlier, original_key)
  require state.labels.row(key) == label, label.outcome is :good
  require earlier.labels.row(original_key) == original

  // `prove_fetching` shows that these calls return.
  claim if state.lay_out(key.0, label) returns repeated {
    if earlier.lay_out(original_key.0, original) returns first {
      label.draw(repeated) == original.draw(first)
    }
  }
}

// The safeguards trust what the State says of the head and the paper, and this is where that comes
// from.
pub fn prove_faults(edit state: State, command: Command, travel: Travel?) {
  spec was = old state.mechanism

  // A fault is never refused, except for a jam while the head is open.
  claim if command is :handle(:open | :run_out) or (command is :handle(:jam) and not was.is_open) {
    succeeds
  }

  // It takes effect at once, and lasts until it's cleared.
  claim if succeeds {
    now = state.mechanism
    now.is_open == (command is :handle(:open) or (was.is_open and command is not :handle(:close)))
      and now.is_jammed
        == (command is :handle(:jam) or (was.is_jammed and command is not :handle(:open)))
      and match command {
        :handle(:load(roll)) => was.is_open and now.roll == roll
        :handle(:run_out) => now.roll is none
        else => now.roll is none or now.roll?.stock == was.roll?.stock
      }
  }

  // A request prints only on a label that it spoils, so that one can't pass for a good one.
  claim if succeeds {
    state.mechanism.rows_done <= was.rows_done and state.has_no_new_good_label(old state)
  }

  _ = commands.run(edit state, command, travel)
}

pub fn prove_work(state: State) -> Work? {
  // The motor's work is the rest of the label under the head, whenever that can print.
  claim if first_in_queue(state) is some(batch) and state.mechanism.can_print(batch.stock) {
    result is some(work)
      and work.label == next_label_key(state)
      and work.rows_left == batch.stock.height - state.mechanism.rows_done
      and work.stops == state.stops
  }

  state.work()
}

pub fn prove_stopping(edit state: State, command: Command, travel: Travel) {
  spec was = old state.mechanism
  spec is_stop = command is :handle(:open | :jam | :run_out)
    or (command is :cancel(id) and (old state.queue).first() == id)

  // A stop spoils the label at the row that the paper had reached, short of its last, and that
  // uses up a label of the roll. With no whole row, nothing is spoiled.
  claim if succeeds and is_stop and (old state).work() == travel.work {
    rows = was.rows_done + min(travel.rows, travel.work.rows_left - 1)
    used = was.labels_left() - state.mechanism.labels_left()
    (command is :handle(:run_out) or used == min(rows, 1))
      and if rows > 0 {
        state.labels.row(travel.work.label)?.outcome is some(:spoiled(shown)) and shown == rows
      } else {
        state.has_no_new_label(old state)
      }
  }

  // The movement from before a stop prints no row after it, even once the fault is cleared.
  claim if succeeds {
    state.stops == old state.stops + if is_stop { 1 } else { 0 }
  }

  claim if succeeds and travel.work.stops < old state.stops {
    every key: LabelKey {
      if state.labels.row(key) is some(label) and (old state).labels.row(key) is none {
        label.outcome == :spoiled(was.rows_done)
      }
    }
  }

  // No other request touches the label under the head.
  claim if succeeds and not is_stop {
    state.mechanism.rows_done == was.rows_done and state.has_no_new_label(old state)
  }

  _ = commands.run(edit state, command, travel)
}

pub fn prove_feeding(edit state: State, rows: Size) {
  spec mechanism = old state.mechanism

  // With the right paper, the first batch gets the rows that are fed, or the rest of a good label.
  claim if first_in_queue(old state) is some(batch) and mechanism.can_print(batch.stock) {
    if mechanism.rows_done + rows < batch.stock.height {
      state.mechanism.rows_done == mechanism.rows_done + rows
    } else {
      state.batches.row((old state.queue)[0])?.good == batch.good + 1
    }
  }

  // No label is good until it has all of its rows.
  claim if first_in_queue(old state) is some(batch)
      and mechanism.rows_done + rows < batch.stock.height {
    state.has_no_new_good_label(old state)
  }

  // Feeding neither causes a fault nor clears one, though it may use up the roll.
  claim state.mechanism.is_open == mechanism.is_open
    and state.mechanism.is_jammed == mechanism.is_jammed
    and (state.mechanism.roll is none or state.mechanism.roll?.stock == mechanism.roll?.stock)

  // It never takes back a stop.
  claim state.stops >= old state.stops

  // Feeding cancels no batch.
  claim every id: BatchId {
    if state.is_canceled(id) { (old state).is_canceled(id) }
  }

  state.feed(rows)
}

pub fn prove_fetching(state: State, key: LabelKey) -> Layout {
  proved require state.is_sound()

  // Every label that the printer holds can be laid out and drawn.
  claim never panics
  claim succeeds == state.labels.has(key)

  // It shows its batch's template and values, with its own position and serial number.
  claim if succeeds and state.labels.row(key) is some(label) {
    state.designs.row(key.0) is some(design) and every serial: Text {
      if serial == state.serial_on(label) {
        result.shows(design.template, Filling {
          values: design.values,
          serial,
          position: label.position,
        })
      }
    }
  }

  label = state.label(key)
  laid_out = state.lay_out(key.0, label)
  _ = label.draw(laid_out)
  laid_out
}

spec fn State.is_canceled(self, id: BatchId) -> Bool { @batches.row(id)?.is_canceled == true }

spec fn State.has_no_new_label(self, before: State) -> Bool {
  every key: LabelKey {
    @labels.row(key) is none or before.labels.row(key) is not none
  }
}

spec fn State.has_no_new_good_label(self, before: State) -> Bool {
  every key: LabelKey {
    if @labels.row(key)?.outcome == :good { before.labels.row(key)?.outcome == :good }
  }
}

spec fn State.serial_on(self, label: Label) -> [u8] {
  serial = label.serial else return []
  zero_padded(serial.number, @serial_digits(serial.counter))
}
