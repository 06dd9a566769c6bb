// What the printer has to do, since one that did nothing would keep all of its safeguards.
//
// Each function is like a test that's proved for every input, and nothing calls it. The claims
// aren't on the functions that they're about, where they'd hide the edits from the safeguards'
// proofs.
part of state

import ./commands
import ./protocol { Command }

pub fn prove_request(edit state: State, command: Command) -> Text {
  // An accepted PRINT queues the batch that was asked for, and replies with its number.
  claim if succeeds and command is :print(template, quantity, values) {
    state.queue.last() is some(id)
      and result == "OK {id}"
      and state.batches.row(id) is some(batch)
      and batch.template == template
      and batch.quantity == quantity
      and state.designs.row(id) is some(design)
      and identical(design.values, values)
  }

  // No request cancels a batch, except a CANCEL that names it.
  claim every id: BatchId {
    if succeeds and state.is_canceled(id) and not (old state).is_canceled(id) {
      command is :cancel(named) and named == id
    }
  }

  commands.run(edit state, command)
}

pub fn prove_feeding(edit state: State, rows: Size) {
  spec mechanism = old state.mechanism

  // With the right paper, the first batch gets the rows that are fed, or the rest of a good label.
  claim if first_in_queue(old state) is some(batch) and mechanism.can_print(batch.stock) {
    if mechanism.rows_done + rows < batch.stock.height {
      state.mechanism.rows_done == mechanism.rows_done + rows
    } else {
      state.batches.row((old state.queue)[0])?.good == batch.good + 1
    }
  }

  // Feeding cancels no batch.
  claim every id: BatchId {
    if state.is_canceled(id) { (old state).is_canceled(id) }
  }

  state.feed(rows)
}

pub fn prove_fetching(state: State, key: LabelKey) -> Layout {
  proved require state.is_sound()

  // Every label that the printer holds can be laid out and drawn.
  claim never panics
  claim succeeds == state.labels.has(key)

  // It shows its batch's template and values, with its own position and serial number.
  claim if succeeds and state.labels.row(key) is some(label) {
    state.designs.row(key.0) is some(design) and every serial: Text {
      if serial == state.serial_on(label) {
        result.shows(design.template, Filling {
          values: design.values,
          serial,
          position: label.position,
        })
      }
    }
  }

  label = state.label(key)
  laid_out = state.lay_out(key.0, label)
  _ = label.draw(laid_out)
  laid_out
}

spec fn State.is_canceled(self, id: BatchId) -> Bool { @batches.row(id)?.is_canceled == true }

spec fn State.serial_on(self, label: Label) -> [u8] {
  serial = label.serial else return []
  zero_padded(serial.number, @serial_digits(serial.counter))
}
