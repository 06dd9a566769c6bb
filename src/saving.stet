// Saves every change to the State. It first forgets ended batches, if they'd leave the printer too
// little memory to go on.
import error
import runtime
import server/config
import server/rules
import server/saved_state { Tx }
import ./motor { Motor }
import ./state { State, Travel, database }

// These are percentages of the memory limit. The store stops growing just past the first, which is
// what `has_memory_for_growth` allows. The data is kept under the second to leave room for
// requests, which are stopped if they need much more by then.
const store_percent = 70
const data_percent = 60

// `make_edits` is given how far the paper had moved when the change was handed to the store.
pub fn change<R: Copy + Owned, E: Copy + Owned>(
  make_edits: pure fn(edit State, edit Tx, Travel?) -> R fails E,
) -> R {
  make_room()
  travel = Motor.travel(Clock.monotonic())  // The paper may have moved while room was being made.
  database.change(rules.no_caller(), (state, tx) => make_edits(edit state, edit tx, travel))
}

// If this can't save, the change that follows is left to report the trouble.
fn make_room() {
  while is_short_of_memory() {
    id = database.state().oldest_ended_batch() else return
    database.change(rules.no_caller(), (state, tx) => {
      tx.allow_when_full()

      // Another task may have made the room meanwhile.
      if state.oldest_ended_batch() == id { state.forget_oldest_batch() }
    }) catch error.Error(_) {
      return
    }
  }
}

// Whether the data takes more than `data_percent`.
fn is_short_of_memory() -> Bool {
  limit = runtime.read(:memory_limit) else return false
  margin =
    limit.mul_div(store_percent - data_percent, 100, :floor) else panic("it's under the limit")
  code = runtime.read(:code_memory) else 0  // The store counts this too. It's 0 from 64 MB up.
  not config.has_memory_for_growth(margin + code)
}
