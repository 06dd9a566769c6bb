// The printer's memory, which is saved after every change.
import server/saved_state
import server/store
import ./counters { Counter }
import ./rejection { Rejection }
import ./words { Name }

const max_counters = 10_000

pub type State { pub readonly counters: store.Table<Name, Counter> = store.Table() }

pub State is store.Tables

pub const database = saved_state.Database<State>.new()

pub State is saved_state.Stored {
  fn rules(_before: State, _after: State, edit _tx: saved_state.Tx) {}
}

// A counter is never replaced or removed, since its numbers could then be printed again.
pub fn State.add_counter(edit self, name: Name, counter: Counter) {
  if @counters.has(name) { fail Rejection(:exists, "there's already a counter {name}") }
  if @counters.size() >= max_counters { fail Rejection(:full, "there are too many counters") }
  @counters.insert(name, counter)
}
