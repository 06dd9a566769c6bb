// Forgets ended batches early, if they'd leave the printer too little memory to go on.
import error
import runtime
import server/config
import server/rules
import ./state { database }

// The store stops growing just past what `has_memory_for_growth` allows, which is 70% of the limit.
// Another tenth is left for requests, which are stopped if they need much more by then.
fn is_short() -> Bool {
  limit = runtime.read(:memory_limit) else return false
  code = runtime.read(:code_memory) else 0  // The store counts this too. It's 0 from 64 MB up.
  not config.has_memory_for_growth(limit / 10 + code)
}

// Call this before each change. If it can't save, that change is left to report the trouble.
pub fn make_room() {
  while is_short() {
    id = database.state().oldest_ended_batch() else return
    database.change(rules.no_caller(), (state, tx) => {
      tx.allow_when_full()

      // Another task may have made the room meanwhile.
      if state.oldest_ended_batch() == id { state.forget_oldest_batch() }
    }) catch error.Error(_) {
      return
    }
  }
}
