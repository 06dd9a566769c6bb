// Moves the paper at a finite speed. This is the only part of the printer that knows about time.
import tasks
import server/rules
import ./state { database }

// In rows of dots a second.
pub type Speed = Int where 1 <= it <= 1_000_000

// Each step is saved, so this trades writes to the disk against how finely a fault can stop a
// label.
const steps_per_second = 10

const retry_delay = 1s

// Runs until the server shuts down.
pub fn run(speed: Speed) {
  while tasks.may_wait() {
    {
      wait_for_work()
      print_until_stopped(speed)
    } catch e {
      if tasks.is_canceled() { return }
      Log.line("the paper can't move, since its progress can't be saved: {e}")
      _ = tasks.sleep(retry_delay)
    }
  }
}

fn wait_for_work() {
  news = database.watch(state => state.rows_to_print() > 0)
  _ = news.key.wait_until(forever, () => news.is_due())
}

// A step's time is spent before its rows are printed. A fault may come meanwhile, which `feed`
// sees.
fn print_until_stopped(speed: Speed) {
  var step_began = Clock.monotonic()
  loop {
    rows = min(database.state().rows_to_print(), speed.ceil_div(steps_per_second))
    if rows == 0 { return }

    // Saving one step counts toward the time of the next, or it would slow the paper down.
    time_left = 1s * rows / speed - (Clock.monotonic() - step_began)
    if tasks.sleep(max(time_left, 0s)) is not :woke { return }
    step_began = Clock.monotonic()
    database.change(rules.no_caller(), (state, _) => state.feed(rows))
  }
}
