// Moves the paper at a finite speed. This is the only part of the printer that knows about time.
import tasks
import ./saving
import ./state { Travel, Work, database }

// In rows of dots a second.
pub type Speed = Int where 1 <= it <= 1_000_000

// Each step is saved, so this trades writes to the disk against how finely STATUS and a restart
// follow the paper.
const steps_per_second = 10

// Timers fire a little late, and the next steps make up for that. They don't for a longer stall,
// since labels would then come out in a rush.
const max_lag = 10ms

const retry_delay = 1s

fn rows_per_step(speed: Speed) -> Size { speed.ceil_div(steps_per_second) }

// ## What requests can see of the motor

// `next_began` is set while the step is being saved.
data Step { work: Work, began: MonotonicTime, next_began: MonotonicTime? = none }

// `stalled_at` is the latest step that couldn't be saved. The stall is over once the work moves on.
pub type Drive { speed: Speed, step: Step? = none, stalled_at: Work? = none }

pub shared port Motor = Drive { set_step, stall, stalled_work, travel }

pub fn Drive.new(speed: Speed) -> Drive { Drive { speed } }

fn Drive.set_step(edit self, step: Step?) { @step = step }

fn Drive.stall(edit self, work: Work) {
  @step = none
  @stalled_at = work
}

pub fn Drive.stalled_work(self) -> Work? { @stalled_at }

pub fn Drive.travel(self, now: MonotonicTime) -> Travel? {
  step = @step else return none
  Travel {
    work: step.work,
    rows: if @stalled_at == step.work { 0 } else { @rows_in(now - step.began) },
    rows_of_next_step: step.next_began.map(began => @rows_in(now - began)) else 0,
  }
}

// If the motor is late, the paper waits for it at the end of the step.
fn Drive.rows_in(self, time: Duration) -> Size { min(time * @speed / 1s, rows_per_step(@speed)) }

// ## Moving the paper

// Runs until the server shuts down.
pub fn run(speed: Speed) {
  while tasks.may_wait() {
    {
      wait_for_work()
      print_until_stopped(speed)
      Motor.set_step(none)
    } catch e {
      Motor.set_step(none)
      if tasks.is_canceled() { return }
      Log.line("the paper can't move: {e}")
      _ = tasks.sleep(retry_delay)
    }
  }
}

fn wait_for_work() {
  news = database.watch(state => state.work() is not none)
  _ = news.key.wait_until(forever, () => news.is_due())
}

// A step's time is spent before its rows are printed, and counts only for the work that it was
// spent on. So if a fault or a cancellation comes meanwhile, this returns, and leaves it to that
// request to print the rows that the paper had reached.
fn print_until_stopped(speed: Speed) {
  var next_work = database.state().work(), step_began = Clock.monotonic()
  while next_work is some(work) {
    step = Step { work, began: step_began }
    Motor.set_step(step)
    rows = min(work.rows_left, rows_per_step(speed))
    step_ends = step_began + 1s * rows / speed
    if not keep_at(work, until: step_ends) { return }

    // Saving one step counts toward the time of the next, or it would slow the paper down.
    step_began = max(step_ends, Clock.monotonic() - max_lag)
    Motor.set_step(Step { ..step, next_began: step_began })
    next_work = saving.change((state, tx, _) => {
      // A batch has to end before its memory can be freed.
      tx.allow_when_full()

      if state.work() != work { return none }  // `keep_at` can't see a change until it's saved.
      state.feed(rows)
      state.work()
    }) catch e {
      if tasks.is_canceled() { return }
      Log.line("the paper can't move, since its progress can't be saved: {e}")
      Motor.stall(work)
      _ = keep_at(work, until: Clock.monotonic() + retry_delay)
      return
    }
  }
}

// Waits until that time. Returns false as soon as the work changes or the server shuts down.
fn keep_at(work: Work, until: MonotonicTime) -> Bool {
  while tasks.may_wait() and database.state().work() == work {
    time_left = until - Clock.monotonic()
    if time_left <= 0s { return true }
    news = database.watch(state => state.work() != work)
    _ = news.key.wait_until(time_left, () => news.is_due())
  }

  false
}
