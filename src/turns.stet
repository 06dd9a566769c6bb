// Keeps a connection's changes behind the jobs that were sent and closed before it was opened.
//
// A closed job's end may be hidden behind input that hasn't been read. So a newcomer waits for each
// older connection that has anything to read, until that one ends, or finds that it has no closed
// job, or has to wait for its own client.
import net
import sorted { SortedMap }
import tasks

// Connections are numbered as they're opened.
type Number = Int

pub type Activity =
  | running
  | waiting   // Its turn hasn't come.
  | fetching  // A label may wait a long time to be drawn and read.
  | blocked   // The client isn't taking its replies.

// The connections up to `lets_pass` were already open when this one last had no closed job.
data Sender { socket: net.ConnId, activity: Activity = :running, lets_pass: Number }

pub type Senders {
  open: SortedMap<Number, Sender> = SortedMap(),
  last: Number = 0,
  waiting: Size = 0,  // How many have the activity :waiting.
}

pub shared port Turns = Senders {
  add,
  remove,
  set_activity,
  has_newcomers,
  let_newcomers_pass,
  sender,
  number_before,
  is_crowded,
}

// Each connection derives a key from this, which is woken when it may have stopped holding others
// up.
const moved = tasks.Notify.new()

const turn_came = tasks.Notify.new()

pub fn Senders.new() -> Senders { Senders {} }

fn Senders.add(edit self, socket: net.ConnId) -> Number {
  @last += 1
  _ = @open.put(@last, Sender { socket, lets_pass: @last })
  @last
}

fn Senders.remove(edit self, number: Number) {
  // A connection that's stopped as it waits may be removed before its Aside is dropped.
  if @open.remove(number)?.activity is some(:waiting) { @end_a_wait() }
  moved.derive(number).wake_all()
}

// Returns the activity that it replaces. If a connection is stopped, its cleanups may run again, so
// it may have been removed by then.
fn Senders.set_activity(edit self, number: Number, activity: Activity) -> Activity {
  edit sender = @open.get(number) else return activity
  was = replace(edit sender.activity, activity)
  if activity is :waiting { @waiting += 1 }
  if was is :waiting { @end_a_wait() }
  if activity is :fetching | :blocked { moved.derive(number).wake_all() }
  was
}

fn Senders.end_a_wait(edit self) {
  @waiting -= 1
  turn_came.wake_all()
}

// Whether those that wait for their turn have half of the places that the others leave.
fn Senders.is_crowded(self, max_connections: Int) -> Bool {
  others = @open.size - @waiting
  @waiting > 0 and 2 * @waiting >= max_connections - others
}

fn Senders.has_newcomers(self, number: Number) -> Bool { @open.get(number)?.lets_pass != @last }

fn Senders.let_newcomers_pass(edit self, number: Number) {
  edit sender = @open.get(number) else panic("a connection is listed until its Turn is dropped")
  sender.lets_pass = @last
  moved.derive(number).wake_all()
}

fn Senders.sender(self, number: Number) -> Sender? { @open.get(number) }

fn Senders.number_before(self, number: Number) -> Number? {
  for entry in @open.iter().less_than(number).descending() { return entry.key }
  none
}

// A sender can close jobs faster than they run, and a full listener would refuse the rest unseen.
// This leaves them in the system's queue instead.
pub fn wait_for_room(max_connections: Int) {
  _ = turn_came.wait_until(forever, () => not Turns.is_crowded(max_connections))
}

// One connection's place among them.
pub unique type Turn { number: Number, has_come: Bool = false } cleanup Turns.remove(number)

pub fn Turn.new(socket: net.ConnId) -> Turn { Turn { number: Turns.add(socket) } }

// Returns once no older connection holds this one up, or the task is canceled. Starting with the
// latest means that a job's end wakes only the next in line.
pub fn Turn.wait(edit self) {
  if @has_come { return }
  _aside = @step_aside(:waiting)
  var number = @number
  while Turns.number_before(number) is some(older) {
    if not moved.derive(older).wait_until(forever, () => not holds_up(older, @number)) { return }
    number = older
  }

  @has_come = true
}

fn holds_up(older: Number, newcomer: Number) -> Bool {
  sender = Turns.sender(older) else return false
  sender.lets_pass < newcomer and match sender.activity {
    // It may have a closed job, and will soon find out.
    :running | :waiting => Net.peek(sender.socket) is not :quiet
    :fetching => false

    // A client that's slow to read could keep it blocked for a minute. But one that has closed
    // answers the replies with a reset, so that the write is about to fail and the job to go on.
    :blocked => Net.peek(sender.socket) is :broken
  }
}

pub fn Turn.has_newcomers(self) -> Bool { Turns.has_newcomers(@number) }

pub fn Turn.let_newcomers_pass(self) { Turns.let_newcomers_pass(@number) }

// The connection goes back to what it was doing when this is dropped.
pub unique type Aside { number: Number, was: Activity } cleanup Turns.set_activity(number, was)

pub fn Turn.step_aside(self, activity: Activity) -> Aside {
  Aside { number: @number, was: Turns.set_activity(@number, activity) }
}
