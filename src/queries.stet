// The requests that only read.
import ./counters { Counter }
import ./protocol { Query }
import ./state { State }

// Returns the reply.
pub fn run(state: State, query: Query) -> Text {
  match query {
    :counters => listing(
      state.counters.all().to_list().map(((name, counter)) => describe_counter(name, counter))
    )
  }
}

fn listing(lines: [Text]) -> Text {
  var reply = "OK {lines.size}"
  for line in lines { reply.add("\n{line}") }
  reply
}

fn describe_counter(name: Str, counter: Counter) -> Text {
  next = if counter.left() > 0 { counter.next.zero_pad(counter.digits) } else { "none" }
  "{name} next={next} left={counter.left()}"
}
