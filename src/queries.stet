// The requests that only read.
import ./counters { Counter }
import ./protocol { Query }
import ./state { State }
import ./templates { Template }

// Returns the reply.
pub fn run(state: State, query: Query) -> Text {
  match query {
    :status => "OK {describe_status(state)}"
    :counters => listing(state.counters.all().map(row => describe_counter(row.key(), row.value())))
    :templates =>
      listing(state.templates.all().map(row => describe_template(row.key(), row.value())))
  }
}

fn listing(lines: [Text]) -> Text {
  var reply = "OK {lines.size}"
  for line in lines { reply.add("\n{line}") }
  reply
}

fn describe_status(state: State) -> Text {
  mechanism = state.mechanism
  activity = mechanism.obstacle(none)?.name else "idle"
  stock = mechanism.roll?.stock.describe() else "none"
  "{activity} stock={stock} left={mechanism.labels_left()}"
}

fn describe_counter(name: Str, counter: Counter) -> Text {
  next = if counter.left() > 0 { counter.next.zero_pad(counter.digits) } else { "none" }
  "{name} next={next} left={counter.left()}"
}

fn describe_template(name: Str, template: Template) -> Text {
  "{name} size={template.extent.describe()} fields={template.fields.size}"
}
