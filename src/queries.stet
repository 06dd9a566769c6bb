// The requests that only read.
import ./batches { Batch, BatchId, Label }
import ./counters { Counter }
import ./protocol { Query }
import ./state { State, Work }
import ./templates { Template }

// Returns the reply. `stalled_work` is the latest whose progress couldn't be saved.
pub fn run(state: State, query: Query, stalled_work: Work?) -> Text {
  match query {
    :status => "OK {describe_status(state, stalled_work)}"
    :counters => listing(state.counters.all().map(row => describe_counter(row.key(), row.value())))
    :templates => {
      // `value()` would copy all of each template's fields.
      templates = state.templates.all()
      listing(templates.map(row => row.read(template => describe_template(row.key(), template))))
    }
    :batches => listing(state.batches.all().map(row => describe_batch(row.key(), row.value())))
    :batch(id) => "OK {describe_batch(id, state.batch(id))}"
    :labels(id) => {
      _ = state.batch(id)
      labels = state.labels.all().under(id)
      listing(labels.map(row => "{row.key().1} {describe_label(state, row.value())}"))
    }
  }
}

fn listing(lines: [Text]) -> Text {
  var reply = "OK {lines.size}"
  for line in lines { reply.add("\n{line}") }
  reply
}

fn describe_status(state: State, stalled_work: Work?) -> Text {
  mechanism = state.mechanism
  needed = state.current_batch()?.stock
  activity = match state.work() {
    none => mechanism.obstacle(needed)?.name else "idle"
    some(work) => if work == stalled_work { "stalled" } else { "printing" }
  }

  stock = mechanism.roll?.stock.describe() else "none"
  status = "{activity} stock={stock} left={mechanism.labels_left()} queued={state.queue.size}"
  extent = needed else return status
  "{status} batch={state.queue[0]} needs={extent.describe()} row={mechanism.rows_done}"
}

fn describe_batch(id: BatchId, batch: Batch) -> Text {
  stage = if batch.is_canceled { "canceled" } else if batch.owed() == 0 { "done" } else { "queued" }
  counts = "quantity={batch.quantity} good={batch.good} spoiled={batch.spoiled}"
  "{id} {stage} template={batch.template} {counts}"
}

pub fn describe_label(state: State, label: Label) -> Text {
  serial = label.serial.map(it => state.format_serial(it)) else "none"
  match label.outcome {
    :good => "good position={label.position} serial={serial}"
    :spoiled(rows) => "spoiled position={label.position} serial={serial} rows={rows}"
  }
}

fn describe_counter(name: Str, counter: Counter) -> Text {
  next = if counter.left() > 0 { counter.format(counter.next) } else { "none" }
  "{name} next={next} left={counter.left()}"
}

fn describe_template(name: Str, template: Template) -> Text {
  "{name} size={template.extent.describe()} fields={template.fields.size}"
}
