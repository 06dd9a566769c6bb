// The printer's memory, which is saved after every change.
import server/saved_state
import server/store
import ./counters { Counter }
import ./layout
import ./mechanism { Action, Mechanism }
import ./rejection { Rejection }
import ./templates { Template }
import ./words { Name }

const max_counters = 10_000
const max_templates = 1_000

pub type State {
  pub readonly mechanism: Mechanism = Mechanism.new(),
  pub readonly counters: store.Table<Name, Counter> = store.Table(),
  pub readonly templates: store.Table<Name, Template> = store.Table(),
}

pub State is store.Tables

pub const database = saved_state.Database<State>.new()

pub State is saved_state.Stored {
  fn rules(_before: State, _after: State, edit _tx: saved_state.Tx) {}
}

// ## Counters

// A counter is never replaced or removed, since its numbers could then be printed again.
pub fn State.add_counter(edit self, name: Name, counter: Counter) {
  if @counters.has(name) { fail Rejection(:exists, "there's already a counter {name}") }
  if @counters.size() >= max_counters { fail Rejection(:full, "there are too many counters") }
  @counters.insert(name, counter)
}

pub fn State.counter(self, name: Name) -> Counter {
  @counters.get(name) else fail Rejection(:missing, "there's no counter {name}")
}

// ## Templates

pub fn State.template(self, name: Name) -> Template {
  @templates.get(name) else fail Rejection(:missing, "there's no template {name}")
}

// Replaces any template with that name.
pub fn State.save_template(edit self, name: Name, template: Template) {
  layout.check_fixed_parts(template)
  if template.counter() is some(counter) { _ = @counter(counter) }
  if @templates.size() >= max_templates and not @templates.has(name) {
    fail Rejection(:full, "there are too many templates")
  }

  @templates.put(name, template)
}

pub fn State.delete_template(edit self, name: Name) {
  _ = @template(name)
  @templates.remove(name)
}

// ## Paper

pub fn State.handle(edit self, action: Action) { _ = @mechanism.handle(action) }
