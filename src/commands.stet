// The requests that write. Each edits a draft of the State, which is discarded if it's rejected.
import ./protocol { Command }
import ./state { State, Travel }

// Returns the reply. `travel` is how far the paper had moved when the request was read.
pub fn run(edit state: State, command: Command, travel: Travel?) -> Text {
  match command {
    :add_counter(name, counter) => state.add_counter(name, counter)
    :save_template(name, template) => state.save_template(name, template)
    :delete_template(name) => state.delete_template(name)
    :print(template, quantity, values) => return "OK {state.submit(template, quantity, values)}"
    :reprint(key) => return "OK {state.reprint(key)}"
    :cancel(id) => state.cancel(id, travel)
    :handle(action) => state.handle(action, travel)
  }

  "OK"
}
