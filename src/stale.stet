// Keeps a job from printing the old template after it has failed to replace it. Its sender may
// never read that refusal.
import ./protocol { ChangeVerb, Command }
import ./rejection { Rejection }
import ./state { database }
import ./words { Line, Name }

// The stored templates that one connection has failed to replace.
pub type Stale { names: Set<Name> = Set() }

pub fn Stale.new() -> Stale { Stale {} }

pub fn Stale.check(self, command: Command) {
  if command is :print(name, _, _) and @names.has(name) {
    fail Rejection(:stale, "this connection failed to replace template {name}")
  }
}

pub fn Stale.note_refusal(edit self, verb: ChangeVerb, line: Line) {
  if verb.template_name(line) is some(name) and database.state().templates.has(name) {
    @names.add(name)
  }
}

pub fn Stale.note_success(edit self, command: Command) {
  if command is :save_template(name, _) { @names.swap_remove(name) }
}
