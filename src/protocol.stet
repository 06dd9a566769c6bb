// Parses a request. README.md lists the commands.
import ./counters { Counter }
import ./rejection { Rejection }
import ./words { Name, parse_name }

pub type Request = query(Query) | command(Command)

// A request that only reads.
pub type Query = | counters

// A request that changes the printer.
pub type Command = | add_counter(name: Name, counter: Counter)

table usage(command: Str) -> Str? {
  "COUNTER"  => "COUNTER name first-number"
  "COUNTERS" => "COUNTERS"
  else       => none
}

pub fn parse(line: [u8]) -> Request {
  // The first word is tested by itself, so that another protocol's line is unknown however it goes
  // on.
  expected = usage((line.words().first() else []).utf8_lossy())
    else fail Rejection(:unknown, "that isn't a command")

  match words.split(line)[..] {
    ["COUNTER", name, first] => :command(:add_counter(parse_name(name), parse_counter(first)))
    ["COUNTERS"] => :query(:counters)
    else => fail Rejection(:syntax, "expected {expected}")
  }
}

fn parse_counter(first: Str) -> Counter {
  Counter.starting_at(first)
    else fail Rejection(:syntax, "a serial number has 1 to {counters.max_digits} digits")
}
