// Parses a request. README.md lists the commands.
import ./batches { BatchId, LabelKey, Quantity }
import ./counters { Counter }
import ./mechanism { Action, Roll, RollSize }
import ./rejection { Rejection }
import ./templates { Template }
import ./words { Name, Settings, parse_extent, parse_name, parse_number }

const quotes = ascii_set(`$'"`)

pub type Request = query(Query) | fetch(LabelKey) | command(Command)

// A request that only reads.
pub type Query = status | counters | templates | batches | batch(BatchId) | labels(BatchId)

// A request that changes the printer.
pub type Command =
  | add_counter(name: Name, counter: Counter)
  | save_template(name: Name, template: Template)
  | delete_template(name: Name)
  | print(template: Name, quantity: Quantity, values: Settings)
  | reprint(LabelKey)
  | cancel(BatchId)
  | handle(Action)

// What each command takes after its name.
table usage(command: Str) -> Str? {
  "COUNTER"                              => "name first-number"
  "TEMPLATE"                             => "name width height, then a line for each field, then END"
  "DELETE"                               => "template"
  "PRINT"                                => "template quantity name=value..."
  "BATCH" or "CANCEL" or "LABELS"        => "batch"
  "LABEL" or "REPRINT"                   => "batch number"
  "LOAD"                                 => "width height labels"
  "COUNTERS" or "TEMPLATES" or "BATCHES" or "STATUS" => "no arguments"
  "OPEN" or "CLOSE" or "JAM" or "RUNOUT" => "no arguments"
  else                                   => none
}

const reads: List<Text> = ["STATUS", "COUNTERS", "TEMPLATES", "BATCHES", "BATCH", "LABELS", "LABEL"]

pub fn first_word(line: [u8]) -> Text { (line.words().first() else []).utf8_lossy() }

// Whether the request goes on to an END line. That's so even if this line has a mistake in it.
pub fn has_body(line: [u8]) -> Bool { first_word(line) == "TEMPLATE" }

// Whether the request is a Command, or would be but for a mistake.
pub fn is_change(line: [u8]) -> Bool {
  command = first_word(line)
  usage(command) is not none and not reads.has(command)
}

// The template that a TEMPLATE line is for, even if the line can't be parsed.
pub fn template_name(line: [u8]) -> Name? {
  if not has_body(line) { return none }
  parts = words.split(line) catch _ {
    line.words().map(word => word.trim_chars(quotes).utf8_lossy())
  }

  Name.of(try parts.get(1))
}

pub fn parse(line: [u8], body: [List<u8>]) -> Request {
  // The first word is tested by itself, so that another protocol's line is unknown however it goes
  // on.
  arguments = usage(first_word(line)) else fail Rejection(:unknown, "that isn't a command")

  parts = words.split(line)
  match parts[..] {
    ["COUNTER", name, first] => :command(:add_counter(parse_name(name), parse_counter(first)))
    ["COUNTERS"] => :query(:counters)
    ["TEMPLATE", name, width, height] =>
      :command(:save_template(parse_name(name), templates.parse(parse_extent(width, height), body)))
    ["TEMPLATES"] => :query(:templates)
    ["DELETE", name] => :command(:delete_template(parse_name(name)))
    ["PRINT", name, quantity, ..] =>
      :command(:print(parse_name(name), parse_quantity(quantity), words.parse_settings(parts[3..])))
    ["REPRINT", id, number] => :command(:reprint((parse_number(id), parse_number(number))))
    ["CANCEL", id] => :command(:cancel(parse_number(id)))
    ["BATCHES"] => :query(:batches)
    ["BATCH", id] => :query(:batch(parse_number(id)))
    ["LABELS", id] => :query(:labels(parse_number(id)))
    ["LABEL", id, number] => :fetch((parse_number(id), parse_number(number)))
    ["STATUS"] => :query(:status)
    ["OPEN"] => :command(:handle(:open))
    ["CLOSE"] => :command(:handle(:close))
    ["LOAD", width, height, labels] => :command(:handle(:load(parse_roll(width, height, labels))))
    ["JAM"] => :command(:handle(:jam))
    ["RUNOUT"] => :command(:handle(:run_out))
    else => fail Rejection(:syntax, "{first_word(line)} takes {arguments}")
  }
}

fn parse_counter(first: Str) -> Counter {
  Counter.starting_at(first)
    else fail Rejection(:syntax, "a serial number has 1 to {counters.max_digits} digits")
}

fn parse_quantity(word: Str) -> Quantity {
  Quantity.of(parse_number(word))
    else fail Rejection(:syntax, "a batch has 1 to {batches.max_quantity} labels")
}

fn parse_roll(width: Str, height: Str, labels: Str) -> Roll {
  Roll {
    stock: parse_extent(width, height),
    left: RollSize.of(parse_number(labels))
      else fail Rejection(:syntax, "a roll has 1 to {mechanism.max_roll_size} labels"),
  }
}
