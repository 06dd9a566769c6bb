// Parses a request. README.md lists the commands.
//
// A request's first word is its verb, and the table that has the verb says whether it's a read or a
// change. That's known even if the rest of the line has a mistake. A verb's `usage` is what it
// takes.
import ./batches { BatchId, LabelKey, Quantity }
import ./counters { Counter }
import ./mechanism { Action, Roll, RollSize }
import ./rejection { Rejection }
import ./templates { Template }
import ./words { Line, Name, Settings, parse_extent, parse_name, parse_number, parse_settings }

pub type Verb = to_read(ReadVerb) | to_change(ChangeVerb)

// The first word is tested by itself, so that another protocol's line is unknown however it goes
// on.
pub fn Verb.of(line: [u8]) -> Verb? {
  word = try line.words().first()
  if ReadVerb.all.first_where(verb => verb.word.bytes == word) is some(verb) {
    return :to_read(verb)
  }

  :to_change(try ChangeVerb.all.first_where(verb => verb.word.bytes == word))
}

// Whether the request goes on to an END line.
pub fn Verb.has_body(self) -> Bool { self is :to_change(:template) }

// ## Reads

pub table ReadVerb | word: Str | usage: Str = "no arguments" {
  status           | "STATUS"
  counters         | "COUNTERS"
  templates        | "TEMPLATES"
  batches          | "BATCHES"
  batch            | "BATCH"   | "batch"
  labels           | "LABELS"  | "batch"
  label            | "LABEL"   | "batch number"
}

pub type Read = query(Query) | fetch(LabelKey)

pub type Query = status | counters | templates | batches | batch(BatchId) | labels(BatchId)

pub fn ReadVerb.parse(self, line: Line) -> Read {
  arguments = line.words_after(@word) else fail misuse(@word, @usage)
  match self {
    :status => if arguments is [] { return :query(:status) }
    :counters => if arguments is [] { return :query(:counters) }
    :templates => if arguments is [] { return :query(:templates) }
    :batches => if arguments is [] { return :query(:batches) }
    :batch => if arguments is [id] { return :query(:batch(parse_number(id))) }
    :labels => if arguments is [id] { return :query(:labels(parse_number(id))) }
    :label => if arguments is [id, number] { return :fetch(parse_label_key(id, number)) }
  }

  fail misuse(@word, @usage)
}

// ## Changes

pub table ChangeVerb | word: Str  | usage: Str = "no arguments" {
  counter            | "COUNTER"  | "name first-number"
  template           | "TEMPLATE" | "name width height, then a line for each field, then END"
  delete             | "DELETE"   | "template"
  print              | "PRINT"    | "template quantity name=value..."
  reprint            | "REPRINT"  | "batch number"
  cancel             | "CANCEL"   | "batch"
  load               | "LOAD"     | "width height labels"
  open               | "OPEN"
  close              | "CLOSE"
  jam                | "JAM"
  run_out            | "RUNOUT"
}

pub type Command =
  | add_counter(name: Name, counter: Counter)
  | save_template(name: Name, template: Template)
  | delete_template(name: Name)
  | print(template: Name, quantity: Quantity, values: Settings)
  | reprint(LabelKey)
  | cancel(BatchId)
  | handle(Action)

pub fn ChangeVerb.parse(self, line: Line, body: [List<u8>]) -> Command {
  arguments = line.words_after(@word) else fail misuse(@word, @usage)
  match self {
    :counter => if arguments is [name, first] {
      return :add_counter(parse_name(name), parse_counter(first))
    }
    :template => if arguments is [name, width, height] {
      return :save_template(parse_name(name), templates.parse(parse_extent(width, height), body))
    }
    :delete => if arguments is [name] { return :delete_template(parse_name(name)) }
    :print => if arguments is [name, quantity, ..] {
      return :print(parse_name(name), parse_quantity(quantity), parse_settings(arguments[2..]))
    }
    :reprint => if arguments is [id, number] { return :reprint(parse_label_key(id, number)) }
    :cancel => if arguments is [id] { return :cancel(parse_number(id)) }
    :load => if arguments is [width, height, labels] {
      return :handle(:load(parse_roll(width, height, labels)))
    }
    :open => if arguments is [] { return :handle(:open) }
    :close => if arguments is [] { return :handle(:close) }
    :jam => if arguments is [] { return :handle(:jam) }
    :run_out => if arguments is [] { return :handle(:run_out) }
  }

  fail misuse(@word, @usage)
}

// The template that a request is meant to store, even if it can't be parsed.
pub fn ChangeVerb.template_name(self, line: Line) -> Name? {
  if self is :template { Name.of(try line.likely_word(1)) } else { none }
}

// ## Arguments

fn misuse(verb: Str, usage: Str) -> Rejection { Rejection(:syntax, "{verb} takes {usage}") }

fn parse_label_key(id: Str, number: Str) -> LabelKey { (parse_number(id), parse_number(number)) }

fn parse_counter(first: Str) -> Counter {
  Counter.starting_at(first)
    else fail Rejection(:syntax, "a serial number has 1 to {counters.max_digits} digits")
}

fn parse_quantity(word: Str) -> Quantity {
  Quantity.of(parse_number(word))
    else fail Rejection(:syntax, "a batch has 1 to {batches.max_quantity} labels")
}

fn parse_roll(width: Str, height: Str, labels: Str) -> Roll {
  Roll {
    stock: parse_extent(width, height),
    left: RollSize.of(parse_number(labels))
      else fail Rejection(:syntax, "a roll has 1 to {mechanism.max_roll_size} labels"),
  }
}
