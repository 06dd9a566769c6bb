// Compares the printer with a plain model of it, over any run of requests and paper movements.
import random
import ./content { Filling }
import ./geometry { Extent }
import ./layout
import ./protocol { Query, Verb }
import ./queries
import ./rejection { Rejection }
import ./templates
import ./words { Line }

type Height = Int where 9 <= it <= 10
type Few = Int where 1 <= it <= 4
type Rows = Int where 1 <= it <= 12
type TemplateName = s | t
type Word = x | y | z

// They have few numbers, so that runs use them up.
table CounterName | first: Int | last: Int {
  m               | 3          | 9
  n               | 90         | 99
}

// A template that shows its caption, a batch's value, the position and any serial number.
data Form { height: Height, caption: Word, counter: CounterName? }

type Request =
  | open
  | close
  | jam
  | run_out
  | load(Height, Few)
  | add_counter(CounterName)
  | save(TemplateName, Form)
  | delete(TemplateName)
  | print(TemplateName, Few, Word)
  | reprint(age: Few, number: Few)
  | cancel(age: Few)  // 1 is the newest batch.

type Step =
  | request(Request)
  | request_in_step(Request, Rows)  // It comes once the paper has moved this far, unsaved.
  | reload(Few)  // Opens, loads the stock that's needed and closes, so that runs get to print.
  | feed(Rows)

const width = 30

// ## The model

data Printed { summary: Text, text: Text, rows: Int, position: Int }

data Order {
  template: TemplateName,
  form: Form,
  value: Word,
  quantity: Int,
  owed: Int,
  good: Int = 0,
  original: Printed? = none,
  labels: List<Printed> = [],
}

data Model {
  is_open: Bool = false,
  is_jammed: Bool = false,
  roll: List<Int> = [],  // the height of each blank label
  rows: Int = 0,
  next_serials: Map<CounterName, Int> = Map(),
  forms: Map<TemplateName, Form> = Map(),
  orders: List<Order> = [],
}

fn Model.current(self) -> Int? { @orders.find_where(order => order.owed > 0) }

fn Model.needed_height(self) -> Height? { @orders[try @current()].form.height }

fn Model.batch_id(self, age: Few) -> Int { max(@orders.size + 1 - age, 0) }

fn Model.put_out_label(edit self, is_good: Bool) {
  if @rows == 0 { return }
  edit order = @orders[@current() else panic("rows were printed for nobody")]
  var serial: Text? = none
  if order.form.counter is some(counter) {
    serial = "{@next_serials[counter]}"
    if is_good { @next_serials.increment(counter) }
  }

  position = order.original?.position else order.good + 1
  facts = "position={position} serial={serial else "none"}"
  order.labels.push(Printed {
    summary: if is_good { "good {facts}" } else { "spoiled {facts} rows={@rows}" },
    text: order.original?.text
      else "{order.form.caption.name}{order.value.name}{position}{serial else ""}",
    rows: @rows,
    position,
  })

  if is_good {
    order.good += 1
    order.owed -= 1
  }

  _ = @roll.pop()
  @rows = 0
}

fn Model.print_row(edit self) -> Bool {
  height = @needed_height() else return false
  if @is_open or @is_jammed or @roll.last() != height { return false }
  @rows += 1
  if @rows == height { @put_out_label(true) }
  @rows > 0
}

// A request that stops the paper finds it this many rows further on, but never at a label's end.
fn Model.move_before(edit self, request: Request, rows: Int) {
  is_stop = request is :open | :jam | :run_out
    or (request is :cancel(age) and @current() == @batch_id(age) - 1)
  for _ in 0..rows {
    if is_stop and @needed_height() is some(height) and @rows + 1 < height { _ = @print_row() }
  }
}

// Returns the reply, without a rejection's detail.
fn Model.answer(edit self, request: Request) -> Text {
  match request {
    :open => {
      @put_out_label(false)
      @is_open = true
      @is_jammed = false
    }
    :close => @is_open = false
    :jam => {
      if @is_open { return "ERR head" }
      @put_out_label(false)
      @is_jammed = true
    }
    :run_out => {
      @put_out_label(false)
      @roll = []
    }
    :load(height, labels) => {
      if not @is_open { return "ERR head" }
      @roll = List.filled(labels, Int(height))
    }
    :add_counter(counter) => {
      if @next_serials.has(counter) { return "ERR exists" }
      @next_serials[counter] = counter.first
    }
    :save(name, form) => {
      if form.counter is some(counter) and not @next_serials.has(counter) { return "ERR missing" }
      @forms[name] = form
    }
    :delete(name) => if @forms.swap_remove(name) is none { return "ERR missing" }
    :print(template, quantity, value) => {
      form = @forms.get(template) else return "ERR missing"
      if form.counter is some(counter) {
        promised = @orders.filter(order => order.form.counter == counter).sum(order => order.owed)
        if @next_serials[counter] + promised + quantity - 1 > counter.last { return "ERR serials" }
      }

      @orders.push(Order { template, form, value, quantity, owed: quantity })
      return "OK {@orders.size}"
    }
    :reprint(age, number) => {
      order = @orders.get(@batch_id(age) - 1) else return "ERR missing"
      original = order.labels.get(number - 1) else return "ERR missing"
      if original.rows < order.form.height { return "ERR spoiled" }
      if order.form.counter is not none { return "ERR serials" }
      @orders.push(Order { ..order, quantity: 1, owed: 1, good: 0, original, labels: [] })
      return "OK {@orders.size}"
    }
    :cancel(age) => {
      index = @batch_id(age) - 1
      if index < 0 { return "ERR missing" }
      if @orders[index].owed == 0 { return "ERR ended" }
      if @current() == index { @put_out_label(false) }
      @orders[index].owed = 0
    }
  }

  "OK"
}

// ## The printer

fn Model.spell(self, request: Request) -> Text {
  match request {
    :open => "OPEN"
    :close => "CLOSE"
    :jam => "JAM"
    :run_out => "RUNOUT"
    :load(height, labels) => "LOAD {width} {height} {labels}"
    :add_counter(counter) => "COUNTER {counter.name} {counter.first}"
    :save(name, Form { height, caption, counter }) => {
      serial = counter.map(it => "\{#{it.name}}") else ""
      field = "TEXT 0 0 {width} 9 {caption.name}\{v}\{#}{serial}"
      "TEMPLATE {name.name} {width} {height}\n{field}"
    }
    :delete(name) => "DELETE {name.name}"
    :print(template, quantity, value) => "PRINT {template.name} {quantity} v={value.name}"
    :reprint(age, number) => "REPRINT {@batch_id(age)} {number}"
    :cancel(age) => "CANCEL {@batch_id(age)}"
  }
}

// Runs a request as a connection would, and keeps its edits only if it's accepted.
fn ask(edit state: State, request: Str, travel: Travel? = none) -> Text {
  lines = request.lines().map(line => copy line.bytes)
  some(:to_change(verb)) = Verb.of(lines[0]) else panic("the model's requests are all changes")
  var draft = copy state
  reply = run(
    edit draft,
    verb.parse(Line(lines[0]), lines[1..]),
    travel,
  ) catch Rejection(rejection) {
    return "ERR {rejection.reason.name}"
  }

  state = draft
  reply
}

// ## Comparing them

fn take_step(edit state: State, edit model: Model, step: Step) {
  match step {
    :request(request) => expect ask(edit state, model.spell(request)) == model.answer(request)
    :request_in_step(request, rows) => {
      travel = state.work().map(work => Travel { work, rows, rows_of_next_step: 0 })
      model.move_before(request, rows)
      expect ask(edit state, model.spell(request), travel) == model.answer(request)
    }
    :reload(labels) => {
      height = model.needed_height() else 9
      for request in [Request.open, :load(height, labels), :close] {
        take_step(edit state, edit model, :request(request))
      }
    }
    :feed(rows) => {
      state.feed(rows)
      for _ in 0..rows {
        if not model.print_row() { return }
      }
    }
  }
}

fn reply_to(state: State, query: Query) -> Text { queries.run(state, query, stalled_work: none) }

fn listing(lines: [Text]) -> Text { (["OK {lines.size}"] + lines).join("\n") }

fn expect_same_lists(state: State, model: Model) {
  expect state.mechanism.labels_left() == model.roll.size
  expect state.mechanism.rows_done == model.rows
  expect reply_to(state, :counters) == listing(CounterName.all.filter_map(counter => {
    next = try model.next_serials.get(counter)
    left = counter.last + 1 - next
    "{counter.name} next={if left > 0 { "{next}" } else { "none" }} left={left}"
  }))

  expect reply_to(state, :templates) == listing(TemplateName.all.filter_map(name => {
    form = try model.forms.get(name)
    "{name.name} size={width}x{form.height} fields=1"
  }))

  var waiting = List<Int>()
  for index, Order { template, quantity, owed, good, labels, .. } in model.orders {
    id = index + 1
    if owed > 0 { waiting.push(id) }
    stage = if owed > 0 { "queued" } else if good == quantity { "done" } else { "canceled" }
    counts = "quantity={quantity} good={good} spoiled={labels.size - good}"
    expect reply_to(state, :batch(id)) == "OK {id} {stage} template={template.name} {counts}"
    expect reply_to(state, :labels(id))
      == listing(List.filled_by(labels.size, i => "{i + 1} {labels[i].summary}"))
  }

  expect state.queue == waiting
}

// Each label has to look like one whose template has the model's text, and no placeholders.
fn expect_same_dots(state: State, model: Model) {
  for index, order in model.orders {
    extent = Extent { width, height: order.form.height }
    for at, printed in order.labels {
      plain = templates.parse(extent, [copy "TEXT 0 0 {width} 9 {printed.text}".bytes])
      expected = layout.lay_out(plain, Filling {}).draw().rows[..printed.rows]
        + List.filled(extent.height - printed.rows, List.filled(width, u8('.')))
      label = state.label((index + 1, at + 1))
      expect label.draw(state.lay_out(index + 1, label)).rows == expected
    }
  }
}

fn compare(steps: [Step]) {
  opening: List<Step> = [
    :request(:add_counter(:n)),
    :request(:save(:t, Form { height: 9, caption: :x, counter: :n })),
    :request(:print(:t, 3, :y)),
    :reload(4),
  ]
  var state = State.new(), model = Model {}
  for step in opening + steps {
    take_step(edit state, edit model, step)
    expect_same_lists(state, model)
  }

  expect_same_dots(state, model)
}

test "the printer agrees with the model" (steps: List<Step>) { compare(steps) }

// Most generated runs are too short to finish several batches or use up a counter.
test "the printer agrees with the model on a long, busy run" {
  var rng = random.new(each(0..20))
  compare(List.filled_by(150, _ => busy_step(edit rng)))
}

// Few of a busy run's labels are recent and have no serial number, as a reprint needs.
test "the printer agrees with the model on a run with many reprints" {
  var rng = random.new(each(0..20))
  opening: List<Step> = [
    :request(:cancel(1)),
    :request(:save(:t, Form { height: 9, caption: :x, counter: none })),
    :request(:print(:t, 4, :z)),
  ]
  compare(
    opening + List.filled_by(150, _ => match rng.below(3) {
      0 => Step.request(:reprint(1 + rng.below(4), 1 + rng.below(3)))
      1 => :feed(9)
      else => busy_step(edit rng)
    })
  )
}

fn busy_step(edit rng: random.Rng) -> Step {
  few: Few = 1 + rng.below(4)
  height: Height = 9 + rng.below(2)
  name = TemplateName.all[rng.below(2)]
  word = Word.all[rng.below(3)]
  counter = CounterName.all.get(rng.below(3))
  match rng.below(25) {
    0 => :request([Request.open, :jam, :run_out, :load(height, few)][rng.below(4)])
    1 => :request(:add_counter(counter else :m))
    2 => :request(:delete(name))
    3 => :request(:cancel(few))
    4..=6 => :request(:save(name, Form { height, caption: word, counter }))
    7..=9 => :request(:print(name, few, word))
    10..=12 => :reload(few)
    13 => :request_in_step([Request.jam, :close, :cancel(few)][rng.below(3)], 1 + rng.below(12))
    else => :feed(1 + rng.below(12))
  }
}
