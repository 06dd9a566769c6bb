// Compares the printer with a plain model of it, over any run of requests and paper movements.
import ./protocol
import ./queries
import ./rejection { Rejection }

// Each height of stock has a template, and both take their numbers from one counter.
type Height = Int where 9 <= it <= 10
type Few = Int where 1 <= it <= 4
type Rows = Int where 1 <= it <= 12

type Step =
  | open
  | close
  | jam
  | run_out
  | load(Height, Few)
  | reload(Height, Few)  // Opens, loads and closes, so that runs often get to print.
  | print(Height, Few)
  | cancel(Few)
  | feed(Rows)
  | feed_whole_label

const first_serial = 90
const last_serial = 99

data Order { height: Int, owed: Int, good: Int = 0, labels: List<Text> = [] }

data Model {
  is_open: Bool = false,
  is_jammed: Bool = false,
  roll: List<Int> = [],  // the height of each blank label
  rows: Int = 0,
  serials_used: Int = 0,
  orders: List<Order> = [],
}

fn Model.current(self) -> Int? { @orders.find_where(order => order.owed > 0) }

fn Model.put_out_label(edit self, is_good: Bool) {
  if @rows == 0 { return }
  edit order = @orders[@current() else panic("rows were printed for nobody")]
  facts = "position={order.good + 1} serial={first_serial + @serials_used}"
  number = order.labels.size + 1
  order.labels.push(
    if is_good { "{number} good {facts}" } else { "{number} spoiled {facts} rows={@rows}" }
  )
  if is_good {
    order.good += 1
    order.owed -= 1
    @serials_used += 1
  }

  _ = @roll.pop()
  @rows = 0
}

fn Model.print_row(edit self) -> Bool {
  height = @orders[@current() else return false].height
  if @is_open or @is_jammed or @roll.last() != height { return false }
  @rows += 1
  if @rows == height { @put_out_label(true) }
  @rows > 0
}

// Returns whether the request is accepted.
fn Model.request(edit self, words: [Str]) -> Bool {
  numbers = words.filter_map(word => word.to_int())
  match words[0] {
    "OPEN" => {
      @put_out_label(false)
      @is_open = true
      @is_jammed = false
    }
    "CLOSE" => @is_open = false
    "JAM" => {
      if @is_open { return false }
      @put_out_label(false)
      @is_jammed = true
    }
    "RUNOUT" => {
      @put_out_label(false)
      @roll = []
    }
    "LOAD" => {
      if not @is_open { return false }
      @roll = List.filled(numbers[2], numbers[1])
    }
    "PRINT" => {
      promised = @serials_used + @orders.sum(order => order.owed) + numbers[1]
      if first_serial + promised - 1 > last_serial { return false }
      @orders.push(Order { height: numbers[0], owed: numbers[1] })
    }
    else => {
      index = numbers[0] - 1
      if index >= @orders.size or @orders[index].owed == 0 { return false }
      if @current() == index { @put_out_label(false) }
      @orders[index].owed = 0
    }
  }

  true
}

// Runs a request as a connection would, and keeps its edits only if it's accepted.
fn ask(edit state: State, request: Str) -> Text {
  lines = request.lines().map(line => copy line.bytes)
  var draft = copy state
  reply = match protocol.parse(lines[0], lines[1..]) {
    :command(command) => run(edit draft, command)
    :query(query) => queries.run(draft, query)
    :fetch(_) => panic("these tests fetch no dots")
  } catch Rejection(_) {
    return "ERR"
  }

  state = draft
  reply
}

fn requests_for(step: Step) -> List<Text> {
  match step {
    :open => ["OPEN"]
    :close => ["CLOSE"]
    :jam => ["JAM"]
    :run_out => ["RUNOUT"]
    :load(height, labels) => ["LOAD 20 {height} {labels}"]
    :reload(height, labels) => ["OPEN", "LOAD 20 {height} {labels}", "CLOSE"]
    :print(height, quantity) => ["PRINT {height} {quantity}"]
    :cancel(id) => ["CANCEL {id}"]
    :feed(_) | :feed_whole_label => []
  }
}

fn take_step(edit state: State, edit model: Model, step: Step) {
  for request in requests_for(step) {
    expect ask(edit state, request).starts_with("OK") == model.request(request.words().list())
  }

  rows = match step {
    :feed(some_rows) => Int(some_rows)
    :feed_whole_label => 10
    else => return
  }

  state.feed(rows)
  for _ in 0..rows {
    if not model.print_row() { return }
  }
}

test "the printer agrees with the model" (steps: List<Step>) {
  var state = State.new(), model = Model {}
  expect ask(edit state, "COUNTER n {first_serial}") == "OK"
  for height in [9, 10] {
    expect ask(edit state, "TEMPLATE {height} 20 {height}\nTEXT 0 0 20 9 \{#n}") == "OK"
  }

  for step in [Step.reload(9, 4), Step.print(9, 3)] + steps {
    take_step(edit state, edit model, step)
    expect state.mechanism.labels_left() == model.roll.size
    expect state.mechanism.rows_done == model.rows
    expect ask(edit state, "COUNTERS")
      .ends_with("left={last_serial - first_serial + 1 - model.serials_used}")
    for index, order in model.orders {
      expect ask(edit state, "LABELS {index + 1}")
        == (["OK {order.labels.size}"] + order.labels).join("\n")
    }
  }
}
