// The print head and the paper. Other modules can't write their fields, so `feed` is the only way
// to print a row.
import server/store
import ./geometry { Extent }
import ./rejection { Rejection }

pub const max_roll_size = 1_000_000

pub type RollSize = Int where 1 <= it <= max_roll_size

// `left` includes the label that's under the head.
pub data Roll { stock: Extent, left: RollSize }

// What an operator, or bad luck, can do to the printer.
pub type Action = open | close | load(Roll) | jam | run_out

pub fn Action.is_fault(self) -> Bool { self is :open | :jam | :run_out }

pub type Obstacle = head_open | jammed | out_of_paper | wrong_stock

pub type Progress = blocked | partway | finished

pub type Mechanism {
  pub readonly is_open: Bool = false,
  pub readonly is_jammed: Bool = false,
  pub readonly roll: Roll? = none,
  pub readonly rows_done: Size = 0,  // on the label that's under the head
}
  // A half-printed label never outlasts a fault, so it can't be finished and pass for a good one.
  claim @rows_done == 0
    or (not @is_open and not @is_jammed and @roll is some(roll) and @rows_done < roll.stock.height)

pub Mechanism is store.Row

pub fn Mechanism.new() -> Mechanism { Mechanism {} }

pub fn Mechanism.labels_left(self) -> Int { @roll?.left else 0 }

// Why a label of this size can't be printed now. With no size, any stock will do.
pub fn Mechanism.obstacle(self, needed: Extent?) -> Obstacle? {
  if @is_open { return :head_open }
  if @is_jammed { return :jammed }
  roll = @roll else return :out_of_paper
  if needed is some(extent) and extent != roll.stock { :wrong_stock } else { none }
}

pub spec fn Mechanism.can_print(self, needed: Extent) -> Bool {
  not @is_open and not @is_jammed and @roll is some(roll) and roll.stock == needed
}

// Prints up to this many more rows of a label, and stops at its end.
pub fn Mechanism.feed(edit self, needed: Extent, rows: Size) -> Progress {
  // **Safety.** It prints exactly when the head is closed and the right stock can move.
  claim (result is :blocked) == not (old self).can_print(needed)
  claim if result is :blocked { self == old self }

  // A label is finished only once all its rows are printed, and then it leaves the roll.
  claim if result is :partway { @rows_done == old @rows_done + rows and @roll == old @roll }
  claim if result is :finished {
    old @rows_done + rows >= needed.height
      and @rows_done == 0
      and @labels_left() == (old self).labels_left() - 1
  }

  if @obstacle(needed) is not none { return :blocked }
  if @rows_done + rows < needed.height {
    @rows_done += rows
    return :partway
  }

  @eject()
  :finished
}

// Like `feed`, but stops short of the label's last row.
pub fn Mechanism.feed_partway(edit self, needed: Extent?, rows: Size) {
  claim @is_open == old @is_open and @is_jammed == old @is_jammed and @roll == old @roll
  claim @rows_done
    == if needed is some(extent) and (old self).can_print(extent) {
      min(old @rows_done + rows, extent.height - 1)
    } else {
      old @rows_done
    }

  if needed is some(extent) and @obstacle(extent) is none {
    @rows_done = min(@rows_done + rows, extent.height - 1)
  }
}

// Gives up on the label under the head, if it has been started. Returns how many rows it has.
pub fn Mechanism.spoil(edit self) -> Size {
  claim result == old @rows_done and @rows_done == 0
  claim @labels_left() == (old self).labels_left() - if result > 0 { 1 } else { 0 }

  rows = @rows_done
  if rows > 0 { @eject() }
  rows
}

// Returns how many rows were on the label that this spoiled, or 0 if it spoiled none.
pub fn Mechanism.handle(edit self, action: Action) -> Size {
  claim if succeeds { result + @rows_done == old @rows_done }

  if action is :load(_) and not @is_open { fail Rejection(:head, "open the head to load a roll") }
  if action is :jam and @is_open {
    fail Rejection(:head, "paper can't jam while the head is open")
  }

  spoiled_rows = if action.is_fault() { @spoil() } else { 0 }
  match action {
    :open => {
      @is_open = true
      @is_jammed = false
    }
    :close => @is_open = false
    :load(roll) => @roll = roll
    :jam => @is_jammed = true
    :run_out => @roll = none
  }

  spoiled_rows
}

fn Mechanism.eject(edit self) {
  roll = @roll else panic("a label was being printed")
  @rows_done = 0
  @roll = RollSize.of(roll.left - 1).map(left => Roll { ..roll, left })
}
