// A batch is one request for labels.
import ./bitmap { Bitmap }
import ./content { Filling }
import ./geometry { Dot, Extent }
import ./layout { Layout }
import ./rejection { Rejection }
import ./templates { Template }
import ./words { Name, Settings }

pub const max_quantity = 10_000

pub type Quantity = Int where 1 <= it <= max_quantity
pub type BatchId = Int

pub data Batch {
  template: Name,
  stock: Extent,
  counter: Name?,
  quantity: Quantity,
  good: Size = 0,
  spoiled: Size = 0,
  is_canceled: Bool = false,
  original: Original? = none,  // Only a reprint has one.
} where good <= quantity

// The label that a reprint repeats. Its position is kept here, since the label may be forgotten.
pub data Original { key: LabelKey, position: Int }

pub fn Batch.next_position(self) -> Int { @original?.position else @good + 1 }

pub fn Batch.labels_out(self) -> Int { @good + @spoiled }

// How many good labels are still to come.
pub fn Batch.owed(self) -> Size {
  if @is_canceled { 0 } else { @quantity - @good }
}

pub data Serial { counter: Name, number: Int }

// A spoiled label has only its first rows.
pub type Outcome = good | spoiled(rows: Size)

// A label that has come out of the printer. Its dots are drawn when it's fetched. A spoiled label
// has the position and the serial number that it would have had, which the next one takes over.
pub data Label { outcome: Outcome, position: Int, serial: Serial? }

pub fn Label.draw(self, layout: Layout) -> Bitmap {
  // A good label has all of the layout's dots, and a spoiled one has those in its first rows.
  claim every dot: Dot {
    result.is_black(dot) == (layout.inks(dot) and if @outcome is :spoiled(rows) { dot.y < rows })
  }

  var dots = layout.draw()
  if @outcome is :spoiled(rows) { dots.erase_from(rows) }
  dots
}

// A batch's labels are numbered from 1 as they come out, whether they're good or spoiled.
pub type LabelKey = (BatchId, Int)

// What a batch's labels show. It has its own copy of the template, which may be replaced later. It
// isn't part of Batch, because that's saved again for every label.
pub data Design { template: Template, values: Settings }

pub fn Design.lay_out(self, serial: Str, position: Int) -> Layout {
  spec filling = Filling { values: @values, serial, position }
  claim succeeds == layout.label_fits(@template, filling)
  claim if succeeds { result.shows(@template, filling) }

  layout.lay_out(@template, Filling { values: @values, serial, position })
}

// Whether each label up to this position fits, with any serial number that has this many digits.
pub spec fn Design.always_fits(self, digits: Int, last_position: Int) -> Bool {
  opaque
  every filling: Filling {
    if identical(filling.values, @values)
        and content.is_digits(filling.serial)
        and filling.serial.size == digits
        and 1 <= filling.position <= last_position {
      layout.label_fits(@template, filling)
    }
  }
}

// So a reprint needs no check of its own.
pub proof fn earlier_labels_fit(design: Design, digits: Int, last_position: Int) {
  require design.always_fits(digits, last_position)
  claim every position: Int {
    if position <= last_position { design.always_fits(digits, position) }
  }
}

// Fails unless every label of the batch can be drawn.
pub fn Design.check(self, serial: Str, quantity: Quantity) {
  claim if succeeds and content.is_digits(serial) { @always_fits(serial.size, quantity) }

  names = @template.value_names()
  for name, _ in @values {
    if not names.has(name) { fail Rejection(:values, "the template has no value {name}") }
  }

  layout.check_batch(@template, Filling { values: @values, serial, position: quantity })
}
