// An order, as it's saved. It's a carpet, and its place in a loom's queue.
import time { Date }
import ../share/measures { Carpet }

pub type DesignName = Text
  where not it.is_blank() and it.char_count() <= 60, "Name the carpet, in up to 60 characters."

pub type Notes = Text where it.char_count() <= 1_000, "Keep the notes to 1,000 characters."

// What the weavers are told about a carpet.
pub data Design { name: DesignName, notes: Notes }

pub type CustomerName = Text
  where not it.is_blank() and it.char_count() <= 100, "Enter a name of up to 100 characters."

pub type Contact = Text where it.char_count() <= 200, "Keep this to 200 characters."

pub data Customer { name: CustomerName, contact: Contact }

pub data Order {
  design: Design,
  carpet: Carpet,
  placed_on: Date,
  first_promised: Date,
  promised: Date,
  loom_id: Text,
  place: Int,  // A queue is its loom's open orders, lowest place first.
  queued_on: Date,
  rows_done: Size = 0,      // The rows that it came with, and those logged since.
  has_begun: Bool = false,  // This stays true, even if the rows are taken back.
  is_canceled: Bool = false,
  rows_came_with: Size = 0,  // These were woven before it was placed, and are in no log.
}
  where rows_came_with < carpet.rows
    and rows_came_with <= rows_done <= carpet.rows
    and (has_begun or rows_done == 0)

pub fn Order.rows_logged(self) -> Size {
  // The rules and the code both call this, so only this claim would notice a mistake in it.
  claim @rows_done == @rows_came_with + result

  @rows_done - @rows_came_with
}

// Whether it's in its loom's queue.
pub fn Order.is_open(self) -> Bool {
  // The rules and the code both call this, so only this claim would notice a mistake in it.
  claim result == not (@is_canceled or @rows_done == @carpet.rows)

  not @is_canceled and @rows_done < @carpet.rows
}

pub fn Order.knots_left(self) -> Size {
  claim result + @rows_done * @carpet.knots_per_row == @carpet.rows * @carpet.knots_per_row

  (@carpet.rows - @rows_done) * @carpet.knots_per_row
}
