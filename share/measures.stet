// How looms and carpets are measured. A form shows the message that follows each `where`. The upper
// limits are well past any handmade carpet, and are there to catch a slip of the finger.

// In centimeters.
pub type Width = Int where 1 <= it <= 2_000, "Enter a width from 1 to 2,000 cm."

// In knots for each working day. A pace that the desk fixes has the same limits.
pub type StartingPace = Int where 1 <= it <= 500_000, "Enter from 1 to 500,000 knots a day."

pub type KnotsPerRow = Int where 1 <= it <= 20_000, "Enter from 1 to 20,000 knots."
pub type Rows = Int where 1 <= it <= 50_000, "Enter from 1 to 50,000 rows."

pub data Carpet { width: Width, knots_per_row: KnotsPerRow, rows: Rows }

// A row of a fine carpet is more work than a row of a coarse one, so work is counted in knots.
pub fn Carpet.knots(self) -> Size { @knots_per_row * @rows }

expect Carpet { width: 200, knots_per_row: 800, rows: 1_200 }.knots() == 960_000

// The rows that a carpet already has when it's entered, which the page calls "Rows already woven".
pub type RowsCameWith = Int where 0 <= it, "Enter a whole number of rows, or leave this blank."

// A carpet that would join a queue. It's part woven if it came with any rows.
pub data Incoming { carpet: Carpet, rows_came_with: RowsCameWith }
  where rows_came_with < carpet.rows

pub fn Incoming.knots_left(self) -> Size {
  @carpet.knots_per_row * (@carpet.rows - @rows_came_with)
}

// The rows that were woven on one day. 0 takes back what was logged.
pub type DaysRows = Int where 0 <= it <= 50_000, "Enter a whole number of rows."

// Rows can be logged or corrected for today, and for this many days before it.
pub const days_to_correct = 13
