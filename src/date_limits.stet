// The limits on the days that the desk types, which a holiday and a loom's time off share.
import calls
import time { Date }
import ./calendar { Spell }

// Recent days are still listed, and can still be added, since they explain a gap in the log.
const days_remembered = 30
const most_days = 366
const most_months_ahead = 3 * 12

pub fn is_long_past(last: Date, today: Date) -> Bool {
  time.days_between(last, today) > days_remembered
}

// With no last day typed, it's just the one day.
pub fn checked_days(first: Date, typed_last: Date?, today: Date) -> Spell {
  last = typed_last else first
  if today.plus_months(most_months_ahead) is some(limit) and first > limit {
    fail calls.invalid("That's over three years ahead. Check the year.", field: "first")
  }

  if last < first {
    fail calls.invalid("That's before the first day.", field: "last")
  }

  if time.days_between(first, last) >= most_days {
    fail calls.invalid("That's over a year. Check the dates.", field: "last")
  }

  if is_long_past(last, today) {
    fail calls.invalid("That was over a month ago. Check the year.", field: "first")
  }

  Spell { first, last }
}
