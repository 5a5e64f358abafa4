// How fast a loom really weaves, going by its log.
import time { Date, epoch_day }
import ./calendar { Calendar }
import ./forecast { Pace }

// A day on which a loom logged rows. It has two carpets if one was finished and the next begun.
pub data LoggedDay { day: Date, knots: Size, order_numbers: List<Int> }

pub data Measured { pace: Pace, days: Size }

// One or two days say too little, and old ones say little about today's weavers.
const fewest_days = 3
pub const most_days = 10

// A longer pause is an illness or a journey, and says nothing about the weeks to come.
const longest_pause = 5

// The days that a log's knots took, as NOTES.md counts them.
pub spec fn days_spent(log: [LoggedDay], loom_calendar: Calendar) -> Int {
  log.size + range_list(1, log.size).sum(i => pause_counted(log[i - 1], log[i], loom_calendar))
}

pub spec fn pause_counted(earlier: LoggedDay, later: LoggedDay, loom_calendar: Calendar) -> Int {
  pause = loom_calendar.count_working(epoch_day(earlier.day) + 1, epoch_day(later.day))
  is_mid_carpet = any number in earlier.order_numbers { later.order_numbers.has(number) }
  if is_mid_carpet and pause <= 5 { pause } else { 0 }
}

// `log` has a loom's latest days, oldest first. Returns none if there are too few.
pub fn measure(log: [LoggedDay], loom_calendar: Calendar) -> Measured? {
  claim (result is none) == (log.size < 3)

  // The pace is at most an average logged day, which is too fast if a line holds many days' rows.
  claim if result is some(it) {
    it.pace == 1 or it.pace * log.size <= log.sum(day => day.knots)
  }

  claim if result is some(it) {
    it.days == days_spent(log, loom_calendar)
      and it.pace == max(1, log.sum(day => day.knots) / it.days)
  }

  // At worst, it's taken to have woven one day in six. A few short days can still make it slow.
  claim if result is some(it) { it.days < 6 * log.size }

  if log.size < fewest_days { return none }
  var skipped: Size = 0
  for i in 1..log.size { skipped += days_skipped(log[i - 1], log[i], loom_calendar) }
  days = log.size + skipped
  Measured { pace: max(1, log.sum(day => day.knots) / days), days }
}

// Counting these keeps a part-time loom, or two days' rows logged as one, from looking fast. Days
// between two carpets aren't counted, since the loom may have had nothing to weave.
fn days_skipped(earlier: LoggedDay, later: LoggedDay, loom_calendar: Calendar) -> Size {
  claim result == pause_counted(earlier, later, loom_calendar)

  is_same_carpet = later.order_numbers.any(number => earlier.order_numbers.has(number))
  if not is_same_carpet { return 0 }
  pause = loom_calendar.days_between(earlier.day, later.day)
  if pause <= longest_pause { pause } else { 0 }
}
