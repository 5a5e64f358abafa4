// Which days the workshop works, and counting in them.
import time { Date }

pub type Weekday = monday | tuesday | wednesday | thursday | friday | saturday | sunday
pub type Week = List<Weekday> where 1 <= it.size <= 7, "Choose at least one working day."

pub const usual_week: Week = [:monday, :tuesday, :wednesday, :thursday, :friday]

pub type Reason = Text
  where not it.is_blank() and it.char_count() <= 60, "Say why, in up to 60 characters."

// A holiday, which includes its first and last days.
pub data Closure { reason: Reason, first: Date, last: Date }

pub data Calendar { week: Week, closures: List<Closure> }

// This is about ten years. A date past that would mean nothing, and take long to count up to.
pub const max_working_days = 2_500

pub fn Calendar.is_working(self, day: Date) -> Bool {
  @week.any(weekday => Int(weekday) + 1 == day.weekday())
    and not @closures.any(closure => closure.first <= day <= closure.last)
}

// Counts from the day after `start`, so 0 gives `start` itself. Returns none if it's too far off.
pub fn Calendar.after(self, start: Date, working_days: Size) -> Date? {
  // Nobody is told that a carpet will be ready on a day when the workshop is shut.
  claim if result is some(day) {
    if working_days == 0 { day == start } else { @is_working(day) }
  }

  if working_days > max_working_days { return none }
  var day = start, counted = 0
  while counted < working_days {
    day = try day.plus_days(1)
    if @is_working(day) { counted += 1 }
  }

  day
}

// The working days that are after `start` and before `end`.
pub fn Calendar.days_between(self, start: Date, end: Date) -> Size {
  start.through(end).count(day => start < day < end and @is_working(day))
}
