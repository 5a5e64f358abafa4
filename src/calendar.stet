// Which days the workshop or one of its looms works, and counting in them.
part calendar_lemmas

import json { Json }
import time { Date, epoch_day }

pub type Weekday = monday | tuesday | wednesday | thursday | friday | saturday | sunday
pub type Week = List<Weekday> where 1 <= it.size <= 7, "Choose at least one working day."

pub const usual_week: Week = [:monday, :tuesday, :wednesday, :thursday, :friday]

pub type Reason = Text
  where not it.is_blank() and it.char_count() <= 60, "Say why, in up to 60 characters."

// Days on which the whole workshop is shut, including the first and the last.
pub data Holiday { reason: Reason, first: Date, last: Date }

// The week that was worked until it was changed on that day.
pub data PastWeek { week: Week, changed_on: Date }

// A run of days, such as a loom's time off. It includes the first and the last.
pub data Spell { first: Date, last: Date }

// Every weaver is sent the whole of one, so it mustn't hold the reason.
pub Spell is Json

// `past_weeks` are oldest first. A loom's calendar is the workshop's, with that loom's time off.
pub data Calendar {
  week: Week,
  past_weeks: List<PastWeek> = [],
  holidays: List<Holiday>,
  time_off: List<Spell> = [],
}

// This is about ten years. A date past that would mean nothing, and take long to count up to.
pub const max_working_days = 2_500

pub fn Calendar.week_on(self, day: Date) -> [Weekday] {
  if @past_weeks.find_where(past => day < past.changed_on) is some(i) {
    @past_weeks[i].week
  } else {
    @week
  }
}

// Whether the workshop works that day, whatever the loom does.
pub fn Calendar.is_open(self, day: Date) -> Bool {
  // The claims below and the code both call this, so only this claim would notice a mistake in it.
  claim result
    == (@week_on(day).has(Weekday.all[day.weekday() - 1])
      and every holiday in @holidays { day < holiday.first or day > holiday.last })

  @week_on(day).any(weekday => Int(weekday) + 1 == day.weekday())
    and not @holidays.any(holiday => holiday.first <= day <= holiday.last)
}

pub fn Calendar.is_off(self, day: Date) -> Bool {
  claim result == not every spell in @time_off { day < spell.first or day > spell.last }

  @time_off.any(spell => spell.first <= day <= spell.last)
}

// On a loom's calendar, this is whether it's a day of weaving.
pub fn Calendar.is_working(self, day: Date) -> Bool {
  claim result
    == (@is_open(day) and every spell in @time_off { day < spell.first or day > spell.last })

  @is_open(day) and not @is_off(day)
}

// How many working days there are from one day up to another, which isn't counted. Both are given
// as `time.epoch_day` numbers them.
pub spec fn Calendar.count_working(self, from: Int, to: Int) -> Int {
  range_list(from, to).count(n => @is_working(time.date_of_epoch_day(n)))
}

// Whether `finish` is the date that's this many working days after `start`. It's none if that's
// past the limit, or past the last date there is.
pub spec fn Calendar.lands_on(self, start: Date, working_days: Int, finish: Date?) -> Bool {
  opaque
  last = Date { year: 9999, month: 12, day: 31 }
  days_left = @count_working(epoch_day(start) + 1, epoch_day(last) + 1)
  if working_days > 2_500 or working_days > days_left { return finish is none }
  day = finish else return false
  if working_days == 0 { return day == start }
  start < day
    and @is_working(day)
    and @count_working(epoch_day(start) + 1, epoch_day(day) + 1) == working_days
}

// Counts from the day after `start`, so 0 gives `start` itself. Returns none if it's too far off.
pub fn Calendar.after(self, start: Date, working_days: Size) -> Date? {
  // Nobody is told that a carpet will be ready on a day when the workshop is shut.
  claim if result is some(day) {
    if working_days == 0 { day == start } else { @is_working(day) }
  }

  claim @lands_on(start, working_days, result)

  if working_days > max_working_days { return none }
  var day = start, counted = 0
  while counted < working_days {
    invariant epoch_day(start) <= epoch_day(day)
    invariant counted == @count_working(epoch_day(start) + 1, epoch_day(day) + 1)

    day = try day.plus_days(1)
    if @is_working(day) { counted += 1 }
  }

  day
}

// The working days that are after `start` and before `end`.
pub fn Calendar.days_between(self, start: Date, end: Date) -> Size {
  claim result == @count_working(epoch_day(start) + 1, epoch_day(end))

  var count: Size = 0
  for n in start.day_number() + 1..end.day_number() {
    invariant count == @count_working(epoch_day(start) + 1, n)

    if @is_working(Date.from_day_number(n)) { count += 1 }
  }

  count
}

// It's that workshop's calendar, with some loom's time off.
pub spec fn Calendar.is_in(self, workshop: Calendar) -> Bool {
  every day: Date { workshop.is_working(day) == @is_open(day) }
}

spec fn end_of_time() -> Int { epoch_day(Date { year: 9999, month: 12, day: 31 }) + 1 }

// The workshop's working days, after `start` and before `to`, on which the loom is off and has yet
// to weave for this many.
pub spec fn Calendar.count_lost(self, start: Date, weaving_days: Int, to: Int) -> Int {
  from = epoch_day(start) + 1
  range_list(from, to).count(n => {
    day = time.date_of_epoch_day(n)
    @is_open(day) and @is_off(day) and @count_working(from, n) < weaving_days
  })
}

// The workshop's working days that go by after `start`, while the loom weaves for this many.
pub spec fn Calendar.days_taken(self, start: Date, weaving_days: Int) -> Int {
  weaving_days + @count_lost(start, weaving_days, end_of_time())
}

// The workshop's working days after `start` that the loom is off, before it has woven for this
// many. It walks no further than the time off does, so there's no limit on the days.
pub fn Calendar.days_lost(self, start: Date, weaving_days: Size) -> Size {
  claim weaving_days + result == @days_taken(start, weaving_days)

  last = @last_day_off(start)
  var days_worked = 0, lost: Size = 0
  for n in start.day_number() + 1..last.day_number() + 1 {
    invariant days_worked == @count_working(epoch_day(start) + 1, n) and days_worked <= weaving_days
    invariant lost == @count_lost(start, weaving_days, n)

    proof losses_grow(self, start, weaving_days, n, end_of_time())
    if days_worked == weaving_days { return lost }
    day = Date.from_day_number(n)
    if not @is_open(day) { continue }
    if @is_off(day) { lost += 1 } else { days_worked += 1 }
  }

  proof losses_grow(self, start, weaving_days, epoch_day(last) + 1, end_of_time())
  lost
}

// If the loom is off today, this is the last day of its time off before it next works.
pub fn Calendar.off_until(self, today: Date) -> Date? {
  claim if result is some(day) {
    @is_off(today) and @is_off(day) and day >= today
  } else {
    not @is_off(today)
  }

  if not @is_off(today) { return none }
  var until = today
  for n in today.day_number() + 1..=@last_day_off(today).day_number() {
    day = Date.from_day_number(n)
    if @is_working(day) { break }
    if @is_off(day) { until = day }
  }

  until
}

// It's `start` if there's no time off after that.
fn Calendar.last_day_off(self, start: Date) -> Date {
  claim result >= start and every spell in @time_off { spell.last <= result }

  max(start, @time_off.map(spell => spell.last).max() else start)
}

// Fewer days never give a later date, and the same days give the same one.
pub proof fn sooner_is_no_later(
  calendar: Calendar,
  start: Date,
  fewer: Int,
  first: Date?,
  more: Int,
  second: Date?,
) {
  require 0 <= fewer <= more
  require calendar.lands_on(start, fewer, first), calendar.lands_on(start, more, second)

  claim if second is some(later) { first is some(sooner) and sooner <= later }
  claim if fewer == more { first == second }

  if first is some(a) and second is some(b) {
    proof counts_itself(calendar, start, a, b)
    proof counts_itself(calendar, start, b, a)
  }
}

// Counting up to a working day gives more than counting up to any day before it.
proof fn counts_itself(calendar: Calendar, start: Date, earlier: Date, later: Date) {
  spec from = epoch_day(start) + 1
  claim if start <= earlier < later and calendar.is_working(later) {
    calendar.count_working(from, epoch_day(earlier) + 1)
      < calendar.count_working(from, epoch_day(later) + 1)
  }

  if start <= earlier < later {
    proof range_list_join(from, epoch_day(earlier) + 1, epoch_day(later))
    proof time.epoch_day_round_trip(later)
  }
}
