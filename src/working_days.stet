// The desk sets the working week and the holidays.
import calls { Edit }
import time { Date }
import server/backend { Now, ServerZone, Staff, Tx }
import ./calendar { Closure, PastWeek, Reason, Week, Weekday }
import ./plan { today_in }
import ./state { State }

pub data Holiday { key id: Text, reason: Text, first: Date, last: Date }

// The holidays are soonest first.
pub data WorkingDays { week: Week, holidays: List<Holiday> }

// A recent holiday is still listed, and can still be added, since it explains a gap in the log.
const days_remembered = 30
const longest_holiday = 366
const most_months_ahead = 3 * 12

pub fn is_long_past(last: Date, today: Date) -> Bool {
  time.days_between(last, today) > days_remembered
}

// A loom's time off has these limits too.
pub fn check_holiday(first: Date, last: Date, today: Date) {
  if today.plus_months(most_months_ahead) is some(limit) and first > limit {
    fail calls.invalid("That's over three years ahead. Check the year.", field: "first")
  }

  if last < first {
    fail calls.invalid("That's before the first day.", field: "last")
  }

  if time.days_between(first, last) >= longest_holiday {
    fail calls.invalid("That's over a year. Check the dates.", field: "last")
  }

  if is_long_past(last, today) {
    fail calls.invalid("That was over a month ago. Check the year.", field: "first")
  }
}

export query get(_: Staff, db: State, now: Now, zone: ServerZone) -> WorkingDays {
  var holidays = List<Holiday>()
  for id, closure in db.closures.all().to_map() {
    Closure { reason, first, last } = closure
    if not is_long_past(last, today_in(zone, now)) {
      holidays.push(Holiday { id, reason, first, last })
    }
  }

  WorkingDays { week: db.week, holidays: holidays.sorted_by(holiday => holiday.first) }
}

export mutation set_week(
  _: Staff,
  edit db: State,
  now: Now,
  zone: ServerZone,
  change: Edit<Week>,
) -> Week {
  // Paces are measured on the days that have gone, so each of those stays what it was.
  spec first_day = today_in(zone, now)
  claim every day: Date {
    if day < first_day {
      db.workshop_calendar().is_working(day) == (old db).workshop_calendar().is_working(day)
    }
  }

  // The rest go by the new week, unless the clock has been set back since the last change.
  claim if succeeds and (old db).past_weeks.all(past => past.changed_on <= first_day) {
    every day: Date {
      day < first_day or db.workshop_calendar().week_on(day) == result
    }
  }

  (chosen, today) = (change.over(db.week), today_in(zone, now))
  if db.past_weeks.all(past => past.changed_on < today) {
    db.past_weeks.push(PastWeek { week: db.week, changed_on: today })
  }

  db.week = Weekday.all.filter(weekday => chosen.has(weekday))
  db.week
}

// A holiday of one day needs no `last`.
export mutation add_holiday(
  _: Staff,
  edit db: State,
  edit tx: Tx,
  now: Now,
  zone: ServerZone,
  reason: Reason,
  first: Date,
  last: Date?,
) {
  // It's accepted just when it begins within three years, lasts up to one, and isn't long past.
  spec today = today_in(zone, now)
  spec until = last else first
  claim succeeds
    == ((first.year, first.month, first.day) <= (today.year + 3, today.month, today.day)
      and 0 <= time.days_between(first, until) < 366
      and time.days_between(until, today) <= 30)

  end = last else first
  check_holiday(first, end, today_in(zone, now))
  db.closures.insert(tx.new_id(), Closure { reason, first, last: end })
}

// A holiday is never edited, so its id says all that the desk saw.
export mutation remove_holiday(_: Staff, edit db: State, id: Text) { db.closures.remove(id) }
