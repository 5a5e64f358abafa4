// The desk sets the working week and the holidays.
import calls { Edit }
import time { Date }
import server/backend { Now, ServerZone, Staff, Tx }
import ./calendar { Holiday, PastWeek, Reason, Week, Weekday }
import ./date_limits { checked_days, is_long_past }
import ./plan { today_in }
import ./state { State }

pub data ListedHoliday { key id: Text, reason: Text, first: Date, last: Date }

// The holidays are soonest first.
pub data WorkingDays { week: Week, holidays: List<ListedHoliday> }

export query get(_: Staff, db: State, now: Now, zone: ServerZone) -> WorkingDays {
  var holidays = List<ListedHoliday>()
  for id, holiday in db.holidays.all().to_map() {
    Holiday { reason, first, last } = holiday
    if not is_long_past(last, today_in(zone, now)) {
      holidays.push(ListedHoliday { id, reason, first, last })
    }
  }

  WorkingDays { week: db.week, holidays: holidays.sorted_by(holiday => holiday.first) }
}

export mutation set_week(
  _: Staff,
  edit db: State,
  now: Now,
  zone: ServerZone,
  change: Edit<Week>,
) -> Week {
  // Paces are measured on the days that have gone, so each of those stays what it was.
  spec first_day = today_in(zone, now)
  claim every day: Date {
    if day < first_day {
      db.workshop_calendar().is_working(day) == (old db).workshop_calendar().is_working(day)
    }
  }

  // The rest go by the new week, unless the clock has been set back since the last change.
  claim if succeeds and (old db).past_weeks.all(past => past.changed_on <= first_day) {
    every day: Date {
      day < first_day or db.workshop_calendar().week_on(day) == result
    }
  }

  (chosen, today) = (change.over(db.week), today_in(zone, now))
  if db.past_weeks.all(past => past.changed_on < today) {
    db.past_weeks.push(PastWeek { week: db.week, changed_on: today })
  }

  db.week = Weekday.all.filter(weekday => chosen.has(weekday))
  db.week
}

// A holiday of one day needs no `last`.
export mutation add_holiday(
  _: Staff,
  edit db: State,
  edit tx: Tx,
  now: Now,
  zone: ServerZone,
  reason: Reason,
  first: Date,
  last: Date?,
) {
  // It's accepted just when it begins within three years, lasts up to one, and isn't long past.
  spec today = today_in(zone, now)
  spec until = last else first
  claim succeeds
    == ((first.year, first.month, first.day) <= (today.year + 3, today.month, today.day)
      and 0 <= time.days_between(first, until) < 366
      and time.days_between(until, today) <= 30)

  days = checked_days(first, last, today_in(zone, now))
  db.holidays.insert(tx.new_id(), Holiday { reason, first: days.first, last: days.last })
}

// A holiday is never edited, so its id says all that the desk saw.
export mutation remove_holiday(_: Staff, edit db: State, id: Text) { db.holidays.remove(id) }
