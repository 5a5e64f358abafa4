import ./helpers { date, in_march, march, weekdays }

test "counting starts tomorrow, and skips the weekend" {
  expect weekdays().after(march(1), 0) == march(1)
  expect weekdays().after(march(1), 4) == march(5)
  expect weekdays().after(march(1), 5) == march(8)
  expect weekdays().after(march(each(5, 6, 7)), 1) == march(8)
}

test "a holiday's first and last days are both skipped, and an overlap isn't skipped twice" {
  holidays: List<Holiday> = [
    Holiday { reason: "Repairs", first: march(4), last: march(8) },
    Holiday { reason: "A wedding", first: march(3), last: march(4) },
  ]

  calendar = Calendar { week: usual_week, holidays }
  expect calendar.after(march(1), 1) == march(2)
  expect calendar.after(march(1), 2) == march(9)
  expect calendar.days_between(march(1), march(10)) == 2
}

test "a week can run from Saturday to Thursday" {
  week: Week = [:saturday, :sunday, :monday, :tuesday, :wednesday, :thursday]
  expect Calendar { week, holidays: [] }.after(march(4), 1) == march(6)
}

test "a day that's too far off isn't given" {
  expect weekdays().after(march(1), 2_500) == date("2036-09-29")
  expect weekdays().after(march(1), 2_501) is none
  expect weekdays().after(date("9999-12-30"), 5) is none
}

test "counting forward and counting between agree" (days_off: List<u8>, count: u8) {
  holidays = days_off.map(n => {
    day = march(1).plus_days(n) else never
    Holiday { reason: "A day off", first: day, last: day }
  })

  calendar = Calendar { week: usual_week, holidays }
  end = calendar.after(march(1), Int(count) + 1) else panic("it's within a few years")
  expect calendar.days_between(march(1), end) == count
}

fn off_for(time_off: [Spell]) -> Calendar { Calendar { ..weekdays(), time_off } }

test "time off costs only the working days that come before the weaving is done, each of them once" {
  loom = Calendar {
    ..off_for([in_march(5, 8), in_march(3, 5), in_march(1, 1)]),
    holidays: [Holiday { reason: "A wedding", first: march(4), last: march(4) }],
  }

  expect loom.days_lost(march(1), each(0, 1)) == 0
  expect loom.days_lost(march(1), each(2, 5, 1_000_000_000)) == 3
  expect loom.days_lost(march(each(8, 9)), 5) == 0
}

test "a loom is off until the last day of its time off before it next works" {
  loom = off_for([in_march(8, 9), in_march(2, 4), in_march(3, 5), in_march(11, 12)])
  expect loom.off_until(march(each(2, 5, 9))) == march(9)
  expect loom.off_until(march(11)) == march(12)
  expect loom.off_until(march(each(1, 6, 10, 13))) is none
}

test "weaving days and days lost add up to the workshop's" (spells: List<(u8, u8)>, count: u8) {
  loom = off_for(spells.map(((from, length)) => {
    first = march(1).plus_days(Int(from) - 20) else never
    Spell { first, last: first.plus_days(length % 10) else never }
  }))

  working_days = count + loom.days_lost(march(1), count)
  expect weekdays().after(march(1), working_days) == loom.after(march(1), count)
}
