// The steps of the proofs about the days that a loom loses to its time off.
part of calendar

// Once the weaving is done, or the time off is over, no more days are lost.
proof fn losses_grow(loom: Calendar, start: Date, weaving_days: Int, early: Int, late: Int) {
  spec from = epoch_day(start) + 1

  require from <= early <= late
  decreases late - early

  claim loom.count_working(from, early) <= loom.count_working(from, late)
  claim loom.count_lost(start, weaving_days, early) <= loom.count_lost(start, weaving_days, late)
  claim if loom.count_working(from, early) >= weaving_days
      or every n in early..late { not loom.is_off(time.date_of_epoch_day(n)) } {
    loom.count_lost(start, weaving_days, early) == loom.count_lost(start, weaving_days, late)
  }

  if early < late { losses_grow(loom, start, weaving_days, early, late - 1) }
}

// Until the weaving is done, each of the workshop's days is either woven or lost.
proof fn woven_or_lost(
  workshop: Calendar,
  loom: Calendar,
  start: Date,
  weaving_days: Int,
  to: Int,
) {
  spec from = epoch_day(start) + 1

  require loom.is_in(workshop), from <= to
  decreases to - from

  spec days_worked = loom.count_working(from, to)
  spec not_lost = workshop.count_working(from, to) - loom.count_lost(start, weaving_days, to)
  claim if days_worked < weaving_days { not_lost == days_worked } else { not_lost >= weaving_days }

  if from < to { woven_or_lost(workshop, loom, start, weaving_days, to - 1) }
}

// Counting in the workshop's days, with those that are lost, gives the day that counting in the
// loom's own would.
pub proof fn both_counts_agree(
  workshop: Calendar,
  loom: Calendar,
  start: Date,
  weaving_days: Int,
  finish: Date,
) {
  require loom.is_in(workshop), weaving_days >= 0
  require workshop.lands_on(start, loom.days_taken(start, weaving_days), finish)
  claim loom.lands_on(start, weaving_days, finish)

  (from, day) = (epoch_day(start) + 1, epoch_day(finish))
  losses_grow(loom, start, weaving_days, from, end_of_time())
  if weaving_days > 0 {
    time.epoch_day_round_trip(finish)
    woven_or_lost(workshop, loom, start, weaving_days, day)
    woven_or_lost(workshop, loom, start, weaving_days, day + 1)
    losses_grow(loom, start, weaving_days, day, end_of_time())
    losses_grow(loom, start, weaving_days, day + 1, end_of_time())
  }
}

pub proof fn less_weaving_takes_no_longer(loom: Calendar, start: Date, fewer: Int, more: Int) {
  require 0 <= fewer <= more
  claim 0 <= loom.days_taken(start, fewer) <= loom.days_taken(start, more)
}
