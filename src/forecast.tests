fn old_job(knots_left: Size) -> Job { Job { knots_left, is_carried_over: true } }
fn new_job(knots_left: Size) -> Job { Job { knots_left, is_carried_over: false } }

test "an idle loom starts tomorrow, and part of a day counts as a day" {
  idle = Workload { jobs: [], pace: 8_000, has_today: each(true, false) }
  expect idle.days_for_new(1) == 1
  expect idle.days_for_new(48_000) == 6
  expect idle.days_for_new(48_001) == 7
}

test "the next carpet gets what's left of the day on which one is finished" {
  busy = Workload { jobs: [new_job(12_000), new_job(12_000)], pace: 8_000, has_today: true }
  expect (busy.days_until(0), busy.days_until(1)) == (2, 3)
}

test "a date is the same before and after an ordinary day's rows are logged" {
  morning = Workload { jobs: [old_job(48_000)], pace: 8_000, has_today: true }
  evening = Workload { jobs: [old_job(40_000)], pace: 8_000, has_today: false }
  expect morning.days_until(0) == 5 and evening.days_until(0) == 5
}

test "a carpet's last knots are expected today, but a new order isn't begun today" {
  ending = Workload { jobs: [old_job(1_000)], pace: 8_000, has_today: true }
  expect ending.days_until(0) == 0
  expect ending.days_for_new(9_000) == 2
}

// A queue can be in this order once the server's clock or zone has been set back past midnight.
test "a carpet isn't begun today just because one behind it was carried over" {
  odd = Workload { jobs: [new_job(1_000), old_job(8_000)], pace: 8_000, has_today: true }
  expect odd.days_until(0) == 1
}

test "the forecast matches weaving one knot at a time" (
  carried_over: List<u8>,
  joined_today: List<u8>,
  speed: u8,
  has_today: Bool,
) {
  jobs = carried_over.map(n => old_job(Int(n) + 1)) + joined_today.map(n => new_job(Int(n) + 1))
  workload = Workload { jobs, pace: Int(speed) + 1, has_today }
  var day = 0, room = if has_today { Int(speed) + 1 } else { 0 }
  for position, job in jobs {
    for _ in 0..job.knots_left {
      if room == 0 or (day == 0 and not job.is_carried_over) {
        day += 1
        room = workload.pace
      }

      room -= 1
    }

    expect workload.days_until(position) == day
  }
}
