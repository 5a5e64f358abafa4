// The steps of the proofs in undisturbed.stet. In each, `was` and `now` are one loom's plans, from
// before and after a change to one order.
part of undisturbed

// Only that order's row has changed, and it hadn't begun.
spec fn is_one_change(db_was: State, db_now: State, was: Plan, now: Plan, number: Int) -> Bool {
  was.is_of(db_was, was.loom_id, was.today)
    and now.is_of(db_now, was.loom_id, was.today)
    and orders.has_same_setting(db_was, db_now)
    and db_was.has_log_in_order()
    and db_now.orders.differs_only_at(db_was.orders, number)
    and db_was.orders.row(number)?.has_begun != true
}

spec fn has_same_speed(was: Plan, now: Plan) -> Bool {
  now.today == was.today
    and identical(now.workshop_calendar, was.workshop_calendar)
    and identical(now.loom_calendar, was.loom_calendar)
    and has_same_pace(was, now)
    and now.workload.has_today == was.workload.has_today
}

proof fn speed_stays(db_was: State, db_now: State, was: Plan, now: Plan, number: Int) {
  require is_one_change(db_was, db_now, was, now, number)
  claim has_same_speed(was, now)

  // The log has lines only for carpets that have begun, and this one hadn't.
  prove every key: EntryKey { db_was.entries.row(key)?.number != number }

  same_knots_same_speed(db_was, db_now, was, now)
}

// All that a pace takes from the orders is the knots per row of those that are in the log.
proof fn same_knots_same_speed(db_was: State, db_now: State, was: Plan, now: Plan) {
  require was.is_of(db_was, was.loom_id, was.today), now.is_of(db_now, was.loom_id, was.today)
  require orders.has_same_setting(db_was, db_now)
  require every key: EntryKey {
    if db_was.entries.row(key) is some(line) {
      db_now.knots_per_row(line.number) == db_was.knots_per_row(line.number)
    }
  }

  claim has_same_speed(was, now)

  prove was.log.size == now.log.size
  prove every i in 0..was.log.size { identical(was.log[i], now.log[i]) } by {
    lines = latest_log.lines_filed(db_was.entries, was.loom_id, was.log[i].day)
    prove every line in lines { db_was.entries.row(line.0) == line.1 }
    sum_same(
      lines,
      line => line.1.rows * db_was.knots_per_row(line.1.number),
      line => line.1.rows * db_now.knots_per_row(line.1.number),
    )
  }
}

proof fn only_one_queue(db: State, loom_id: Str, a: [(Int, Order)], b: [(Int, Order)]) {
  require db.has_queue(loom_id, a), db.has_queue(loom_id, b)
  claim identical(a, b)

  same_members_sorted(a, b, (x, y) => state.is_ahead(x, y))
}

// A carpet has the same day if the queue is the same as far as that carpet.
proof fn front_stays(was: Plan, now: Plan, before: [Progress], after: [Progress], i: Int) {
  require has_same_speed(was, now), was.has_its_workload(), now.has_its_workload()
  require progress.is_projected(was, before), progress.is_projected(now, after)
  require 0 <= i < was.queue.size, i < now.queue.size
  require every j in 0..=i { identical(was.queue[j], now.queue[j]) }
  claim is_same(before[i], after[i])

  prove identical(was.workload.jobs[..i + 1], now.workload.jobs[..i + 1])

  days = was.workload.days_needed(was.workload.jobs[..i + 1], 0)
  plan.sooner_is_no_later(was, days, before[i].finish, days, after[i].finish)
}

// The order has joined the estimate's queue, and wasn't on this loom before.
proof fn joining(
  db_was: State,
  db_now: State,
  was: Plan,
  now: Plan,
  before: [Progress],
  after: [Progress],
  number: Int,
  estimate: Estimate,
) {
  require is_one_change(db_was, db_now, was, now, number), db_was.has_places_in_order()
  require progress.is_projected(was, before), progress.is_projected(now, after)
  require db_was.orders.row(number)?.loom_id != was.loom_id
  require db_now.orders.row(number) is some(order)
    and (order.loom_id, order.carpet) == (estimate.loom_id, estimate.carpet)
    and order.rows_done == estimate.rows_came_with
    and not order.is_canceled
    and orders.has_joined(db_was, db_now, order, was.today)
  require if was.loom_id == estimate.loom_id {
    was.lands_on(was.days_for(estimate.incoming()), estimate.finish)
  }

  claim keeps_each(before, after) and adds_only(before, after, was.loom_id, number, estimate)

  speed_stays(db_was, db_now, was, now, number)
  if was.loom_id != estimate.loom_id {
    prove db_now.has_queue(was.loom_id, was.queue)
    only_one_queue(db_now, was.loom_id, was.queue, now.queue)
  } else if db_now.orders.row(number) is some(order) {
    longer = was.queue + [(number, order)]
    prove db_now.has_queue(was.loom_id, longer)
    only_one_queue(db_now, was.loom_id, longer, now.queue)
    last = was.queue.size
    prove identical(now.workload.jobs[..last + 1], was.workload.jobs + [now.workload.jobs[last]])
    days = was.days_for(estimate.incoming())
    prove now.workload.days_needed(now.workload.jobs[..last + 1], 0) == days
    plan.sooner_is_no_later(was, days, estimate.finish, days, after[last].finish)
  }

  prove every i in 0..before.size { is_same(before[i], after[i]) } by {
    front_stays(was, now, before, after, i)
  }
}

// Today's head start may shrink, but by no more than the knots that have gone.
proof fn less_work_is_no_slower(workload: Workload, front: [Job], gone: Job, back: [Job]) {
  claim 0 <= workload.days_needed(front + back, 0) <= workload.days_needed(front + [gone] + back, 0)
}

proof fn back_is_no_later(
  was: Plan,
  now: Plan,
  before: [Progress],
  after: [Progress],
  gap: Int,
  i: Int,
) {
  require has_same_speed(was, now), was.has_its_workload(), now.has_its_workload()
  require progress.is_projected(was, before), progress.is_projected(now, after)
  require 0 <= gap <= i < now.queue.size, now.queue.size == was.queue.size - 1
  require every j in 0..gap { identical(was.queue[j], now.queue[j]) }
  require every j in gap..now.queue.size { identical(was.queue[j + 1], now.queue[j]) }
  claim is_no_later(before[i + 1], after[i])

  jobs = was.workload.jobs
  (front, back) = (jobs[..gap], jobs[gap + 1..i + 2])
  prove identical(now.workload.jobs[..i + 1], front + back)
  less_work_is_no_slower(was.workload, front, jobs[gap], back)
  fewer = now.workload.days_needed(now.workload.jobs[..i + 1], 0)
  more = was.workload.days_needed(jobs[..i + 2], 0)
  plan.sooner_is_no_later(was, fewer, after[i].finish, more, before[i + 1].finish)
}

// The order was in this loom's queue, and has gone to another.
proof fn leaving(
  db_was: State,
  db_now: State,
  was: Plan,
  now: Plan,
  before: [Progress],
  after: [Progress],
  number: Int,
) {
  require is_one_change(db_was, db_now, was, now, number)
  require progress.is_projected(was, before), progress.is_projected(now, after)
  require db_was.orders.row(number) is some(order)
    and order.loom_id == was.loom_id
    and order.is_open()
  require db_now.orders.row(number)?.loom_id != was.loom_id
  claim closes_up(before, after, number)

  speed_stays(db_was, db_now, was, now, number)
  if was.queue.find_where(item => item.0 == number) is some(gap) {
    shorter = was.queue[..gap] + was.queue[gap + 1..]
    prove every i in 0..was.queue.size { i == gap or was.queue[i].0 != number }
    prove every i in 0..was.queue.size { i == gap or shorter.has(was.queue[i]) }
    prove db_now.has_queue(was.loom_id, shorter)
    only_one_queue(db_now, was.loom_id, shorter, now.queue)
    prove before[gap].number == number
    prove every i in 0..gap { is_same(before[i], after[i]) } by {
      front_stays(was, now, before, after, i)
    }

    prove every i in gap..after.size { is_no_later(before[i + 1], after[i]) } by {
      back_is_no_later(was, now, before, after, gap, i)
    }
  }
}

// The order has been canceled, or has gone to the back of another queue.
proof fn warning_stays(db_was: State, db_now: State, was: Plan, now: Plan, number: Int) {
  require was.is_of(db_was, was.loom_id, was.today), now.is_of(db_now, was.loom_id, was.today)
  require orders.has_same_setting(db_was, db_now), db_was.has_places_in_order()
  require db_now.orders.differs_only_at(db_was.orders, number)
  require db_was.orders.row(number) is some(order)
    and order.is_open()
    and unlogged.has_kept_counting(db_was, db_now, order, was.today)
    and db_now.orders.row(number) is some(gone)
    and gone.carpet == order.carpet
    and (gone.is_canceled or (gone.loom_id != order.loom_id and gone.place > db_was.last_place))
  claim keeps_its_warning(was, now)

  same_knots_same_speed(db_was, db_now, was, now)
  if was.queue.first() is some((first, front)) and now.queue.first() is some((next, new_front)) {
    prove every i in 0..was.queue.size { front.place <= was.queue[i].1.place }
    prove every i in 0..now.queue.size { new_front.place <= now.queue[i].1.place }
    if first == number {
      prove next != number
      prove was.queue.has((next, new_front))
      prove unlogged.is_behind(db_was, new_front.place, front)
      prove unlogged.count_start(db_now, new_front)
        == min(unlogged.count_start(db_was, front), was.today)
    } else if db_was.orders.row(number) is some(order) {
      prove now.queue.has((first, front))
      prove next != number
      prove was.queue.has((next, new_front))
      prove next == first
      prove if order.loom_id == was.loom_id { was.queue.has((number, order)) }
      prove not unlogged.is_behind(db_was, front.place, order)
      prove now.count_start == was.count_start
    }
  }
}
