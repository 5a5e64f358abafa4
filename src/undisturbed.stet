// Proves what the workshop is for: placing or moving an order makes no other carpet later. Nor does
// moving or canceling one hide that a loom has stopped. Nothing calls this code. Each function
// projects a loom's queue as the board does, runs the real mutation, and projects that queue again.
// rules.stet shows that every saved State meets their `require`.
part undisturbed_lemmas

import calls { Seen }
import time { Date }
import server/backend { Now, ServerZone, Staff }
import ./estimates { Estimate }
import ./forecast { Job, Workload }
import ./latest_log
import ./order { Order }
import ./orders
import ./orders { Canceling, Commission }
import ./plan
import ./plan { Plan, today_in }
import ./progress
import ./progress { Progress }
import ./state { EntryKey, State }
import ./unlogged

pub spec fn is_same(was: Progress, now: Progress) -> Bool {
  (now.number, now.promised, now.finish) == (was.number, was.promised, was.finish)
}

// Each carpet has the position, the promise and the day that it had.
pub spec fn keeps_each(before: [Progress], after: [Progress]) -> Bool {
  after.size >= before.size and every i in 0..before.size { is_same(before[i], after[i]) }
}

// On the estimate's loom, the order is at the back with the day that was estimated. Any other loom
// has gained nothing.
pub spec fn adds_only(
  before: [Progress],
  after: [Progress],
  loom_id: Str,
  number: Int,
  estimate: Estimate,
) -> Bool {
  if loom_id != estimate.loom_id { return after.size == before.size }
  after.size == before.size + 1
    and after[before.size].number == number
    and after[before.size].finish == estimate.finish
}

pub fn placing_disturbs_nothing(
  staff: Staff,
  edit db: State,
  now: Now,
  zone: ServerZone,
  form_id: Text,
  seen: Seen<Estimate>,
  commission: Commission,
  promised: Date,
  loom_id: Text,
) -> ProofOnly<Bool> fails nothing {
  proved require db.has_places_in_order() and db.has_log_in_order()
  claim result

  today = today_in(zone, now)
  loom = db.looms.get(loom_id) else return proof_only(true)
  plan_before = Plan(db, loom_id, loom, today)
  before = progress.of_queue(plan_before)
  spec db_before = db
  number = orders.place(staff, edit db, now, zone, form_id, seen, commission, promised) catch _ {
    return proof_only(true)
  }

  plan_after = Plan(db, loom_id, loom, today)
  after = progress.of_queue(plan_after)
  proof joining(db_before, db, plan_before, plan_after, before, after, number, seen.value)
  proof speed_stays(db_before, db, plan_before, plan_after, number)
  proof_only(
    keeps_each(before, after)
      and adds_only(before, after, loom_id, number, seen.value)
      and has_same_pace(plan_before, plan_after)
  )
}

// The pace that the dates go by is the same, and so are the days and knots that it's measured from.
pub spec fn has_same_pace(was: Plan, now: Plan) -> Bool {
  now.workload.pace == was.workload.pace and identical(now.log, was.log)
}

// However much is logged later, a loom's pace is what it would be if a carpet had come with any
// other number of rows.
pub proof fn rows_it_came_with_set_no_pace(
  db: State,
  other: State,
  was: Plan,
  now: Plan,
  number: Int,
) {
  require was.is_of(db, was.loom_id, was.today), now.is_of(other, was.loom_id, was.today)
  require orders.has_same_setting(db, other), other.orders.differs_only_at(db.orders, number)
  require other.orders.row(number)?.carpet == db.orders.row(number)?.carpet
  claim has_same_pace(was, now)

  same_knots_same_speed(db, other, was, now)
}

pub spec fn is_no_later(was: Progress, now: Progress) -> Bool {
  (now.number, now.promised) == (was.number, was.promised)
    and if was.finish is some(day) { now.finish is some(new_day) and new_day <= day }
}

// The order has gone. Those ahead of it are as they were, and those behind it are no later.
pub spec fn closes_up(before: [Progress], after: [Progress], number: Int) -> Bool {
  after.size == before.size - 1 and any gap in 0..before.size {
    before[gap].number == number
      and (every i in 0..gap { is_same(before[i], after[i]) })
      and every i in gap..after.size { is_no_later(before[i + 1], after[i]) }
  }
}

// If the loom had a carpet and still has one, its "Nothing logged for…" is as it was.
pub spec fn keeps_its_warning(was: Plan, now: Plan) -> Bool {
  was.queue.is_empty() or now.queue.is_empty() or unlogged.days(now) == unlogged.days(was)
}

pub fn moving_disturbs_nothing(
  staff: Staff,
  edit db: State,
  now: Now,
  zone: ServerZone,
  number: Int,
  seen: Seen<Estimate>,
  checked_loom: Text?,
  loom_id: Text,
) -> ProofOnly<Bool> fails nothing {
  proved require db.has_places_in_order() and db.has_log_in_order()
  claim result

  today = today_in(zone, now)
  loom = db.looms.get(loom_id) else return proof_only(true)
  is_leaving = db.orders.get(number)?.loom_id == loom_id
  plan_before = Plan(db, loom_id, loom, today)
  before = progress.of_queue(plan_before)
  spec db_before = db
  orders.move_to(staff, edit db, now, zone, number, seen, checked_loom) catch _ {
    return proof_only(true)
  }

  plan_after = Plan(db, loom_id, loom, today)
  after = progress.of_queue(plan_after)
  proof warning_stays(db_before, db, plan_before, plan_after, number)
  if is_leaving {
    proof leaving(db_before, db, plan_before, plan_after, before, after, number)
    return proof_only(
      closes_up(before, after, number) and keeps_its_warning(plan_before, plan_after)
    )
  }

  proof joining(db_before, db, plan_before, plan_after, before, after, number, seen.value)
  proof_only(
    keeps_each(before, after)
      and adds_only(before, after, loom_id, number, seen.value)
      and keeps_its_warning(plan_before, plan_after)
  )
}

pub fn canceling_keeps_every_warning(
  staff: Staff,
  edit db: State,
  now: Now,
  zone: ServerZone,
  seen: Seen<Canceling>,
  loom_id: Text,
) -> ProofOnly<Bool> fails nothing {
  proved require db.has_places_in_order()
  claim result

  today = today_in(zone, now)
  loom = db.looms.get(loom_id) else return proof_only(true)
  plan_before = Plan(db, loom_id, loom, today)
  spec db_before = db
  orders.cancel(staff, edit db, now, zone, seen) catch _ { return proof_only(true) }
  plan_after = Plan(db, loom_id, loom, today)
  proof warning_stays(db_before, db, plan_before, plan_after, seen.value.number)
  proof_only(keeps_its_warning(plan_before, plan_after))
}
