// When each loom could finish a carpet, if it joined the back of that loom's queue.
import calls { Seen }
import time { Date }
import server/backend { Now, ServerZone, Staff, User }
import ../share/measures { Carpet, Incoming, RowsCameWith }
import ../share/refusals { estimate_has_changed, came_with_too_many }
import ./access
import ./account
import ./calendar
import ./plan
import ./plan { Plan, today_in }
import ./state { Loom, State }
import ./unlogged

// What the desk decides on. The page sends it back, and it's refused if any of it has changed.
pub data Estimate {
  loom_id: Text,
  revision: Int,
  carpet: Carpet,
  rows_came_with: RowsCameWith,
  finish: Date,
} where rows_came_with < carpet.rows

// An estimate, with the rest of what's shown for it.
pub data Offer {
  estimate: Estimate,
  loom_name: Text,
  loom_width: Int,
  has_weavers: Bool,
  days_unlogged: Int,
  is_stopped: Bool,
  off_until: Date?,
  pace: Int,
  is_pace_fixed: Bool,
  carpets_ahead: Int,
  knots_ahead: Int,
  days_waiting: Int,
  working_days: Int,
  days_off: Int,  // how many of those working days the loom is off
  suggested_promise: Date,
}

pub type Obstacle = too_narrow | closed | too_far_off | has_queue
pub data RuledOut { key loom_id: Text, loom_name: Text, loom_width: Int, obstacle: Obstacle }

// Each loom is in one of these lists, and the offers are in the order to show them.
pub data Choices { offers: List<Offer> = [], ruled_out: List<RuledOut> = [] }

pub fn Estimate.incoming(self) -> Incoming {
  // The claims and the code both call this, so only this claim would notice a mistake in it.
  claim (result.carpet, result.rows_came_with) == (@carpet, @rows_came_with)

  Incoming { carpet: @carpet, rows_came_with: @rows_came_with }
}

// That loom is open and wide enough. A part-woven carpet is the one on its loom, so it also needs
// the queue to be empty.
pub spec fn may_join(db: State, loom_id: Str, incoming: Incoming) -> Bool {
  loom = db.looms.row(loom_id) else return false
  loom.takes_orders
    and loom.width >= incoming.carpet.width
    and (incoming.rows_came_with == 0 or every number: Int {
      not (db.orders.row(number) is some(order) and order.loom_id == loom_id and order.is_open())
    })
}

// The carpet may join that queue, and would be finished soon enough to have a date.
pub spec fn can_take(db: State, loom_id: Str, incoming: Incoming, today: Date) -> Bool {
  opaque
  loom = db.looms.row(loom_id) else return false
  may_join(db, loom_id, incoming)
    and if Plan(db, loom_id, loom, today) returns it {
      not it.lands_on(it.days_for(incoming), none)
    }
}

// It's the estimate that its loom would give today: the carpet may still join that queue, and
// neither the queue nor the finishing day has changed.
pub spec fn stands(db: State, estimate: Estimate, today: Date) -> Bool {
  (loom_id, incoming) = (estimate.loom_id, estimate.incoming())
  loom = db.looms.row(loom_id) else return false
  may_join(db, loom_id, incoming)
    and estimate.revision == db.revision(loom_id)
    and if Plan(db, loom_id, loom, today) returns it {
      it.lands_on(it.days_for(incoming), estimate.finish)
    }
}

pub spec fn is_true_offer(db: State, offer: Offer, incoming: Incoming, today: Date) -> Bool {
  opaque
  loom_id = offer.estimate.loom_id
  loom = db.looms.row(loom_id) else return false
  offer.estimate.incoming() == incoming
    and stands(db, offer.estimate, today)
    and (offer.loom_name, offer.loom_width) == (loom.name, loom.width)
    and offer.is_pace_fixed == (loom.fixed_pace is not none)
    and offer.suggested_promise >= offer.estimate.finish
    and offer.has_weavers == (any user_id: Text { db.seats.row(user_id) == loom_id })
    and offer.is_stopped == (offer.days_unlogged > 5 or not offer.has_weavers)
    and if Plan(db, loom_id, loom, today) returns it {
      offer.working_days == it.loom_calendar.days_taken(today, it.days_for(incoming))
        and offer.days_off == offer.working_days - it.days_for(incoming)
        and offer.off_until == it.loom_calendar.off_until(today)
        and not it.loom_calendar.is_off(offer.estimate.finish)
        and not it.loom_calendar.is_off(offer.suggested_promise)
        and offer.days_unlogged == unlogged.days(it)
    }
}

pub spec fn Choices.has_offer_on(self, loom_id: Str) -> Bool {
  any offer in @offers { offer.estimate.loom_id == loom_id }
}

// Stopped looms come last. In each group, no loom is listed above one that would finish sooner, or
// as soon and is narrower.
pub spec fn Choices.is_in_order(self) -> Bool {
  every j in 0..@offers.size {
    every i in 0..j {
      (above, below) = (@offers[i], @offers[j])
      if above.is_stopped == below.is_stopped {
        above.estimate.finish <= below.estimate.finish
          and (above.working_days, above.loom_width) <= (below.working_days, below.loom_width)
      } else {
        below.is_stopped
      }
    }
  }
}

// `woven` is the call's own name for `rows_came_with`, which callers spell out.
export query for_carpet(
  staff: Staff,
  db: State,
  now: Now,
  zone: ServerZone,
  carpet: Carpet,
  woven: RowsCameWith = 0,
) -> Choices {
  spec today = today_in(zone, now)
  claim succeeds == (woven < carpet.rows)
  claim if woven < carpet.rows and succeeds {
    incoming = Incoming { carpet, rows_came_with: woven }
    (every offer in result.offers { is_true_offer(db, offer, incoming, today) })
      and every loom_id: Text {
        if can_take(db, loom_id, incoming, today) { result.has_offer_on(loom_id) }
      }
  }

  claim if succeeds { result.is_in_order() }

  if woven >= carpet.rows { fail calls.invalid(came_with_too_many, field: "woven") }
  incoming = Incoming { carpet, rows_came_with: woven }
  compare(db, access.looms(db, User.of_staff(staff)), incoming, today_in(zone, now))
}

// The same for an order that's waiting, on every loom but its own.
export query for_move(staff: Staff, db: State, now: Now, zone: ServerZone, number: Int) -> Choices {
  spec today = today_in(zone, now)
  claim succeeds == (db.orders.row(number) is not none)
  claim if succeeds and db.orders.row(number) is some(waiting) {
    incoming = Incoming { carpet: waiting.carpet, rows_came_with: waiting.rows_came_with }
    (every offer in result.offers {
      is_true_offer(db, offer, incoming, today) and offer.estimate.loom_id != waiting.loom_id
    })
      and every loom_id: Text {
        if loom_id != waiting.loom_id and can_take(db, loom_id, incoming, today) {
          result.has_offer_on(loom_id)
        }
      }
  }

  claim if succeeds { result.is_in_order() }

  user = User.of_staff(staff)
  order = access.order(db, user, number)
  var others = access.looms(db, user)
  others.retain((id, _) => id != order.loom_id)
  incoming = Incoming { carpet: order.carpet, rows_came_with: order.rows_came_with }
  compare(db, others, incoming, today_in(zone, now))
}

fn compare(db: State, looms: Map<Text, Loom>, incoming: Incoming, today: Date) -> Choices {
  proved require every loom_id, loom in looms { db.looms.row(loom_id) == loom }
  claim every offer in result.offers {
    is_true_offer(db, offer, incoming, today) and looms.has(offer.estimate.loom_id)
  }

  claim every loom_id, _ in looms {
    if can_take(db, loom_id, incoming, today) { result.has_offer_on(loom_id) }
  }

  claim result.is_in_order()

  var choices = Choices {}
  for loom_id, loom in looms {
    invariant every offer in choices.offers {
      is_true_offer(db, offer, incoming, today) and looms.has(offer.estimate.loom_id)
    }

    invariant every offer in choices.offers { is_counted(db, offer, today) }
    invariant every id, _ in looms {
      if not _rest.has(id) and can_take(db, id, incoming, today) { choices.has_offer_on(id) }
    }

    offer = offer_on(db, loom_id, loom, incoming, today) catch obstacle {
      choices.ruled_out.push(RuledOut {
        loom_id,
        loom_name: loom.name,
        loom_width: loom.width,
        obstacle,
      })

      continue
    }

    choices.offers.push(offer)
  }

  // In a tie the narrower loom comes first, which keeps the wide ones free for wide carpets.
  choices.offers.sort_by(offer => (offer.is_stopped, offer.working_days, offer.loom_width))
  prove every j in 0..choices.offers.size {
    every i in 0..j {
      choices.offers[i].is_stopped != choices.offers[j].is_stopped
        or choices.offers[i].estimate.finish <= choices.offers[j].estimate.finish
    }
  } by {
    (a, b) = (choices.offers[i], choices.offers[j])
    calendar.sooner_is_no_later(
      db.workshop_calendar(),
      today,
      a.working_days,
      a.estimate.finish,
      b.working_days,
      b.estimate.finish,
    )
  }

  choices
}

// Every loom's working days are the workshop's, so fewer working days never mean a later date.
spec fn is_counted(db: State, offer: Offer, today: Date) -> Bool {
  db.workshop_calendar() returns _
    and offer.working_days >= 0
    and db.workshop_calendar().lands_on(today, offer.working_days, offer.estimate.finish)
}

fn offer_on(db: State, loom_id: Str, loom: Loom, incoming: Incoming, today: Date) -> Offer {
  proved require db.looms.row(loom_id) == loom
  claim succeeds == can_take(db, loom_id, incoming, today)
  claim if succeeds {
    result.estimate.loom_id == loom_id and is_true_offer(db, result, incoming, today)
  }

  claim if succeeds { is_counted(db, result, today) }

  Reckoning { estimate, loom_plan, weaving_days } = reckon(db, loom_id, loom, incoming, today)
  (workload, working_days) = (loom_plan.workload, loom_plan.working_days(weaving_days))
  has_weavers = not account.weavers_of(db, loom_id).is_empty()
  days_unlogged = unlogged.days(loom_plan)

  // Without this step, proving `is_true_offer` takes a long search.
  prove stands(db, estimate, today)
  Offer {
    estimate,
    loom_name: loom.name,
    loom_width: loom.width,
    has_weavers,
    days_unlogged,
    is_stopped: unlogged.is_stopped(has_weavers, days_unlogged),
    off_until: loom_plan.loom_calendar.off_until(today),
    pace: workload.pace,
    is_pace_fixed: loom.fixed_pace is not none,
    carpets_ahead: workload.jobs.size,
    knots_ahead: workload.knots_left(),
    days_waiting: loom_plan.working_days(workload.days_for_new(0)),
    working_days,
    days_off: working_days - weaving_days,
    suggested_promise: suggested_promise(loom_plan, weaving_days, estimate.finish),
  }
}

// An estimate, with what it was worked out from.
data Reckoning { estimate: Estimate, loom_plan: Plan, weaving_days: Size }

// Fails with the Obstacle that rules the loom out, if there is one.
fn reckon(db: State, loom_id: Str, loom: Loom, incoming: Incoming, today: Date) -> Reckoning {
  proved require db.looms.row(loom_id) == loom

  Incoming { carpet, rows_came_with } = incoming
  if loom.width < carpet.width { fail Obstacle.too_narrow }
  if not loom.takes_orders { fail Obstacle.closed }

  loom_plan = Plan(db, loom_id, loom, today)
  weaving_days = loom_plan.workload.days_for_new(incoming.knots_left())
  finish = loom_plan.day_after(weaving_days) else fail Obstacle.too_far_off

  // This comes last, so that nobody clears a queue for a carpet that the loom can't take anyway.
  if rows_came_with > 0 and not loom_plan.queue.is_empty() { fail Obstacle.has_queue }

  estimate = Estimate { loom_id, revision: db.revision(loom_id), carpet, rows_came_with, finish }
  Reckoning { estimate, loom_plan, weaving_days }
}

// The days to spare allow for warping the loom, washing the carpet, and a slow week.
fn suggested_promise(loom_plan: Plan, weaving_days: Size, finish: Date) -> Date {
  proved require loom_plan.lands_on(weaving_days, finish)

  padded = weaving_days + max(2, weaving_days.ceil_div(10))
  later = loom_plan.day_after(padded)
  proof plan.sooner_is_no_later(loom_plan, weaving_days, finish, padded, later)
  later else finish
}

// Returns the estimate that the desk saw, unless it no longer stands.
pub fn confirm(db: State, seen: Seen<Estimate>, today: Date) -> Estimate {
  claim succeeds == stands(db, seen.value, today)
  claim if succeeds { result == seen.value }

  (loom_id, incoming) = (seen.value.loom_id, seen.value.incoming())
  loom = db.looms.get(loom_id) else fail calls.not_found("There's no such loom.")
  fresh = reckon(db, loom_id, loom, incoming, today) catch obstacle {
    fail calls.invalid(explain(obstacle, loom, incoming.carpet))
  }

  prove if stands(db, seen.value, today) { seen.value.finish == fresh.estimate.finish } by {
    days = fresh.weaving_days
    plan.sooner_is_no_later(fresh.loom_plan, days, seen.value.finish, days, fresh.estimate.finish)
  }

  seen.check_unchanged(fresh.estimate, message: estimate_has_changed(loom.name))
  fresh.estimate
}

fn explain(obstacle: Obstacle, loom: Loom, carpet: Carpet) -> Text {
  match obstacle {
    :too_narrow => "{loom.name} is {loom.width} cm wide, and this carpet needs {carpet.width} cm."
    :closed => "{loom.name} is closed to new orders."
    :too_far_off => "{loom.name} couldn't finish this carpet for many years."
    :has_queue => "{loom.name} has carpets in its queue, and a part-woven one can't go behind them."
  }
}
