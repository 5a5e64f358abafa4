// When each loom could finish a carpet, if it joined the back of that loom's queue.
import calls { Seen }
import time { Date }
import server/backend { Now, ServerZone, Staff, User }
import ../share/measures { Carpet, RowsCameWith }
import ../share/refusals { estimate_has_changed, came_with_too_many }
import ./access
import ./account
import ./calendar
import ./plan
import ./plan { Plan, today_in }
import ./state { Loom, State }

// What the desk decides on. The page sends it back, and it's refused if any of it has changed.
pub data Estimate {
  loom_id: Text,
  revision: Int,
  carpet: Carpet,
  rows_came_with: RowsCameWith,
  finish: Date,
} where rows_came_with < carpet.rows

// An estimate, with the rest of what's shown for it.
pub data Offer {
  estimate: Estimate,
  loom_name: Text,
  loom_width: Int,
  has_weavers: Bool,
  days_unlogged: Int,
  is_stopped: Bool,
  off_until: Date?,
  pace: Int,
  is_pace_fixed: Bool,
  carpets_ahead: Int,
  knots_ahead: Int,
  days_waiting: Int,
  working_days: Int,
  days_off: Int,  // how many of those working days the loom is off
  suggested_promise: Date,
}

pub type Obstacle = too_narrow | closed | too_far_off | has_queue
pub data RuledOut { key loom_id: Text, loom_name: Text, loom_width: Int, obstacle: Obstacle }

// Each loom is in one of these lists, and the offers are in the order to show them.
pub data Choices { offers: List<Offer> = [], ruled_out: List<RuledOut> = [] }

// A part-woven carpet is the one on its loom, so it can't join behind another.
pub spec fn may_join(db: State, loom_id: Str, rows_came_with: Int) -> Bool {
  rows_came_with == 0 or every number: Int {
    not (db.orders.row(number) is some(order) and order.loom_id == loom_id and order.is_open())
  }
}

// That loom is open and wide enough, the carpet may join its queue, and it would be finished within
// the days that are projected.
pub spec fn can_take(
  db: State,
  loom_id: Str,
  carpet: Carpet,
  rows_came_with: Int,
  today: Date,
) -> Bool {
  opaque
  loom = db.looms.row(loom_id) else return false
  loom.takes_orders
    and loom.width >= carpet.width
    and may_join(db, loom_id, rows_came_with)
    and if Plan(db, loom_id, loom, today) returns it {
      not it.lands_on(it.days_for(carpet, rows_came_with), none)
    }
}

// It's the estimate that its loom would give today.
pub spec fn stands(db: State, estimate: Estimate, today: Date) -> Bool {
  Estimate { loom_id, revision, carpet, rows_came_with, finish } = estimate
  loom = db.looms.row(loom_id) else return false
  loom.takes_orders
    and loom.width >= carpet.width
    and may_join(db, loom_id, rows_came_with)
    and revision == db.revision(loom_id)
    and if Plan(db, loom_id, loom, today) returns it {
      it.lands_on(it.days_for(carpet, rows_came_with), finish)
    }
}

pub spec fn is_true_offer(
  db: State,
  offer: Offer,
  carpet: Carpet,
  rows_came_with: Int,
  today: Date,
) -> Bool {
  opaque
  loom_id = offer.estimate.loom_id
  loom = db.looms.row(loom_id) else return false
  (offer.estimate.carpet, offer.estimate.rows_came_with) == (carpet, rows_came_with)
    and stands(db, offer.estimate, today)
    and (offer.loom_name, offer.loom_width) == (loom.name, loom.width)
    and offer.is_pace_fixed == (loom.fixed_pace is not none)
    and offer.suggested_promise >= offer.estimate.finish
    and offer.has_weavers == (any user_id: Text { db.seats.row(user_id) == loom_id })
    and offer.is_stopped == (offer.days_unlogged > 5 or not offer.has_weavers)
    and if Plan(db, loom_id, loom, today) returns it {
      offer.working_days == it.loom_calendar.days_taken(today, it.days_for(carpet, rows_came_with))
        and offer.days_off == offer.working_days - it.days_for(carpet, rows_came_with)
        and offer.off_until == it.loom_calendar.off_until(today)
        and not it.loom_calendar.is_off(offer.estimate.finish)
        and not it.loom_calendar.is_off(offer.suggested_promise)
        and offer.days_unlogged == it.days_unlogged()
    }
}

pub spec fn Choices.has_offer_on(self, loom_id: Str) -> Bool {
  any offer in @offers { offer.estimate.loom_id == loom_id }
}

// Stopped looms come last. In each group, no loom is listed above one that would finish sooner, or
// as soon and is narrower.
pub spec fn Choices.is_in_order(self) -> Bool {
  every j in 0..@offers.size {
    every i in 0..j {
      (above, below) = (@offers[i], @offers[j])
      if above.is_stopped == below.is_stopped {
        above.estimate.finish <= below.estimate.finish
          and (above.working_days, above.loom_width) <= (below.working_days, below.loom_width)
      } else {
        below.is_stopped
      }
    }
  }
}

// `woven` is the call's own name for `rows_came_with`, which callers spell out.
export query for_carpet(
  staff: Staff,
  db: State,
  now: Now,
  zone: ServerZone,
  carpet: Carpet,
  woven: RowsCameWith = 0,
) -> Choices {
  spec today = today_in(zone, now)
  claim succeeds == (woven < carpet.rows)
  claim if succeeds {
    (every offer in result.offers { is_true_offer(db, offer, carpet, woven, today) })
      and every loom_id: Text {
        if can_take(db, loom_id, carpet, woven, today) { result.has_offer_on(loom_id) }
      }
  }

  claim if succeeds { result.is_in_order() }

  if woven >= carpet.rows { fail calls.invalid(came_with_too_many, field: "woven") }
  compare(db, access.looms(db, User.of_staff(staff)), carpet, woven, today_in(zone, now))
}

// The same for an order that's waiting, on every loom but its own.
export query for_move(staff: Staff, db: State, now: Now, zone: ServerZone, number: Int) -> Choices {
  spec today = today_in(zone, now)
  claim succeeds == (db.orders.row(number) is not none)
  claim if succeeds and db.orders.row(number) is some(waiting) {
    (every offer in result.offers {
      is_true_offer(db, offer, waiting.carpet, waiting.rows_came_with, today)
        and offer.estimate.loom_id != waiting.loom_id
    })
      and every loom_id: Text {
        if loom_id != waiting.loom_id
            and can_take(db, loom_id, waiting.carpet, waiting.rows_came_with, today) {
          result.has_offer_on(loom_id)
        }
      }
  }

  claim if succeeds { result.is_in_order() }

  user = User.of_staff(staff)
  order = access.order(db, user, number)
  var others = access.looms(db, user)
  others.retain((id, _) => id != order.loom_id)
  compare(db, others, order.carpet, order.rows_came_with, today_in(zone, now))
}

fn compare(
  db: State,
  looms: Map<Text, Loom>,
  carpet: Carpet,
  rows_came_with: RowsCameWith,
  today: Date,
) -> Choices {
  proved require rows_came_with < carpet.rows
  proved require every loom_id, loom in looms { db.looms.row(loom_id) == loom }
  claim every offer in result.offers {
    is_true_offer(db, offer, carpet, rows_came_with, today) and looms.has(offer.estimate.loom_id)
  }

  claim every loom_id, _ in looms {
    if can_take(db, loom_id, carpet, rows_came_with, today) { result.has_offer_on(loom_id) }
  }

  claim result.is_in_order()

  var choices = Choices {}
  for loom_id, loom in looms {
    invariant every offer in choices.offers {
      is_true_offer(db, offer, carpet, rows_came_with, today) and looms.has(offer.estimate.loom_id)
    }

    invariant every offer in choices.offers { is_counted(db, offer, today) }
    invariant every id, _ in looms {
      if not _rest.has(id) and can_take(db, id, carpet, rows_came_with, today) {
        choices.has_offer_on(id)
      }
    }

    offer = offer_on(db, loom_id, loom, carpet, rows_came_with, today) catch obstacle {
      choices.ruled_out.push(RuledOut {
        loom_id,
        loom_name: loom.name,
        loom_width: loom.width,
        obstacle,
      })

      continue
    }

    choices.offers.push(offer)
  }

  // In a tie the narrower loom comes first, which keeps the wide ones free for wide carpets.
  choices.offers.sort_by(offer => (offer.is_stopped, offer.working_days, offer.loom_width))
  prove every j in 0..choices.offers.size {
    every i in 0..j {
      choices.offers[i].is_stopped != choices.offers[j].is_stopped
        or choices.offers[i].estimate.finish <= choices.offers[j].estimate.finish
    }
  } by {
    (a, b) = (choices.offers[i], choices.offers[j])
    calendar.sooner_is_no_later(
      db.workshop_calendar(),
      today,
      a.working_days,
      a.estimate.finish,
      b.working_days,
      b.estimate.finish,
    )
  }

  choices
}

// Every loom's working days are the workshop's, so fewer working days never mean a later date.
spec fn is_counted(db: State, offer: Offer, today: Date) -> Bool {
  db.workshop_calendar() returns _
    and offer.working_days >= 0
    and db.workshop_calendar().lands_on(today, offer.working_days, offer.estimate.finish)
}

// After more working days than this with nothing logged, a loom is taken to have stopped.
const most_days_unlogged = 5

fn offer_on(
  db: State,
  loom_id: Str,
  loom: Loom,
  carpet: Carpet,
  rows_came_with: RowsCameWith,
  today: Date,
) -> Offer {
  proved require db.looms.row(loom_id) == loom and rows_came_with < carpet.rows
  claim succeeds == can_take(db, loom_id, carpet, rows_came_with, today)
  claim if succeeds {
    result.estimate.loom_id == loom_id and is_true_offer(db, result, carpet, rows_came_with, today)
  }

  claim if succeeds { is_counted(db, result, today) }

  if loom.width < carpet.width { fail Obstacle.too_narrow }
  if not loom.takes_orders { fail Obstacle.closed }

  loom_plan = Plan(db, loom_id, loom, today)
  workload = loom_plan.workload
  weaving_days = workload.days_for_new(carpet.knots_left_after(rows_came_with))
  working_days = loom_plan.working_days(weaving_days)
  finish = loom_plan.day_after(weaving_days) else fail Obstacle.too_far_off

  // This comes last, so that nobody clears a queue for a carpet that the loom can't take anyway.
  if rows_came_with > 0 and not loom_plan.queue.is_empty() { fail Obstacle.has_queue }
  estimate = Estimate { loom_id, revision: db.revision(loom_id), carpet, rows_came_with, finish }

  padded = weaving_days + days_to_spare(weaving_days)
  later = loom_plan.day_after(padded)
  has_weavers = not account.weavers_of(db, loom_id).is_empty()
  days_unlogged = loom_plan.days_unlogged()

  // Without these two steps, proving `is_true_offer` takes a long search.
  prove stands(db, estimate, today)
  proof plan.sooner_is_no_later(loom_plan, weaving_days, finish, padded, later)
  Offer {
    estimate,
    loom_name: loom.name,
    loom_width: loom.width,
    has_weavers,
    days_unlogged,
    is_stopped: not has_weavers or days_unlogged > most_days_unlogged,
    off_until: loom_plan.loom_calendar.off_until(today),
    pace: workload.pace,
    is_pace_fixed: loom.fixed_pace is not none,
    carpets_ahead: workload.jobs.size,
    knots_ahead: workload.knots_left(),
    days_waiting: loom_plan.working_days(workload.days_for_new(0)),
    working_days,
    days_off: working_days - weaving_days,
    suggested_promise: later else finish,
  }
}

// This allows for warping the loom, washing the carpet, and a slow week.
fn days_to_spare(weaving_days: Size) -> Size { max(2, weaving_days.ceil_div(10)) }

// Returns the estimate that the desk saw, unless it no longer stands.
pub fn confirm(db: State, seen: Seen<Estimate>, today: Date) -> Estimate {
  claim if succeeds {
    result == seen.value and result.revision == db.revision(result.loom_id)
  }

  claim if succeeds {
    db.looms.row(result.loom_id) is some(loom) and result.carpet.width <= loom.width
  }

  // An estimate that still stands is never refused.
  claim succeeds == stands(db, seen.value, today)

  Estimate { loom_id, carpet, rows_came_with, .. } = seen.value
  loom = db.looms.get(loom_id) else fail calls.not_found("There's no such loom.")
  offer = offer_on(db, loom_id, loom, carpet, rows_came_with, today) catch obstacle {
    fail calls.invalid(explain(obstacle, loom, carpet))
  }

  prove if stands(db, seen.value, today) { seen.value.finish == offer.estimate.finish } by {
    calendar.sooner_is_no_later(
      db.workshop_calendar(),
      today,
      offer.working_days,
      seen.value.finish,
      offer.working_days,
      offer.estimate.finish,
    )
  }

  seen.check_unchanged(offer.estimate, message: estimate_has_changed(loom.name))
  offer.estimate
}

fn explain(obstacle: Obstacle, loom: Loom, carpet: Carpet) -> Text {
  match obstacle {
    :too_narrow => "{loom.name} is {loom.width} cm wide, and this carpet needs {carpet.width} cm."
    :closed => "{loom.name} is closed to new orders."
    :too_far_off => "{loom.name} couldn't finish this carpet for many years."
    :has_queue => "{loom.name} has carpets in its queue, and a part-woven one can't go behind them."
  }
}
