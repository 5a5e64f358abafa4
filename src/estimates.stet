// When each loom could finish a carpet, if it joined the back of that loom's queue.
import calls { Seen }
import time { Date }
import server/backend { Now, ServerZone, Staff, User }
import ../share/measures { Carpet }
import ../share/refusals { estimate_has_changed }
import ./access
import ./account
import ./plan { Plan, today_in }
import ./state { Loom, State }

// What the desk decides on. The page sends it back, and it's refused if any of it has changed.
pub data Estimate { loom_id: Text, revision: Int, carpet: Carpet, finish: Date }

// An estimate, with the rest of what's shown for it.
pub data Offer {
  estimate: Estimate,
  loom_name: Text,
  loom_width: Int,
  has_weavers: Bool,
  pace: Int,
  carpets_ahead: Int,
  knots_ahead: Int,
  days_waiting: Int,
  working_days: Int,
  suggested_promise: Date,
}

pub type Obstacle = too_narrow | closed | too_far_off
pub data RuledOut { key loom_id: Text, loom_name: Text, loom_width: Int, obstacle: Obstacle }

// Each loom is in one of these lists, and the offers are soonest first.
pub data Choices { offers: List<Offer> = [], ruled_out: List<RuledOut> = [] }

export query for_carpet(
  staff: Staff,
  db: State,
  now: Now,
  zone: ServerZone,
  carpet: Carpet,
) -> Choices {
  compare(db, access.looms(db, User.of_staff(staff)), carpet, today_in(zone, now))
}

// The same for an order that's waiting, on every loom but its own.
export query for_move(staff: Staff, db: State, now: Now, zone: ServerZone, number: Int) -> Choices {
  user = User.of_staff(staff)
  order = access.order(db, user, number)
  var others = access.looms(db, user)
  others.retain((id, _) => id != order.loom_id)
  compare(db, others, order.carpet, today_in(zone, now))
}

fn compare(db: State, looms: Map<Text, Loom>, carpet: Carpet, today: Date) -> Choices {
  proved require every loom_id, loom in looms { db.looms.row(loom_id) == loom }

  var choices = Choices {}
  for loom_id, loom in looms {
    offer = offer_on(db, loom_id, loom, carpet, today) catch obstacle {
      choices.ruled_out.push(RuledOut {
        loom_id,
        loom_name: loom.name,
        loom_width: loom.width,
        obstacle,
      })

      continue
    }

    choices.offers.push(offer)
  }

  // In a tie the narrower loom comes first, which keeps the wide ones free for wide carpets.
  choices.offers.sort_by(offer => (offer.working_days, offer.loom_width))
  choices
}

fn offer_on(db: State, loom_id: Str, loom: Loom, carpet: Carpet, today: Date) -> Offer {
  proved require db.looms.row(loom_id) == loom

  if loom.width < carpet.width { fail Obstacle.too_narrow }
  if not loom.takes_orders { fail Obstacle.closed }

  loom_plan = Plan(db, loom_id, loom, today)
  workload = loom_plan.workload
  working_days = workload.days_for_new(carpet.knots())
  finish = loom_plan.day_after(working_days) else fail Obstacle.too_far_off
  Offer {
    estimate: Estimate { loom_id, revision: db.revision(loom_id), carpet, finish },
    loom_name: loom.name,
    loom_width: loom.width,
    has_weavers: not account.weavers_of(db, loom_id).is_empty(),
    pace: workload.pace,
    carpets_ahead: workload.jobs.size,
    knots_ahead: workload.knots_left(),
    days_waiting: workload.days_for_new(0),
    working_days,
    suggested_promise: loom_plan.day_after(working_days + days_to_spare(working_days)) else finish,
  }
}

// This allows for warping the loom, washing the carpet, and a slow week.
fn days_to_spare(working_days: Size) -> Size { max(2, working_days.ceil_div(10)) }

// Returns the estimate that the desk saw, unless it no longer stands.
pub fn confirm(db: State, seen: Seen<Estimate>, today: Date) -> Estimate {
  claim if succeeds {
    result == seen.value and result.revision == db.revision(result.loom_id)
  }

  claim if succeeds {
    db.looms.row(result.loom_id) is some(loom) and result.carpet.width <= loom.width
  }

  Estimate { loom_id, carpet, .. } = seen.value
  loom = db.looms.get(loom_id) else fail calls.not_found("There's no such loom.")
  offer = offer_on(db, loom_id, loom, carpet, today) catch obstacle {
    fail calls.invalid(explain(obstacle, loom, carpet))
  }

  seen.check_unchanged(offer.estimate, message: estimate_has_changed(loom.name))
  offer.estimate
}

fn explain(obstacle: Obstacle, loom: Loom, carpet: Carpet) -> Text {
  match obstacle {
    :too_narrow => "{loom.name} is {loom.width} cm wide, and this carpet needs {carpet.width} cm."
    :closed => "{loom.name} is closed to new orders."
    :too_far_off => "{loom.name} couldn't finish this carpet for many years."
  }
}
