// The board, which shows every loom's queue to everyone in the workshop.
import time { Date }
import server/backend { Now, ServerZone, User }
import ./access
import ./plan { Plan, today_in }
import ./progress
import ./progress { LoomStatus }
import ./state { State }

pub data Board { today: Date, looms: List<LoomStatus> = [], knots_in_last_week: Int = 0 }

pub spec fn is_true_status(db: State, status: LoomStatus, today: Date) -> Bool {
  loom = db.looms.row(status.id) else return false
  if Plan(db, status.id, loom, today) returns it { progress.shows(it, status) }
}

pub spec fn Board.has_loom(self, id: Str) -> Bool {
  any status in @looms { status.id == id }
}

// None of its carpets is said to be ready on a day that the loom has off, even today.
pub spec fn is_clear_of_time_off(db: State, status: LoomStatus) -> Bool {
  every shown in status.queue {
    if shown.finish is some(day) {
      every _, spell in db.spells_of(status.id) { day < spell.first or day > spell.last }
    }
  }
}

export query overview(user: User, db: State, now: Now, zone: ServerZone) -> Board {
  claim succeeds
    and every status in result.looms { is_true_status(db, status, today_in(zone, now)) }

  claim succeeds and every status in result.looms { is_clear_of_time_off(db, status) }

  // No unfinished carpet drops off the board, even if its loom has been closed.
  claim succeeds and every number: Int {
    if db.orders.row(number) is some(order) and order.is_open() and db.looms.has(order.loom_id) {
      result.has_loom(order.loom_id)
    }
  }

  today = today_in(zone, now)
  var board = Board { today }
  looms = access.looms(db, user)
  for id, loom in looms {
    invariant every number: Int {
      if db.orders.row(number) is some(order) and order.is_open() and db.looms.has(order.loom_id) {
        _rest.has(order.loom_id) or board.has_loom(order.loom_id)
      }
    }

    loom_plan = Plan(db, id, loom, today)
    board.knots_in_last_week += knots_in_last_week(loom_plan)
    if loom.takes_orders or not loom_plan.queue.is_empty() {
      board.looms.push(progress.of_loom(db, loom_plan))
    }
  }

  board
}

// That's today and the six days before it, which a plan's ten logged days always cover.
fn knots_in_last_week(loom_plan: Plan) -> Int {
  last_week = loom_plan.log.filter(logged => time.days_between(logged.day, loom_plan.today) < 7)
  last_week.sum(logged => logged.knots)
}
