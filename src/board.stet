// The board, which shows every loom's queue to everyone in the workshop.
import time { Date }
import server/backend { Now, ServerZone, User }
import ./access
import ./plan { Plan, today_in }
import ./progress
import ./progress { LoomStatus }
import ./state { State }

pub data Board { today: Date, looms: List<LoomStatus> = [], knots_in_last_week: Int = 0 }

export query overview(user: User, db: State, now: Now, zone: ServerZone) -> Board {
  today = today_in(zone, now)
  var board = Board { today }
  for id, loom in access.looms(db, user) {
    loom_plan = Plan(db, id, loom, today)
    board.knots_in_last_week += knots_in_last_week(loom_plan)
    if loom.takes_orders or not loom_plan.queue.is_empty() {
      board.looms.push(progress.of_loom(db, loom_plan))
    }
  }

  board
}

// That's today and the six days before it, which a plan's ten logged days always cover.
fn knots_in_last_week(loom_plan: Plan) -> Int {
  last_week = loom_plan.log.filter(woven => time.days_between(woven.day, loom_plan.today) < 7)
  last_week.sum(woven => woven.knots)
}
