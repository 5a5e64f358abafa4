// How far each carpet and loom has got, as anyone in the workshop may see it.
import fields
import time { Date }
import ../share/measures { Carpet }
import ./account
import ./calendar { Spell }
import ./order { Order }
import ./pace { Measured }
import ./plan { Plan }
import ./state { State }
import ./unlogged

pub type Stage = weaving | waiting | finished | canceled

pub data Progress {
  key number: Int,
  name: Text,
  carpet: Carpet,
  stage: Stage,
  rows_done: Int,
  knots_left: Int,
  promised: Date,
  finish: Date?,  // It's none if that's too far off to say, or the order was canceled.
  is_late: Bool,
}

pub Progress is fields.Fields

pub data LoomStatus {
  key id: Text,
  name: Text,
  width: Int,
  takes_orders: Bool,
  weavers: List<Text>,
  pace: Int,
  is_pace_fixed: Bool,
  measured: Measured?,  // It's none until the log has enough days.
  days_unlogged: Int,
  off_until: Date?,       // It's none unless the loom is off today.
  time_off: List<Spell>,  // Those that haven't ended, soonest first.
  queue: List<Progress>,
  knots_left: Int,
  working_days: Int,
}

pub fn Progress.new(number: Int, order: Order, finish: Date?) -> Progress {
  Progress {
    number,
    name: order.design.name,
    carpet: order.carpet,
    stage: stage_of(order),
    rows_done: order.rows_done,
    knots_left: if order.is_open() { order.knots_left() } else { 0 },
    promised: order.promised,
    finish,
    is_late: if finish is some(day) { day > order.promised } else { order.is_open() },
  }
}

fn stage_of(order: Order) -> Stage {
  if order.is_canceled { return :canceled }
  if not order.is_open() { return :finished }
  if order.has_begun { :weaving } else { :waiting }
}

// It has the plan's queue, and each carpet's day is what it and those ahead of it need.
pub spec fn is_projected(plan: Plan, queue: [Progress]) -> Bool {
  queue.size == plan.queue.size and every i in 0..queue.size {
    (number, order) = plan.queue[i]
    queue[i].number == number
      and queue[i].promised == order.promised
      and (queue[i].carpet, queue[i].rows_done) == (order.carpet, order.rows_done)
      and queue[i].knots_left == order.knots_left()
      and plan.finishes(i, queue[i].finish)
  }
}

// No promise is missed without the board saying so, and there are no false alarms.
pub spec fn Progress.is_rightly_flagged(self) -> Bool {
  @is_late == not (@finish is some(day) and day <= @promised)
}

// The loom's open orders, front first, each with the day on which it should be finished.
pub fn of_queue(plan: Plan) -> List<Progress> {
  claim is_projected(plan, result)
  claim every shown in result { shown.is_rightly_flagged() }

  var queue = List<Progress>()
  for position, (number, order) in plan.queue {
    queue.push(Progress(number, order, plan.day_after(plan.workload.days_until(position))))
  }

  queue
}

pub spec fn shows(plan: Plan, status: LoomStatus) -> Bool {
  opaque
  is_projected(plan, status.queue)
    and status.pace == plan.workload.pace
    and status.is_pace_fixed == (plan.loom.fixed_pace is not none)
    and status.days_unlogged == unlogged.days(plan)
    and status.off_until == plan.loom_calendar.off_until(plan.today)
    and status.working_days
      == plan.loom_calendar.days_taken(plan.today, plan.workload.days_needed(plan.workload.jobs, 0))
    and every shown in status.queue { shown.is_rightly_flagged() }
}

pub fn of_loom(db: State, plan: Plan) -> LoomStatus {
  claim result.id == plan.loom_id and shows(plan, result)
  claim if plan.has_its_workload() {
    every shown in result.queue {
      if shown.finish is some(day) { plan.loom_calendar.is_working(day) }
    }
  }

  LoomStatus {
    id: plan.loom_id,
    name: plan.loom.name,
    width: plan.loom.width,
    takes_orders: plan.loom.takes_orders,
    weavers: account.weavers_of(db, plan.loom_id),
    pace: plan.workload.pace,
    is_pace_fixed: plan.loom.fixed_pace is not none,
    measured: plan.measured,
    days_unlogged: unlogged.days(plan),
    off_until: plan.loom_calendar.off_until(plan.today),
    time_off: plan.loom_calendar.time_off
      .filter(spell => spell.last >= plan.today)
      .sorted_by(spell => spell.first),
    queue: of_queue(plan),
    knots_left: plan.workload.knots_left(),
    working_days: plan.working_days(plan.workload.days_for_new(0)),
  }
}
