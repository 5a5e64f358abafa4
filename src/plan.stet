// A loom's queue as it stands today. Every date on every screen is projected from one of these.
import time { Date }
import server/backend { Now, ServerZone }
import ./calendar { Calendar }
import ./forecast { Job, Workload }
import ./order { Order }
import ./state { Loom, State }

pub fn today_in(zone: ServerZone, now: Now) -> Date { zone.to_local(now).date }

pub data Plan {
  loom_id: Text,
  loom: Loom,
  queue: List<(Int, Order)>,  // with their numbers, in the same order as the workload's jobs
  workload: Workload,
  calendar: Calendar,
  today: Date,
}

pub fn Plan.new(db: State, loom_id: Str, loom: Loom, today: Date) -> Plan {
  (queue, calendar) = (db.queue(loom_id), db.calendar())
  workload = Workload {
    jobs: queue.map(((_, order)) => job_for(order, today)),
    pace: loom.starting_pace,
    has_today: calendar.is_working(today),
  }

  Plan { loom_id, loom, queue, workload, calendar, today }
}

fn job_for(order: Order, today: Date) -> Job {
  Job { knots_left: order.knots_left(), is_carried_over: order.queued_on < today }
}

// Returns none if that's too far off to say.
pub fn Plan.day_after(self, working_days: Size) -> Date? { @calendar.after(@today, working_days) }
