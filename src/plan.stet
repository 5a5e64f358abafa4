// A loom's queue as it stands today. Every date on every screen is projected from one of these.
import time { Date }
import server/backend { Now, ServerZone }
import ./calendar { Calendar }
import ./forecast { Job, Workload }
import ./order { Order }
import ./pace
import ./pace { Measured, WovenDay }
import ./state { Loom, State }

pub fn today_in(zone: ServerZone, now: Now) -> Date { zone.to_local(now).date }

pub data Plan {
  loom_id: Text,
  loom: Loom,
  queue: List<(Int, Order)>,  // with their numbers, in the same order as the workload's jobs
  workload: Workload,
  log: List<WovenDay>,  // the days that the pace is measured from, oldest first
  measured: Measured?,
  calendar: Calendar,
  today: Date,
}

pub fn Plan.new(db: State, loom_id: Str, loom: Loom, today: Date) -> Plan {
  (queue, calendar) = (db.queue(loom_id), db.calendar())
  log = latest_days(db, loom_id)
  measured = pace.measure(log, calendar)
  workload = Workload {
    jobs: queue.map(((_, order)) => job_for(order, today)),
    pace: measured?.pace else loom.starting_pace,
    has_today: calendar.is_working(today) and log.last()?.day != today,
  }

  Plan { loom_id, loom, queue, workload, log, measured, calendar, today }
}

fn latest_days(db: State, loom_id: Str) -> List<WovenDay> {
  var days = Map<Date, WovenDay>()
  for row in db.entries.all().under(loom_id).reversed() {
    ((_, day, _), entry) = (row.key(), row.value())
    if days.size == pace.most_days and not days.has(day) { break }
    edit woven = days.get_or_insert(day, WovenDay { day, knots: 0, order_numbers: [] })
    woven.knots += db.knots_in(entry)
    woven.order_numbers.push(entry.number)
  }

  days.values().reversed()
}

fn job_for(order: Order, today: Date) -> Job {
  Job { knots_left: order.knots_left(), is_carried_over: order.queued_on < today }
}

// Returns none if that's too far off to say.
pub fn Plan.day_after(self, working_days: Size) -> Date? { @calendar.after(@today, working_days) }
