// A loom's queue as it stands today. Every date on every screen is projected from one of these.
import time { Date, epoch_day }
import server/backend { Now, ServerZone }
import ../share/measures { Incoming }
import ./calendar
import ./calendar { Calendar }
import ./forecast { Job, Workload }
import ./latest_log
import ./order { Order }
import ./pace
import ./pace { Measured, LoggedDay }
import ./state { Loom, State }
import ./unlogged

pub fn today_in(zone: ServerZone, now: Now) -> Date { zone.to_local(now).date }

pub type Plan {
  pub readonly loom_id: Text,
  pub readonly loom: Loom,
  pub readonly queue: List<(Int, Order)>,  // with their numbers, in the order of the jobs
  pub readonly count_start: Date?,         // for "Nothing logged for…" (unlogged.stet)
  pub readonly workload: Workload,
  pub readonly log: List<LoggedDay>,  // the days that the pace is measured from, oldest first
  pub readonly measured: Measured?,
  pub readonly today: Date,

  // The first counts the working days that are shown. The second has this loom's time off too, so
  // it counts days of weaving.
  pub readonly workshop_calendar: Calendar,
  pub readonly loom_calendar: Calendar,
}
  claim every (_, order) in @queue { order.is_open() }
  claim (@count_start is none) == @queue.is_empty()
  claim @loom_calendar.is_in(@workshop_calendar)

// Everything in it is that loom's own, as it's saved.
pub spec fn Plan.is_of(self, db: State, loom_id: Str, today: Date) -> Bool {
  @loom_id == loom_id
    and @today == today
    and db.looms.row(loom_id) == @loom
    and db.has_workshop_calendar(@workshop_calendar)
    and @loom_calendar
      == Calendar { ..@workshop_calendar, time_off: db.spells_of(loom_id).values() }
    and db.has_queue(loom_id, @queue)
    and @count_start == @queue.first().map(front => unlogged.count_start(db, front.1))
    and latest_log.is_log_of(db, loom_id, @log)
    and @has_its_workload()
}

pub spec fn Plan.has_its_workload(self) -> Bool {
  knots_logged = @log.sum(logged => logged.knots)
  own_pace = if @loom.fixed_pace is some(fixed) {
    fixed
  } else if @log.size < 3 {
    @loom.starting_pace
  } else {
    max(1, knots_logged / pace.days_spent(@log, @loom_calendar))
  }

  @workload.pace == own_pace
    and @workload.has_today
      == (@loom_calendar.is_working(@today) and @log.all(logged => logged.day != @today))
    and @workload.jobs.size == @queue.size
    and every i in 0..@queue.size {
      (job, order) = (@workload.jobs[i], @queue[i].1)
      job.knots_left == order.knots_left() and job.is_carried_over == (order.queued_on < @today)
    }
}

pub fn Plan.new(db: State, loom_id: Str, loom: Loom, today: Date) -> Plan {
  proved require db.looms.row(loom_id) == loom
  claim result.is_of(db, loom_id, today)

  // Nothing that a weaver logs can shift a pace that the desk has fixed.
  claim if loom.fixed_pace is some(fixed) { result.workload.pace == fixed }

  // No day's work is both in the log and still expected.
  claim if result.workload.has_today {
    every logged in result.log { logged.day != today }
  }

  (queue, workshop_calendar) = (db.queue(loom_id), db.workshop_calendar())
  loom_calendar = Calendar { ..workshop_calendar, time_off: db.spells_of(loom_id).values() }
  log = latest_log.of_loom(db, loom_id)
  measured = pace.measure(log, loom_calendar)
  workload = Workload {
    jobs: queue.map(((_, order)) => job_for(order, today)),
    pace: loom.fixed_pace else measured?.pace else loom.starting_pace,
    has_today: loom_calendar.is_working(today) and log.all(logged => logged.day != today),
  }

  count_start = queue.first().map(front => unlogged.count_start(db, front.1))
  Plan {
    loom_id,
    loom,
    queue,
    count_start,
    workload,
    log,
    measured,
    today,
    workshop_calendar,
    loom_calendar,
  }
}

fn job_for(order: Order, today: Date) -> Job {
  Job { knots_left: order.knots_left(), is_carried_over: order.queued_on < today }
}

// The workshop's working days that go by while the loom weaves for this many. These are the days
// that are shown, so that looms can be compared.
pub fn Plan.working_days(self, weaving_days: Size) -> Size {
  claim result == @loom_calendar.days_taken(@today, weaving_days)

  weaving_days + @loom_calendar.days_lost(@today, weaving_days)
}

// Whether the loom will have woven for this many days on `finish`, and none of them in its time
// off. It's none if that's over 2,500 of the workshop's working days away.
pub spec fn Plan.lands_on(self, weaving_days: Int, finish: Date?) -> Bool {
  @workshop_calendar.lands_on(@today, @loom_calendar.days_taken(@today, weaving_days), finish)
    and (finish is none or @loom_calendar.lands_on(@today, weaving_days, finish))
}

// Returns none if that's too far off to say.
pub fn Plan.day_after(self, weaving_days: Size) -> Date? {
  claim @lands_on(weaving_days, result)

  finish = try @workshop_calendar.after(@today, @working_days(weaving_days))
  proof calendar.both_counts_agree(@workshop_calendar, @loom_calendar, @today, weaving_days, finish)
  finish
}

// Less weaving never gives a later date, and the same gives the same one.
pub proof fn sooner_is_no_later(plan: Plan, fewer: Int, first: Date?, more: Int, second: Date?) {
  require 0 <= fewer <= more, plan.lands_on(fewer, first), plan.lands_on(more, second)
  claim if second is some(later) { first is some(sooner) and sooner <= later }
  claim if fewer == more { first == second }

  (loom, today) = (plan.loom_calendar, plan.today)
  calendar.less_weaving_takes_no_longer(loom, today, fewer, more)
  calendar.sooner_is_no_later(
    plan.workshop_calendar,
    today,
    loom.days_taken(today, fewer),
    first,
    loom.days_taken(today, more),
    second,
  )
}

// Whether that's the day for the carpet at this position in the queue.
pub spec fn Plan.finishes(self, position: Int, finish: Date?) -> Bool {
  @lands_on(@workload.days_needed(@workload.jobs[..position + 1], 0), finish)
}

// The days of weaving for a carpet that would join the back of the queue.
pub spec fn Plan.days_for(self, incoming: Incoming) -> Int {
  Incoming { carpet, rows_came_with } = incoming
  @workload.days_needed(@workload.jobs, carpet.knots_per_row * (carpet.rows - rows_came_with))
}
