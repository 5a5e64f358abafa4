// How many days of weaving a loom needs for its queue. They're counted from tomorrow, so 0 is
// today. They leave out the loom's time off, so they aren't the working days that are shown.
// `Plan.working_days` turns them into those, and `Plan.day_after` into a date.

// In knots for each day of weaving.
pub type Pace = Size where it >= 1

// A carpet in a queue. It's carried over if it was there before today.
pub data Job { knots_left: Size, is_carried_over: Bool }

// `has_today` is true on a day of weaving, until the loom's rows for it have been logged.
pub data Workload { jobs: List<Job>, pace: Pace, has_today: Bool }

fn knots_in(jobs: [Job]) -> Size { jobs.sum(job => job.knots_left) }

pub fn Workload.knots_left(self) -> Size { knots_in(@jobs) }

// The knots of these jobs that a day's work would tie today, if it's still to be logged.
pub spec fn Workload.head_start(self, jobs: [Job]) -> Int {
  carried_over = jobs.sum(job => if job.is_carried_over { job.knots_left } else { 0 })
  if @has_today { min(@pace, carried_over) } else { 0 }
}

// The days of weaving that these jobs take, with `extra` knots behind them.
pub spec fn Workload.days_needed(self, jobs: [Job], extra: Int) -> Int {
  max(0, jobs.sum(job => job.knots_left) + extra - @head_start(jobs)).ceil_div(@pace)
}

// The knots that are being tied today and haven't been logged yet. Without these, every date would
// slip by a day each morning, and come back each evening.
fn Workload.knots_due_today(self, jobs: [Job]) -> Size {
  claim result <= @pace and (@has_today or result == 0)
  claim result == @head_start(jobs)

  if not @has_today { return 0 }
  min(@pace, jobs.sum(job => if job.is_carried_over { job.knots_left } else { 0 }))
}

fn Workload.days_to_tie(self, jobs: [Job], extra: Size) -> Size {
  // There's time to tie every knot, and there wouldn't be in one day fewer.
  spec knots = jobs.sum(job => job.knots_left) + extra
  claim @head_start(jobs) + result * @pace >= knots
  claim result == 0 or @head_start(jobs) + (result - 1) * @pace < knots

  claim result == @days_needed(jobs, extra)

  max(0, knots_in(jobs) + extra - @knots_due_today(jobs)).ceil_div(@pace)
}

// The days of weaving until the job at this position is finished. Nothing behind it has a say.
pub fn Workload.days_until(self, position: Size) -> Size {
  require position < @jobs.size

  // A carpet is never expected sooner than it and those ahead of it could be woven, even counting
  // the whole of today.
  claim (result + 1) * @pace >= @jobs[..position + 1].sum(job => job.knots_left)

  claim result == @days_needed(@jobs[..position + 1], 0)

  @days_to_tie(@jobs[..position + 1], 0)
}

// The days of weaving until a new carpet would be finished.
pub fn Workload.days_for_new(self, knots: Size) -> Size {
  claim result == @days_needed(@jobs, knots)

  // No customer is told that a carpet which hasn't been begun will be ready today.
  claim knots == 0 or result >= 1

  @days_to_tie(@jobs, knots)
}
