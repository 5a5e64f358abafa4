// A slow, plain workshop, written from NOTES.md and README.md, which weeks.tests compares with the
// server. It shares none of the server's code, so that one slip can't change both.
//
// A day is a count from Monday, March 1, 2027. A loom, a weaver or a carpet is its list's index.

pub data Loom {
  width: Int,
  starting_pace: Int,
  fixed_pace: Int? = none,
  takes_orders: Bool = true,
  carpets: List<Int> = [],  // in the order that they came, even if they're finished or canceled
  changes: Int = 0,
  stays: List<Stay> = [],
}

// A carpet that was in a loom's queue until it was canceled or moved. `joined` and `left` are that
// loom's `changes` at the time.
pub data Stay { queued_on: Int, joined: Int, left: Int }

// What the desk types.
pub data Shape { width: Int, knots_per_row: Int, rows: Int, rows_came_with: Int }

pub data Job {
  shape: Shape,
  loom: Int,
  queued_on: Int,
  joined: Int,  // its loom's `changes` at the time
  promised: Int,
  first_promised: Int,
  has_begun: Bool = false,
  is_canceled: Bool = false,
}

pub data Line { carpet: Int, day: Int, rows: Int, weaver: Int }

// An estimate, as the desk saw it.
pub data Quote { loom: Int, changes: Int, shape: Shape, weaving_days: Int, finish: Int }

// A spell of time off.
pub data Leave { loom: Int, first: Int, last: Int }

// A carpet that a change to time off would make late.
pub data Risk { carpet: Int, promised: Int, finish: Int? }

pub data Model {
  looms: List<Loom>,
  seats: List<Int?>,
  today: Int = 0,
  carpets: List<Job> = [],
  log: List<Line> = [],
  week: List<Int> = [0, 1, 2, 3, 4],
  weeks_gone: Map<Int, List<Int>> = Map(),  // by day, once the week has changed since
  holidays: List<(Int, Int)> = [],
  time_off: Map<Text, Leave> = Map(),  // by the id that the server gave it
}

// Why a request may be refused, and some of the words that the server has to use for that.
pub table Reason | words: Str {
  too_narrow     | "cm wide, and this carpet needs"
  closed         | "closed to new orders"
  too_far_off    | "many years"
  has_queue      | "has carpets in its queue"
  stale          | "queue has changed"
  too_soon       | "before the carpet can be finished"
  mistyped_year  | "Check the year"
  no_day         | "no day that can be promised"
  canceled       | "has been canceled"
  finished       | "already finished"
  begun          | "Weaving has begun"
  same_loom      | "already on that loom"
  other_carpet   | "for another carpet"
  misses_promise | "miss its promise"
  unchecked      | "may have begun"
  other_loom     | "your own loom"
  future         | "hasn't come yet"
  before_queued  | "wasn't on the loom yet"
  too_long_ago   | "last two weeks"
  too_many_rows  | "left to log"
  out_of_turn    | "is ahead of this carpet"
  next_has_begun | "has begun since"
  loom_was_taken | "still on the loom"
  rebuilt        | "now too narrow"
  under_a_carpet | "wider than that"
  backward       | "before the first day"
  over_a_year    | "over a year"
  long_past      | "over a month ago"
  years_ahead    | "over three years ahead"
  unconfirmed    | "would make late"
}

fn those_that_apply(checks: [(Reason, Bool)]) -> List<Reason> {
  checks.filter(check => check.1).map(check => check.0)
}

// ## What it shows

pub fn Model.is_working(self, day: Int) -> Bool {
  week = @weeks_gone.get(day) else @week
  week.has(day.floor_mod(7)) and @holidays.all(((first, last)) => day < first or day > last)
}

pub fn Model.is_off(self, loom: Int, day: Int) -> Bool {
  @time_off.any((_, leave) => leave.loom == loom and leave.first <= day <= leave.last)
}

pub fn Model.weaves_on(self, loom: Int, day: Int) -> Bool {
  @is_working(day) and not @is_off(loom, day)
}

pub fn Model.day_after(self, loom: Int, weaving_days: Int) -> Int? {
  if weaving_days > 2_500 { return none }
  var day = @today
  for _ in 0..weaving_days {
    day += 1
    while not @weaves_on(loom, day) { day += 1 }
  }

  if @working_days_until(day) > 2_500 { none } else { day }
}

pub fn Model.working_days_until(self, last: Int) -> Int {
  var count = 0
  for day in @today + 1..=last {
    if @is_working(day) { count += 1 }
  }

  count
}

// Of the workshop's working days while a loom weaves for this many, those that it's off. If that's
// too long to date, it outlasts all the time off, which begins within three years and lasts one.
pub fn Model.days_off(self, loom: Int, weaving_days: Int) -> Int {
  var count = 0
  for day in @today + 1..=(@day_after(loom, weaving_days) else @today + 1_500) {
    if @is_off(loom, day) and @is_working(day) { count += 1 }
  }

  count
}

// Looks for the day that the loom is back, and then for its last day off before that.
pub fn Model.off_until(self, loom: Int) -> Int? {
  if not @is_off(loom, @today) { return none }
  var day = try @day_after(loom, 1)
  while not @is_off(loom, day) { day -= 1 }
  day
}

pub fn Model.rows_logged(self, carpet: Int, day: Int) -> Int {
  @log.filter(line => line.carpet == carpet and line.day == day).sum(line => line.rows)
}

pub fn Model.rows_left(self, carpet: Int) -> Int {
  shape = @carpets[carpet].shape
  shape.rows
    - shape.rows_came_with
    - @log.sum(line => if line.carpet == carpet { line.rows } else { 0 })
}

pub fn Model.queue(self, loom: Int) -> List<Int> {
  @looms[loom].carpets.filter(carpet => not @carpets[carpet].is_canceled and @rows_left(carpet) > 0)
}

pub fn Model.lines_of(self, loom: Int) -> List<Line> {
  @log.filter(line => @carpets[line.carpet].loom == loom)
}

pub fn Model.knots_in(self, lines: [Line]) -> Int {
  lines.sum(line => line.rows * @carpets[line.carpet].shape.knots_per_row)
}

pub fn Model.pace(self, loom: Int) -> Int {
  @looms[loom].fixed_pace else @measured_pace(loom) else @looms[loom].starting_pace
}

pub fn Model.measured_pace(self, loom: Int) -> Int? {
  lines = @lines_of(loom)
  var days = List<Int>()
  for day in reverse 0..=@today {
    if days.size < 10 and lines.any(line => line.day == day) { days.insert(0, day) }
  }

  if days.size < 3 { return none }
  var spent = Int(days.size)
  for i in 1..days.size {
    is_mid_carpet = lines.any(line => {
      line.day == days[i] and @rows_logged(line.carpet, days[i - 1]) > 0
    })

    var pause = 0
    for day in days[i - 1] + 1..days[i] {
      if @weaves_on(loom, day) { pause += 1 }
    }

    if is_mid_carpet and pause <= 5 { spent += pause }
  }

  max(1, @knots_in(lines.filter(line => days.has(line.day))) / spent)
}

// Weaves the queue a day at a time, with a new carpet of `extra` knots behind it. Returns the
// day of weaving on which each is finished, and the new one's comes last.
pub fn Model.weave(self, loom: Int, extra: Int) -> List<Int> {
  pace = @pace(loom)
  var work = @queue(loom).map(carpet => {
    job = @carpets[carpet]
    (@rows_left(carpet) * job.shape.knots_per_row, job.queued_on < @today)
  })

  work.push((extra, false))
  has_today = @weaves_on(loom, @today) and @lines_of(loom).all(line => line.day != @today)
  var finishes = List<Int>(), day = 0, room = if has_today { pace } else { 0 }
  for (knots, was_here_yesterday) in work {
    var left = knots
    while left > 0 {
      if room == 0 or (day == 0 and not was_here_yesterday) {
        day += 1
        room = pace
      }

      tied = min(left, room)
      left -= tied
      room -= tied
    }

    finishes.push(day)
  }

  finishes
}

// The day on which a carpet that's in a queue should be finished.
pub fn Model.finish(self, carpet: Int) -> Int? {
  loom = @carpets[carpet].loom
  @day_after(loom, @weave(loom, 0)[try @queue(loom).find(carpet)])
}

pub fn Model.days_until_free(self, loom: Int) -> Int {
  weaving_days = @weave(loom, 0).last() else panic("the new carpet's comes last")
  weaving_days + @days_off(loom, weaving_days)
}

// What it would be if the carpet could join that queue.
fn Model.reckon(self, loom: Int, shape: Shape) -> Quote? {
  weaving_days = try @weave(loom, shape.knots_per_row * (shape.rows - shape.rows_came_with)).last()
  finish = try @day_after(loom, weaving_days)
  Quote { loom, changes: @looms[loom].changes, shape, weaving_days, finish }
}

pub fn Model.quote(self, loom: Int, shape: Shape) -> Quote? {
  if @looms[loom].width < shape.width or not @looms[loom].takes_orders { return none }
  if shape.rows_came_with > 0 and not @queue(loom).is_empty() { return none }
  @reckon(loom, shape)
}

pub fn Model.suggested_promise(self, quote: Quote) -> Int {
  var spare = 2
  while spare * 10 < quote.weaving_days { spare += 1 }
  @day_after(quote.loom, quote.weaving_days + spare) else quote.finish
}

// Counts back from yesterday, to the loom's last logged day or the day that its carpet came. If an
// earlier one was still there then, and has been canceled or moved, it goes on to that one's day.
pub fn Model.days_unlogged(self, loom: Int) -> Int {
  front = @carpets[@queue(loom).first() else return 0]
  var came_on = front.queued_on, joined = front.joined
  for stay in @looms[loom].stays.sorted_by(it => -it.joined) {
    if stay.joined < joined < stay.left { (came_on, joined) = (stay.queued_on, stay.joined) }
  }

  var day = @today - 1, missed = 0
  while day > came_on and @lines_of(loom).all(line => line.day < day) {
    if @weaves_on(loom, day) { missed += 1 }
    day -= 1
  }

  missed
}

pub fn Model.is_stopped(self, loom: Int) -> Bool {
  not @seats.has(loom) or @days_unlogged(loom) > 5
}

// The looms that are going and then those that have stopped, each soonest and then narrowest first.
pub fn Model.quotes(self, shape: Shape) -> List<Quote> {
  quotes = List.filled_by(@looms.size, loom => @quote(loom, shape)).filter_map(quote => quote)
  sorted = quotes.sorted_by(quote => (quote.finish, @looms[quote.loom].width))
  sorted.filter(it => not @is_stopped(it.loom)) + sorted.filter(it => @is_stopped(it.loom))
}

// ## What it's asked to do
// Each of these returns every reason to refuse the request, and carries it out if there's none.

fn Model.against_quote(self, quote: Quote) -> List<Reason> {
  loom = @looms[quote.loom]
  if loom.width < quote.shape.width or not loom.takes_orders {
    return those_that_apply([
      (:too_narrow, loom.width < quote.shape.width),
      (:closed, not loom.takes_orders),
    ])
  }

  fresh = @reckon(quote.loom, quote.shape) else return [:too_far_off]
  if quote.shape.rows_came_with > 0 and not @queue(quote.loom).is_empty() { return [:has_queue] }
  those_that_apply([(:stale, loom.changes != quote.changes or fresh.finish != quote.finish)])
}

fn against_promise(promised: Int, finish: Int) -> List<Reason> {
  those_that_apply([(:too_soon, promised < finish), (:mistyped_year, promised > finish + 1_095)])
}

fn Model.against_changing(self, carpet: Int) -> List<Reason> {
  those_that_apply([
    (:canceled, @carpets[carpet].is_canceled),
    (:finished, @rows_left(carpet) == 0),
  ])
}

pub fn Model.place(edit self, quote: Quote, promised: Int) -> List<Reason> {
  reasons = @against_quote(quote) + against_promise(promised, quote.finish)
  if not reasons.is_empty() { return reasons }
  Quote { loom, shape, .. } = quote
  @looms[loom].carpets.push(@carpets.size)
  @looms[loom].changes += 1
  @carpets.push(Job {
    shape,
    loom,
    queued_on: @today,
    joined: @looms[loom].changes,
    promised,
    first_promised: promised,
    has_begun: shape.rows_came_with > 0,
  })

  []
}

pub fn Model.move_to(edit self, carpet: Int, quote: Quote, checked_loom: Int?) -> List<Reason> {
  job = copy @carpets[carpet]
  is_later = @finish(carpet) is some(as_it_is) and quote.finish > as_it_is
  reasons = @against_changing(carpet) + @against_quote(quote) + those_that_apply([
    (:begun, job.has_begun),
    (:same_loom, job.loom == quote.loom),
    (:other_carpet, job.shape != quote.shape),
    (:misses_promise, is_later and quote.finish > job.promised),
  ])
  if not reasons.is_empty() { return reasons }

  // The desk is never asked about a move that's refused anyway.
  if checked_loom != job.loom { return [:unchecked] }
  @looms[job.loom].carpets.retain(other => other != carpet)
  @looms[quote.loom].carpets.push(carpet)
  @looms[quote.loom].changes += 1
  @end_stay(job)
  @carpets[carpet] = Job {
    ..job,
    loom: quote.loom,
    queued_on: @today,
    joined: @looms[quote.loom].changes,
  }

  []
}

fn Model.end_stay(edit self, job: Job) {
  edit loom = @looms[job.loom]
  loom.changes += 1
  loom.stays.push(Stay { queued_on: job.queued_on, joined: job.joined, left: loom.changes })
}

pub fn Model.promise(edit self, carpet: Int, promised: Int) -> List<Reason> {
  finish = @finish(carpet) else return @against_changing(carpet) + [Reason.no_day]
  reasons = against_promise(promised, finish)
  if reasons.is_empty() { @carpets[carpet].promised = promised }
  reasons
}

pub fn Model.cancel(edit self, carpet: Int) -> List<Reason> {
  reasons = @against_changing(carpet)
  if not reasons.is_empty() { return reasons }
  @carpets[carpet].is_canceled = true
  @end_stay(copy @carpets[carpet])
  []
}

pub fn Model.write_down(edit self, line: Line) -> List<Reason> {
  Line { carpet, day, rows, weaver } = line
  (job, was) = (copy @carpets[carpet], @rows_logged(carpet, day))
  var reasons = those_that_apply([
    (:other_loom, @seats[weaver] != job.loom),
    (:future, day > @today),
    (:before_queued, day < job.queued_on),
    (:too_long_ago, day < @today - 13),
  ])
  if rows == was { return reasons }

  (on_loom, queue) = (copy @looms[job.loom].carpets, @queue(job.loom))
  position = on_loom.find(carpet) else panic("a carpet is on its loom")
  others = @lines_of(job.loom).filter(other => other.carpet != carpet)
  reasons += those_that_apply([
    (:canceled, job.is_canceled),
    (:too_many_rows, rows - was > @rows_left(carpet)),
    (:out_of_turn, on_loom[..position].any(other => queue.has(other))),
    (:next_has_begun, on_loom[position + 1..].any(later => others.any(it => it.carpet == later))),
    (:loom_was_taken, was == 0 and others.any(other => other.day > day)),
    (:rebuilt, @looms[job.loom].width < job.shape.width),
  ])
  if not reasons.is_empty() { return reasons }
  @log.retain(other => other.carpet != carpet or other.day != day)
  if rows > 0 { @log.push(line) }
  @carpets[carpet].has_begun = true
  @looms[job.loom].changes += 1
  []
}

pub fn Model.is_late(self, carpet: Int) -> Bool {
  not (@finish(carpet) is some(day) and day <= @carpets[carpet].promised)
}

pub fn Model.set_time_off(edit self, id: Str, leave: Leave?) {
  if leave is some(it) { @time_off[id] = it } else { _ = @time_off.swap_remove(id) }
}

// It looks at every loom, and not just the one whose time off this is.
pub fn Model.risks(self, id: Str, leave: Leave?) -> List<Risk> {
  var after = copy self
  after.set_time_off(id, leave)
  open = List.filled_by(@looms.size, loom => @queue(loom)).flat_map(queue => copy queue)
  open.filter(carpet => after.is_late(carpet) and not @is_late(carpet)).map(carpet => Risk {
    carpet,
    promised: @carpets[carpet].promised,
    finish: after.finish(carpet),
  })
}

// This only gives the reasons. Three years may be a day fewer, so time_off.tests tries that edge.
pub fn Model.against_leave(self, leave: Leave) -> List<Reason> {
  those_that_apply([
    (:backward, leave.last < leave.first),
    (:over_a_year, leave.last - leave.first + 1 > 366),
    (:long_past, leave.last < @today - 30),
    (:years_ahead, leave.first > @today + 1_096),
  ])
}

pub fn Model.set_week(edit self, week: [Int]) {
  for day in 0..@today {
    if not @weeks_gone.has(day) { @weeks_gone[day] = copy @week }
  }

  @week = week
}

pub fn Model.rebuild(edit self, loom: Int, rebuilt: Loom) -> List<Reason> {
  if @queue(loom).any(carpet => @carpets[carpet].shape.width > rebuilt.width) {
    return [:under_a_carpet]
  }

  @looms[loom] = rebuilt
  []
}
