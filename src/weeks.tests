// Plays weeks of drawn requests against both the server and model.tests. The server has to accept
// just those that the model does, and then show the same queues, paces and dates.
import calls { Edit, ExportCall, Seen }
import random
import time { Date }
import server/scenarios { TestClient, kill, start, wait }
import ../share/measures { Carpet, StartingPace }
import ./account { signed_in }
import ./calendar { Week, Weekday }
import ./estimates { Estimate }
import ./helpers { add_loom, canceling, carpet_of, commission_for, logging, march, new_form }
import ./looms { LoomDetails }
import ./main { play }
import ./model { Leave, Line, Loom, Model, Quote, Reason, Risk, Shape }
import ./orders
import ./people { invited }
import ./progress { Progress }
import ./time_off { AtRisk, SpellDetails }
import ./loom_log
import ./order_book
import ./working_days
import ./board

with scenarios

test "the server agrees with a plain model through weeks of work" (seed: u32) {
  set_time_limit(3m)
  play(() => { _ = play_weeks(seed, 150) })
}

// Without this, the draws could drift until nearly every request was refused, or none was.
test "in long seasons, every kind of request is accepted, and most kinds of refusal are met" {
  set_time_limit(5m)
  var refusals = Set<Reason>()
  for seed in [u32(1), 2] {
    play(() => {
      season = play_weeks(seed, 1_000)
      expect Step.all.filter(step => season.accepted.count(it => it == step) < 2) == []
      expect season.risks_confirmed >= 2
      expect season.model.log.count(
        line => season.model.carpets[line.carpet].shape.rows_came_with > 0
      ) >= 2
      for reason in season.refusals { refusals.add(reason) }
    })
  }

  // These take a rare run of steps, so orders.tests and logbook.tests set each one up by hand.
  rare: List<Reason> = [:too_far_off, :no_day, :rebuilt]
  expect Reason.all.filter(it => not refusals.has(it) and not rare.has(it)) == []
}

// How often each is drawn.
table Step       | weight: Int {
  next_day       | 14
  skip_days      | 1
  weave          | 30
  correct        | 14
  take_back      | 4
  look           | 4
  place          | 20
  move_carpet    | 10
  promise        | 4
  cancel         | 2
  give_up        | 2
  add_holiday    | 3
  remove_holiday | 1
  give_time_off  | 4
  move_time_off  | 2
  drop_time_off  | 2
  set_week       | 1
  rebuild        | 2
  reseat         | 2
  crash          | 1
}

const weaver_names: List<Text> = ["wes", "yara", "zed"]

type Season {
  model: Model,
  dice: random.Rng,
  desk: TestClient,
  weavers: List<(TestClient, Text)>,
  loom_ids: List<Text>,
  signed_in_on: Int = 0,
  on_screen: (Quote, Estimate)? = none,  // an estimate that the desk has left open
  accepted: List<Step> = [],
  risks_confirmed: Int = 0,
  refusals: Set<Reason> = Set(),  // Only those that were a request's one fault.
}

fn play_weeks(seed: u32, steps: Int) -> Season {
  (desk, _) = invited("dara", :desk)
  looms = [
    Loom { width: 300, starting_pace: 800 },
    Loom { width: 150, starting_pace: 500 },
    Loom { width: 200, starting_pace: 500 },
  ]

  var season = Season {
    model: Model { looms, seats: [none, none, none] },
    dice: random.new(seed),
    loom_ids: List.filled_by(3, i => {
      add_loom(desk, "Loom {i}", looms[i].width, looms[i].starting_pace)
    }),
    weavers: weaver_names.map(name => invited(name)),
    desk,
  }

  for weaver in 0..3 { season.seat(weaver, weaver) }
  bag = Step.all.flat_map(step => List.filled(step.weight, step))
  for _ in 0..steps {
    step = season.one_of(bag)
    if season.take_step(step) { season.accepted.push(step) }
    season.compare_board()
  }

  book = season.desk.send(Server.order_book.list()).sorted_by(row => row.order.number)
  expect book.size == season.model.carpets.size
  for carpet, row in book { expect row.order == season.compare_order(carpet) }
  for loom in season.model.looms { season.check_one_at_a_time(loom) }
  season
}

fn date_of(day: Int) -> Date {
  march(1).plus_days(day) else panic("it's within a few years")
}

fn number_of(carpet: Int) -> Int { 101 + carpet }
fn carpet_for(shape: Shape) -> Carpet { carpet_of(shape.width, shape.knots_per_row, shape.rows) }

// ## Drawing

fn Season.one_of<T: Copy + Owned>(edit self, choices: [T]) -> T {
  choices[@dice.below(choices.size)]
}

// A few are so large that a loom takes years over them. One in three may be part woven while
// there's an empty queue for them, and one in eight otherwise.
fn Season.some_shape(edit self) -> Shape {
  rows = if @dice.below(40) == 0 { 9_000 } else { 1 + @dice.below(35) }
  odds = if [0, 1, 2].any(loom => @model.queue(loom).is_empty()) { 3 } else { 8 }
  Shape {
    width: @one_of([100, 149, 150, 151, 200, 300]),
    knots_per_row: @one_of([10, 50, 100, 125]),
    rows,
    rows_came_with: if @dice.below(odds) == 0 {
      @one_of([rows - 1, rows / 2, @dice.below(rows)])
    } else {
      0
    },
  }
}

// It's usually one that's in a queue.
fn Season.some_carpet(edit self) -> Int? {
  queue = @model.queue(@dice.below(3))
  if not queue.is_empty() and @dice.below(4) > 0 { return @one_of(queue) }
  if @model.carpets.is_empty() { none } else { @dice.below(@model.carpets.size) }
}

fn Season.some_promise(edit self, finish: Int) -> Int {
  finish + @one_of([-1, 0, 0, 0, 1, 2, 5, 10, 30, 1_095, 1_096])
}

// It's usually a fresh one. Some were left open, and some are forged for a carpet that's too wide,
// or for a part-woven one with as many rows left.
fn Season.some_estimate(edit self, shape: Shape) -> (Quote, Estimate)? {
  if @on_screen is not none and @dice.below(4) == 0 { return @on_screen }
  offers = @compare_offers(shape)
  if offers.is_empty() { return none }
  var offer = @one_of(offers)
  if @dice.below(12) == 0 {
    offer.0.shape.width = @model.looms[offer.0.loom].width + 1
    offer.1.carpet = carpet_for(offer.0.shape)
  } else if shape.rows_came_with == 0 and @dice.below(6) == 0 {
    longer = Shape { ..shape, rows: shape.rows + 1, rows_came_with: 1 }
    offer.0.shape = longer
    offer.1 = Estimate { ..offer.1, carpet: carpet_for(longer), rows_came_with: 1 }
  }

  offer
}

// ## Acting

// Returns whether it was accepted.
fn Season.take_step(edit self, step: Step) -> Bool {
  match step {
    :next_day => @pass_days(1)
    :skip_days => @pass_days(2 + @dice.below(12))
    :weave => return @weave()
    :correct => return @correct()
    :take_back => return @take_back()
    :look => @on_screen = @some_estimate(@some_shape())
    :place => return @place()
    :move_carpet => return @move_carpet()
    :promise => return @promise()
    :cancel => return @cancel(@some_carpet() else return false)
    :give_up => return @give_up()
    :add_holiday => return @add_holiday()
    :remove_holiday => return @remove_holiday()
    :give_time_off => return @give_time_off()
    :move_time_off => return @change_time_off(true)
    :drop_time_off => return @change_time_off(false)
    :set_week => @set_week()
    :rebuild => return @rebuild(@dice.below(3))
    :reseat => @reseat(@dice.below(3))
    :crash => {
      kill()
      start([])
    }
  }

  true
}

// Sends a request, which has to be refused for one of these reasons, or accepted if there's none.
fn Season.request<T: Owned>(
  edit self,
  client: TestClient,
  call: ExportCall<T>,
  reasons: [Reason],
) -> Bool {
  _ = client.send(call) catch refusal {
    expect reasons.any(reason => refusal.message.contains(reason.words))
    if reasons.size == 1 { @refusals.add(reasons[0]) }
    return false
  }

  expect reasons == []
  true
}

fn Season.pass_days(edit self, days: Int) {
  wait(24h * days, jumps: 1)
  @model.today += days

  // A sign-in lasts only 30 days.
  if @model.today - @signed_in_on > 14 {
    @desk = signed_in("dara")
    for i, name in weaver_names { @weavers[i].0 = signed_in(name) }
    @signed_in_on = @model.today
  }
}

fn Season.place(edit self) -> Bool {
  (quote, estimate) = @some_estimate(@some_shape()) else return false
  if @dice.below(3) == 0 { _ = @rebuild(quote.loom) }  // while the desk is typing
  @take_up(quote, estimate)
}

fn Season.take_up(edit self, quote: Quote, estimate: Estimate) -> Bool {
  promised = @some_promise(quote.finish)
  call = Server.orders.place(
    new_form(),
    Seen.of(estimate),
    commission_for("A carpet"),
    date_of(promised),
  )
  @request(copy @desk, call, @model.place(quote, promised))
}

fn Season.move_carpet(edit self) -> Bool {
  // Most carpets have begun or fit no other loom, so this usually picks one that could move.
  movable = [0, 1, 2].flat_map(loom => @model.queue(loom)).filter(carpet => {
    job = @model.carpets[carpet]
    not job.has_begun and @model.quotes(job.shape).any(quote => quote.loom != job.loom)
  })

  is_movable = not movable.is_empty() and @dice.below(3) > 0
  carpet = if is_movable { @one_of(movable) } else { @some_carpet() else return false }
  var shape = if @dice.below(5) > 0 { copy @model.carpets[carpet].shape } else { @some_shape() }
  if @dice.below(10) == 0 { shape.rows_came_with = @dice.below(shape.rows) }
  own_loom = @model.carpets[carpet].loom
  soonest = @compare_offers(shape).first_where(offer => offer.0.loom != own_loom)
  (quote, estimate) =
    (if @dice.below(2) == 0 { soonest } else { @some_estimate(shape) }) else return false
  checked = @one_of([some(own_loom), own_loom, own_loom, own_loom, none, (own_loom + 1) % 3])
  checked_id = checked.map(it => copy @loom_ids[it])
  call = Server.orders.move_to(number_of(carpet), Seen.of(estimate), checked_id)
  @request(copy @desk, call, @model.move_to(carpet, quote, checked))
}

fn Season.promise(edit self) -> Bool {
  carpet = @some_carpet() else return false
  promised = @some_promise(@model.finish(carpet) else @model.today)
  change = Edit.of(date_of(@model.carpets[carpet].promised), date_of(promised))
  call = Server.orders.set_promise(number_of(carpet), change)
  @request(copy @desk, call, @model.promise(carpet, promised))
}

// A loom that has been logging nothing gets one more carpet, and one that it had is canceled.
fn Season.give_up(edit self) -> Bool {
  silent = [0, 1, 2].filter(loom => @model.days_unlogged(loom) > 0)
  if silent.is_empty() { return false }
  loom = @one_of(silent)
  queue = @model.queue(loom)
  offers = @compare_offers(Shape { ..@some_shape(), width: 100, rows_came_with: 0 })
  (quote, estimate) = copy (offers.first_where(offer => offer.0.loom == loom) else return false)
  @take_up(quote, estimate) and @cancel(@one_of([queue[0], @one_of(queue)]))
}

fn Season.cancel(edit self, carpet: Int) -> Bool {
  rows_done = @model.carpets[carpet].shape.rows - @model.rows_left(carpet)
  call = canceling(number_of(carpet), rows_done)
  @request(copy @desk, call, @model.cancel(carpet))
}

// A weaver adds to the rows of the carpet that's in front of them, usually for today.
fn Season.weave(edit self) -> Bool {
  weaver = @dice.below(3)
  loom = @model.seats[weaver] else return false
  carpet = @model.queue(loom).first() else return false
  day = @model.today - if @dice.below(3) > 0 { 0 } else { @one_of([-1, 1, 1, 2, 13, 14]) }
  rows = @model.rows_logged(carpet, day) + min(@model.rows_left(carpet), 1 + @dice.below(15))
  @log(Line { carpet, day, rows, weaver })
}

// Someone gives a new figure to one of the log's latest lines, or to any carpet for today.
fn Season.correct(edit self) -> Bool {
  latest = @model.log[max(0, @model.log.size - 15)..].map(line => (line.carpet, line.day))
  (carpet, day) = if not latest.is_empty() and @dice.below(3) > 0 {
    @one_of(latest)
  } else {
    (@some_carpet() else return false, @model.today)
  }

  seated = @model.seats.find(@model.carpets[carpet].loom) else 0
  weaver = if @dice.below(4) > 0 { seated } else { @dice.below(3) }
  room = @model.rows_logged(carpet, day) + @model.rows_left(carpet)
  @log(Line { carpet, day, rows: @one_of([0, 0, 1, 5, room, room + 1]), weaver })
}

// A weaver takes out their loom's latest lines, newest first, which may reach an earlier carpet.
fn Season.take_back(edit self) -> Bool {
  weaver = @dice.below(3)
  lines = @model.lines_of(@model.seats[weaver] else return false).reversed()
  var is_accepted = false
  for line in lines[..min(lines.size, 1 + @dice.below(4))] {
    if @log(Line { ..line, rows: 0, weaver }) { is_accepted = true }
  }

  is_accepted
}

fn Season.log(edit self, line: Line) -> Bool {
  was = @model.rows_logged(line.carpet, line.day)
  call = logging(number_of(line.carpet), date_of(line.day), line.rows, was: was)
  is_accepted = @request(copy @weavers[line.weaver].0, call, @model.write_down(line))
  @compare_order(line.carpet)
  is_accepted
}

// A holiday has the same limits as time off.
fn Season.add_holiday(edit self) -> Bool {
  first = @model.today - 5 + @dice.below(20)
  usual = Leave { loom: 0, first, last: first + @one_of([0, 0, 1, 8]) }
  days = if @dice.below(3) > 0 { usual } else { @leave_at_a_limit(0) }
  reasons = @model.against_leave(days)
  if reasons.is_empty() { @model.holidays.push((days.first, days.last)) }
  call = Server.working_days.add_holiday("A holiday", date_of(days.first), date_of(days.last))
  @request(copy @desk, call, reasons)
}

fn Season.remove_holiday(edit self) -> Bool {
  listed = @desk.send(Server.working_days.get()).holidays
  if listed.is_empty() { return false }
  gone = @one_of(listed)
  @desk.send(Server.working_days.remove_holiday(gone.id))
  position =
    @model.holidays.find_where(it => (date_of(it.0), date_of(it.1)) == (gone.first, gone.last))
  @model.holidays.remove(position else panic("the model has every holiday"))
  true
}

fn Season.some_leave(edit self, loom: Int) -> Leave {
  if @dice.below(3) == 0 { return @leave_at_a_limit(loom) }
  first = @model.today + @dice.below(20) - 9
  Leave { loom, first, last: first + @one_of([0, 0, 1, 2, 6]) }
}

// It's at a limit, or just past it.
fn Season.leave_at_a_limit(edit self, loom: Int) -> Leave {
  (ahead, length) = @one_of([(-31, 0), (-31, 1), (3, -1), (3, 366), (1_095, 365), (1_097, 0)])
  Leave { loom, first: @model.today + ahead, last: @model.today + ahead + length }
}

fn typed_for(leave: Leave) -> SpellDetails {
  last = if leave.last == leave.first { none } else { some(date_of(leave.last)) }
  SpellDetails { reason: "Leave", first: date_of(leave.first), last }
}

fn at_risk_for(risk: Risk) -> AtRisk {
  Risk { carpet, promised, finish } = risk
  AtRisk {
    number: number_of(carpet),
    name: "A carpet",
    promised: date_of(promised),
    finish: finish.map(date_of),
  }
}

// Returns the list that the desk confirms, which is usually right, and every reason to refuse.
fn Season.weigh(edit self, loom: Int, id: Text?, leave: Leave?) -> (List<AtRisk>, List<Reason>) {
  (first, last) = (leave.map(it => date_of(it.first)), leave.map(it => date_of(it.last)))
  asking = Server.time_off.at_risk(@loom_ids[loom], id, first, last)
  if leave is some(it) and not @model.against_leave(it).is_empty() {
    _ = @request(copy @desk, asking, @model.against_leave(it))
    return ([], @model.against_leave(it))
  }

  risks = @model.risks(id else "", leave).map(at_risk_for)
  expect @desk.send(asking) == risks
  if @dice.below(4) > 0 {
    @risks_confirmed += risks.size
    return (risks, [])
  }

  stray = at_risk_for(Risk { carpet: 0, promised: 0, finish: 0 })
  (if risks.is_empty() { [stray] } else { risks[1..] }, [:unconfirmed])
}

fn Season.give_time_off(edit self) -> Bool {
  // Most carpets are soon late or have time to spare, so this often aims at the last days of one
  // that's only just on time.
  close_calls = [0, 1, 2].flat_map(loom => @model.queue(loom)).filter_map(carpet => {
    (job, finish) = (@model.carpets[carpet], try @model.finish(carpet))
    if 0 <= job.promised - finish <= 12 {
      some(Leave { loom: job.loom, first: finish, last: job.promised })
    } else {
      none
    }
  })

  leave = if not close_calls.is_empty() and @dice.below(2) == 0 {
    @one_of(close_calls)
  } else {
    @some_leave(@dice.below(3))
  }

  (confirmed, reasons) = @weigh(leave.loom, none, leave)
  call = Server.time_off.add(@loom_ids[leave.loom], typed_for(leave), confirmed)
  if not reasons.is_empty() { return @request(copy @desk, call, reasons) }
  @model.set_time_off(@desk.send(call), leave)
  true
}

// Gives a listed spell other days, or else removes it.
fn Season.change_time_off(edit self, keeps_it: Bool) -> Bool {
  loom = @dice.below(3)
  ids = @desk.send(Server.loom_log.one(@loom_ids[loom])).time_off.map(it => copy it.id)
  recent = @model.time_off.filter((_, it) => it.loom == loom and it.last >= @model.today - 30)
  expect ids.sorted() == recent.keys().sorted()
  if ids.is_empty() { return false }
  (id, leave) = (@one_of(ids), if keeps_it { some(@some_leave(loom)) } else { none })
  was = typed_for(recent.get(id) else panic("the model has every spell"))
  (confirmed, reasons) = @weigh(loom, id, leave)
  if reasons.is_empty() { @model.set_time_off(id, leave) }
  if leave is some(it) {
    call = Server.time_off.update(@loom_ids[loom], id, Edit.of(was, typed_for(it)), confirmed)
    @request(copy @desk, call, reasons)
  } else {
    @request(
      copy @desk,
      Server.time_off.remove(@loom_ids[loom], id, Seen.of(was), confirmed),
      reasons,
    )
  }
}

fn Season.set_week(edit self) {
  weeks: List<List<Int>> = [[0, 1, 2, 3, 4], [0, 1, 2, 3, 5, 6], [1, 3], [0, 1, 2, 3, 4, 5, 6]]
  (week, records) = (@one_of(weeks), @records())
  _ = @desk.send(Server.working_days.set_week(Edit.of(week_of(@model.week), week_of(week))))
  @model.set_week(week)
  expect @records() == records
}

// Each loom's pace and missed days, which are about the past.
fn Season.records(self) -> List<(Int, Int?, Int)> {
  @desk.send(Server.board.overview()).looms
    .map(loom => (loom.pace, loom.measured?.pace, loom.days_unlogged))
}

fn week_of(days: [Int]) -> Week { days.map(day => Weekday.all[day]) }

fn Season.rebuild(edit self, loom: Int) -> Bool {
  was = copy @model.looms[loom]
  rebuilt = Loom {
    ..was,
    width: @one_of([149, 150, 200, 300]),
    starting_pace: @one_of([250, 500, 800]),
    fixed_pace: @one_of([copy was.fixed_pace, none, none, 300, 1_200]),
    takes_orders: not was.takes_orders or @dice.below(3) > 0,
  }

  change = Edit.of(details_of(loom, was), details_of(loom, rebuilt))
  @request(copy @desk, Server.looms.update(@loom_ids[loom], change), @model.rebuild(loom, rebuilt))
}

fn details_of(index: Int, loom: Loom) -> LoomDetails {
  Loom { width, starting_pace, takes_orders, .. } = loom
  fixed_pace = loom.fixed_pace.map(pace => StartingPace(pace))
  LoomDetails { name: "Loom {index}", width, starting_pace, takes_orders, fixed_pace }
}

// They go to a loom that has nobody if there is one, so that none stands idle for long.
fn Season.reseat(edit self, weaver: Int) {
  idle = [0, 1, 2].first_where(loom => not @model.seats.has(loom))
  @seat(weaver, if idle is some(loom) { loom } else { @one_of([some(0), 1, 2, none]) })
}

fn Season.seat(edit self, weaver: Int, loom: Int?) {
  @desk.send(Server.people.set_loom(@weavers[weaver].1, loom.map(it => copy @loom_ids[it])))
  @model.seats[weaver] = loom
}

// ## Comparing

fn Season.compare_offers(self, shape: Shape) -> List<(Quote, Estimate)> {
  (choices, quotes) = (
    @desk.send(Server.estimates.for_carpet(carpet_for(shape), shape.rows_came_with)),
    @model.quotes(shape),
  )
  expect choices.offers.map(it => (copy it.estimate.loom_id, it.working_days, it.estimate.finish))
    == quotes.map(
      it => (copy @loom_ids[it.loom], @model.working_days_until(it.finish), date_of(it.finish))
    )
  expect choices.offers.map(it => (it.days_off, it.off_until)) == quotes.map(
    it => (@model.days_off(it.loom, it.weaving_days), @model.off_until(it.loom).map(date_of))
  )
  expect choices.offers.map(it => it.days_waiting)
    == quotes.map(it => @model.days_until_free(it.loom))
  expect choices.offers.size + choices.ruled_out.size == 3
  expect choices.offers.map(it => it.suggested_promise)
    == quotes.map(it => date_of(@model.suggested_promise(it)))
  expect choices.offers.map(it => it.carpets_ahead) == quotes.map(it => @model.queue(it.loom).size)
  expect choices.offers.map(it => (it.pace, it.is_pace_fixed))
    == quotes.map(it => (@model.pace(it.loom), @model.looms[it.loom].fixed_pace is not none))
  expect choices.offers.map(it => (it.days_unlogged, it.is_stopped))
    == quotes.map(it => (@model.days_unlogged(it.loom), @model.is_stopped(it.loom)))
  List.filled_by(quotes.size, i => (copy quotes[i], copy choices.offers[i].estimate))
}

fn Season.compare_board(self) {
  board = @weavers[0].0.send(Server.board.overview())
  expect board.today == date_of(@model.today)
  expect board.knots_in_last_week
    == @model.knots_in(@model.log.filter(line => line.day > @model.today - 7))
  for loom, id in @loom_ids {
    (queue, days) = (@model.queue(loom), @model.weave(loom, 0))
    shown = board.looms.first_where(it => it.id == id) else {
      expect queue.is_empty() and not @model.looms[loom].takes_orders
      continue
    }

    expect (shown.pace, shown.working_days) == (@model.pace(loom), @model.days_until_free(loom))
    expect shown.off_until == @model.off_until(loom).map(date_of)
    expect shown.is_pace_fixed == (@model.looms[loom].fixed_pace is not none)
    expect shown.days_unlogged == @model.days_unlogged(loom)
    expect shown.measured?.pace == @model.measured_pace(loom)
    expect shown.queue.map(it => it.number) == queue.map(number_of)
    for i, carpet in queue {
      (row, job, finish) = (shown.queue[i], @model.carpets[carpet], @model.day_after(loom, days[i]))
      expect row.knots_left == @model.rows_left(carpet) * job.shape.knots_per_row
      expect (row.promised, row.finish) == (date_of(job.promised), finish.map(date_of))
      expect row.is_late == not (finish is some(day) and day <= job.promised)
      expect row.stage == if job.has_begun { :weaving } else { :waiting }
    }
  }
}

fn Season.compare_order(self, carpet: Int) -> ignorable Progress {
  (page, job) = (@desk.send(Server.order_book.one(number_of(carpet))), @model.carpets[carpet])
  lines = @model.log.filter(line => line.carpet == carpet).sorted_by(line => line.day)
  expect (page.loom_id, page.first_promised) == (@loom_ids[job.loom], date_of(job.first_promised))
  expect page.log.map(it => (it.day, it.rows, copy it.weaver))
    == lines.map(it => (date_of(it.day), it.rows, copy weaver_names[it.weaver]))
  expect (page.order.carpet, page.rows_came_with)
    == (carpet_for(job.shape), job.shape.rows_came_with)
  expect page.order.rows_done == job.shape.rows_came_with + lines.sum(line => line.rows)
  is_finished = @model.rows_left(carpet) == 0
  expect (page.order.stage is :canceled, page.order.stage is :finished)
    == (job.is_canceled, is_finished)
  finish = if is_finished { lines.last()?.day } else { @model.finish(carpet) }
  expect page.order.finish == finish.map(date_of)
  page.order
}

// Read carpet by carpet, the server's log of a loom never goes back in time.
fn Season.check_one_at_a_time(self, loom: Loom) {
  days = loom.carpets.flat_map(carpet => {
    @desk.send(Server.order_book.one(number_of(carpet))).log.map(line => line.day)
  })

  expect days == days.sorted()
}
