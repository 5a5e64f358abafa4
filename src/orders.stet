// What the desk does with orders.
import calls { Edit, Seen }
import time { Date }
import server/backend { Now, ServerZone, Staff, User }
import ../share/refusals { needs_loom_checked }
import ./access
import ./estimates
import ./estimates { Estimate }
import ./order { Contact, Customer, CustomerName, Design, DesignName, Notes, Order }
import ./plan { Plan, today_in }
import ./progress
import ./state { State }
import ./unlogged

// What the desk types about an order, apart from its size and its promise.
pub data Commission { name: DesignName, notes: Notes, customer: CustomerName, contact: Contact }

pub fn Commission.new(design: Design, customer: Customer) -> Commission {
  Commission {
    name: design.name,
    notes: design.notes,
    customer: customer.name,
    contact: customer.contact,
  }
}

fn Commission.to_design(self) -> Design { Design { name: @name, notes: @notes } }
fn Commission.to_customer(self) -> Customer { Customer { name: @customer, contact: @contact } }

// Every weaver can read a design, so nothing about the customer is copied into it.
pub spec fn has_design(order: Order, commission: Commission) -> Bool {
  order.design == Design { name: commission.name, notes: commission.notes }
}

// Orders are never removed, so counting them gives a new number.
const first_number = 101

// The order has the newest place, and nothing else that a forecast depends on has changed.
pub spec fn has_joined(before: State, after: State, order: Order, today: Date) -> Bool {
  order.place == before.last_place + 1
    and order.queued_on == today
    and has_same_setting(before, after)
}

// The looms, the log, the calendar and the time off are as they were.
pub spec fn has_same_setting(before: State, after: State) -> Bool {
  identical(after.looms, before.looms)
    and identical(after.entries, before.entries)
    and identical(after.week, before.week)
    and identical(after.past_weeks, before.past_weeks)
    and identical(after.holidays, before.holidays)
    and identical(after.time_off, before.time_off)
}

// It has that loom, size, design and promise, and no progress but the rows that it came with.
pub spec fn is_new_order(
  order: Order,
  estimate: Estimate,
  typed: Commission,
  promised: Date,
) -> Bool {
  (order.loom_id, order.carpet) == (estimate.loom_id, estimate.carpet)
    and has_design(order, typed)
    and (order.promised, order.is_canceled) == (promised, false)
    and (order.rows_came_with, order.rows_logged()) == (estimate.rows_came_with, 0)
    and order.has_begun == (estimate.rows_came_with > 0)
}

// Puts the carpet that was estimated at the back of that loom's queue, and returns its number.
// The page gives each form an id, since after a lost reply nothing else marks a press as a repeat.
export mutation place(
  _: Staff,
  edit db: State,
  now: Now,
  zone: ServerZone,
  form_id: Text,
  seen: Seen<Estimate>,
  commission: Commission,
  promised: Date,
) -> Int {
  spec day = today_in(zone, now)

  // It's accepted just when the form is unused, the estimate still stands, and the promise is from
  // the estimated day to three years after.
  claim succeeds
    == ((old db).forms.row(form_id) is none
      and estimates.stands(old db, seen.value, day)
      and 0 <= time.days_between(seen.value.finish, promised) <= 1_095)

  // The order is what was estimated and typed, and joins the back of the estimate's queue.
  claim if succeeds {
    db.orders.row(result) is some(placed)
      and is_new_order(placed, seen.value, commission, promised)
      and has_joined(old db, db, placed, day)
  }

  // No earlier order is replaced or changed.
  claim if succeeds {
    (old db).orders.row(result) is none and db.orders.differs_only_at((old db).orders, result)
  }

  // One form places at most one order, since it's now used.
  claim if succeeds { db.forms.row(form_id) == result }

  if db.forms.get(form_id) is some(earlier) {
    fail calls.invalid("This form has already placed order {earlier}.")
  }

  today = today_in(zone, now)
  Estimate { loom_id, carpet, rows_came_with, finish, .. } = estimates.confirm(db, seen, today)
  check_promise(promised, finish)

  number = first_number + db.orders.size()
  place = db.next_place()
  order = Order {
    design: commission.to_design(),
    carpet,
    placed_on: today,
    first_promised: promised,
    promised,
    loom_id,
    place,
    queued_on: today,
    rows_done: rows_came_with,
    has_begun: rows_came_with > 0,
    rows_came_with,
  }

  db.orders.insert(number, order)
  db.customers.insert(number, access.for_the_desk(commission.to_customer()))
  db.forms.insert(form_id, number)
  db.date_estimates(loom_id)
  number
}

pub data Placed { number: Int, loom_name: Text }

// The order that this form has placed, if any.
export query placed_by(staff: Staff, db: State, form_id: Text) -> Placed? {
  (user, number) = (User.of_staff(staff), try db.forms.get(form_id))
  loom_id = access.order(db, user, number).loom_id
  Placed { number, loom_name: access.loom(db, user, loom_id).name }
}

// A promise that's later than this is a mistyped year, and would squash the board's timeline.
const most_days_to_spare = 3 * 365

fn check_promise(promised: Date, finish: Date) {
  if promised < finish {
    fail calls.invalid(
      "That's before the carpet can be finished. Choose a later day.",
      field: "promised",
    )
  }

  if time.days_between(finish, promised) > most_days_to_spare {
    fail calls.invalid(
      "That's years after the carpet will be ready. Check the year.",
      field: "promised",
    )
  }
}

// That's what the desk typed. A claim about a mutation's result alone would allow any other value.
spec fn is_typed<T: Owned + Copy + Equal>(change: Edit<T>, value: T) -> Bool {
  every saved: T {
    if change.over(saved) returns typed { typed == value }
  }
}

export mutation update(
  staff: Staff,
  edit db: State,
  number: Int,
  change: Edit<Commission>,
) -> Commission {
  // It changes just that order's design, so it's no way round the checks on a promise or a move.
  claim if succeeds {
    db.orders.differs_only_at((old db).orders, number)
      and (old db).orders.row(number) is some(was)
      and db.orders.row(number) is some(edited)
      and edited == Order { ..was, design: edited.design }
  }

  // That design is the one that was typed.
  claim if succeeds {
    is_typed(change, result)
      and db.orders.row(number) is some(edited)
      and has_design(edited, result)
  }

  user = User.of_staff(staff)
  order = access.order(db, user, number)
  customer = access.customer(db, user, number) else panic("every order has a customer")
  commission = change.over(Commission(order.design, customer))
  db.orders.put(number, Order { ..order, design: commission.to_design() })
  db.customers.put(number, access.for_the_desk(commission.to_customer()))
  commission
}

// For when the desk has agreed another day with the customer. The first promise is kept on record.
export mutation set_promise(
  staff: Staff,
  edit db: State,
  now: Now,
  zone: ServerZone,
  number: Int,
  change: Edit<Date>,
) -> Date {
  // The new promise is no earlier than the day that the board gives that carpet.
  claim if succeeds {
    any finish: Date {
      is_due(old db, number, today_in(zone, now), finish) and finish <= result
    }
  }

  // It's the day that was typed, and nothing else changes in this order or in any other.
  claim if succeeds {
    is_typed(change, result)
      and (old db).orders.row(number) is some(was)
      and db.orders.row(number) == Order { ..was, promised: result }
      and db.orders.differs_only_at((old db).orders, number)
  }

  order = open_order(db, staff, number)
  promised = change.over(order.promised)
  finish = projected_finish(db, number, order, today_in(zone, now))
    else fail calls.invalid("At this loom's pace, there's no day that can be promised.")
  check_promise(promised, finish)
  db.orders.put(number, Order { ..order, promised })
  promised
}

// It's for that order's carpet, on a loom other than its own.
pub spec fn is_estimate_to_move(estimate: Estimate, order: Order) -> Bool {
  (estimate.carpet, estimate.rows_came_with) == (order.carpet, order.rows_came_with)
    and estimate.loom_id != order.loom_id
}

// Puts a carpet that hasn't begun at the back of another loom's queue. `checked_loom` is the id of
// the loom on which the desk has checked that weaving hasn't begun, if it has.
export mutation move_to(
  staff: Staff,
  edit db: State,
  now: Now,
  zone: ServerZone,
  number: Int,
  seen: Seen<Estimate>,
  checked_loom: Text?,
) {
  spec day = today_in(zone, now)

  // A carpet never moves once weaving has begun, or if it came with rows.
  claim if succeeds {
    (old db).orders.row(number) is some(was)
      and was.is_open()
      and not was.has_begun
      and was.rows_came_with == 0
  }

  // Nor does it move unless the desk has checked the very loom that it's on.
  claim if succeeds and (old db).orders.row(number) is some(was) { checked_loom == was.loom_id }

  // The estimate has to be for this carpet on another loom, and still stand.
  claim if succeeds and (old db).orders.row(number) is some(was) {
    is_estimate_to_move(seen.value, was) and estimates.stands(old db, seen.value, day)
  }

  // The carpet keeps its promise, or at least is no later than it would have been.
  claim if succeeds
      and db.orders.row(number) is some(moved)
      and seen.value.finish > moved.promised {
    any as_it_was: Date? {
      is_due(old db, number, day, as_it_was)
        and if as_it_was is some(finish) { seen.value.finish <= finish }
    }
  }

  // Nothing else stops a move that keeps the promise.
  claim if (old db).orders.row(number) is some(was)
      and was.is_open()
      and not was.has_begun
      and checked_loom == was.loom_id
      and is_estimate_to_move(seen.value, was)
      and estimates.stands(old db, seen.value, day)
      and seen.value.finish <= was.promised {
    succeeds
  }

  // It joins the back of that queue, and nothing else changes in it or in any other order.
  claim if succeeds and (old db).orders.row(number) is some(was) {
    db.orders.row(number) is some(moved)
      and moved == Order { ..was, loom_id: seen.value.loom_id, place: moved.place, queued_on: day }
      and has_joined(old db, db, moved, day)
      and db.orders.differs_only_at((old db).orders, number)
  }

  // "Nothing logged for…" goes on counting on the loom that it has left.
  claim if succeeds and (old db).orders.row(number) is some(was) {
    unlogged.has_kept_counting(old db, db, was, day)
  }

  (order, today) = (open_order(db, staff, number), today_in(zone, now))
  if order.has_begun {
    fail calls.invalid("Weaving has begun, so this carpet stays on its loom.")
  }

  if order.loom_id == seen.value.loom_id { fail calls.invalid("It's already on that loom.") }
  Estimate { loom_id, carpet, rows_came_with, finish, .. } = estimates.confirm(db, seen, today)
  if carpet != order.carpet or rows_came_with != order.rows_came_with {
    fail calls.invalid("That estimate was for another carpet.")
  }

  is_delayed = projected_finish(db, number, order, today) is some(as_it_is) and finish > as_it_is
  if is_delayed and finish > order.promised {
    fail calls.invalid(
      "It would miss its promise on that loom. Agree a later day with the customer first."
    )
  }

  // This comes last, so that nobody is sent to look at a loom for a move that can't be made.
  if checked_loom != order.loom_id {
    fail calls.invalid("Weaving may have begun and not been logged yet.")
      .with_code(needs_loom_checked)
  }

  unlogged.keep_counting(edit db, order, today)
  place = db.next_place()
  db.orders.put(number, Order { ..order, loom_id, place, queued_on: today })
  db.date_estimates(order.loom_id)
  db.date_estimates(loom_id)
}

// How much work the desk knew that canceling would waste.
pub data Canceling { number: Int, rows_done: Int }

export mutation cancel(
  staff: Staff,
  edit db: State,
  now: Now,
  zone: ServerZone,
  seen: Seen<Canceling>,
) {
  // It's refused unless the order is still in its queue, with the progress that the desk saw.
  claim if succeeds {
    (old db).orders.row(seen.value.number) is some(was)
      and was.is_open()
      and was.rows_done == seen.value.rows_done
  }

  // It marks just that order as canceled. The looms, the log and the calendars are left alone.
  claim if succeeds and (old db).orders.row(seen.value.number) is some(was) {
    db.orders.row(seen.value.number) == Order { ..was, is_canceled: true }
      and db.orders.differs_only_at((old db).orders, seen.value.number)
      and has_same_setting(old db, db)
  }

  // "Nothing logged for…" goes on counting on its loom.
  claim if succeeds and (old db).orders.row(seen.value.number) is some(was) {
    unlogged.has_kept_counting(old db, db, was, today_in(zone, now))
  }

  number = seen.value.number
  order = open_order(db, staff, number)
  seen.check_unchanged(
    Canceling { number, rows_done: order.rows_done },
    message: "Rows have just been logged on this carpet. Check how far it has got, and try again.",
  )

  unlogged.keep_counting(edit db, order, today_in(zone, now))
  db.orders.put(number, Order { ..order, is_canceled: true })
  db.date_estimates(order.loom_id)
}

fn open_order(db: State, staff: Staff, number: Int) -> Order {
  order = access.order(db, User.of_staff(staff), number)
  if order.is_canceled { fail calls.invalid("This order has been canceled.") }
  if not order.is_open() { fail calls.invalid("This carpet is already finished.") }
  order
}

// That's the day which its loom's plan gives this order. It's none if that's too far off.
pub spec fn is_due(db: State, number: Int, today: Date, finish: Date?) -> Bool {
  opaque
  order = db.orders.row(number) else return false
  loom = db.looms.row(order.loom_id) else return false
  if Plan(db, order.loom_id, loom, today) returns it {
    any i in 0..it.queue.size { it.queue[i].0 == number and it.finishes(i, finish) }
  }
}

fn projected_finish(db: State, number: Int, order: Order, today: Date) -> Date? {
  proved require db.orders.row(number) == order and order.is_open()
  claim is_due(db, number, today, result)

  loom = db.looms.get(order.loom_id) else panic("a loom is never removed")
  loom_plan = Plan(db, order.loom_id, loom, today)
  queue = progress.of_queue(loom_plan)

  // Without these two steps, the proof doesn't find that the order is in that queue.
  prove loom_plan.queue.has((number, order))
  prove any queued in queue { queued.number == number }
  queue.first_where(queued => queued.number == number)?.finish
}
