// Logging the rows that a loom has woven.
import calls { Seen }
import time { Date }
import server/backend { Now, ServerZone, User }
import ../share/measures { DaysRows, days_to_correct }
import ./access
import ./order { Order }
import ./plan { today_in }
import ./state { Entry, EntryKey, State }

// What was logged for one carpet and day when the weaver looked, which is 0 if nothing was. A
// loom's weavers share that figure, so this keeps one of them from overwriting another's unseen.
pub data Logged { number: Int, day: Date, rows: Int }

spec fn replaces_figure(before: State, after: State, key: EntryKey, was: Int, now: Int) -> Bool {
  (before.entries.row(key)?.rows else 0) == was
    and (after.entries.row(key)?.rows else 0) == now
    and after.entries.differs_only_at(before.entries, key)
}

// It's on that loom, and is either unfinished and ahead of the order, or has rows in its log and is
// behind it.
spec fn is_in_the_way(other: Order, order: Order) -> Bool {
  other.loom_id == order.loom_id
    and ((other.place < order.place and other.is_open())
      or (other.place > order.place and other.rows_logged() > 0))
}

export mutation log(
  user: User,
  edit db: State,
  now: Now,
  zone: ServerZone,
  seen: Seen<Logged>,
  rows: DaysRows,
) {
  // It's for one of the last 14 days, and replaces just the figure that the weaver saw.
  claim if succeeds {
    0 <= time.days_between(seen.value.day, today_in(zone, now)) <= 13
  }

  claim if succeeds {
    (old db).orders.row(seen.value.number) is some(was)
      and not (was.is_canceled and rows != seen.value.rows)
      and db.orders.differs_only_at((old db).orders, seen.value.number)
      and replaces_figure(
        old db,
        db,
        (was.loom_id, seen.value.day, seen.value.number),
        seen.value.rows,
        rows,
      )
  }

  // The rules let the desk change anything in an order, and someone at the desk may weave too.
  claim if succeeds {
    (old db).orders.row(seen.value.number) is some(was)
      and db.orders.row(seen.value.number) is some(after)
      and after == Order { ..was, rows_done: after.rows_done, has_begun: after.has_begun }
  }

  // A new line never puts a carpet on the loom while an earlier one was still being woven.
  claim if succeeds and seen.value.rows == 0 and rows > 0 {
    every key: EntryKey {
      if (old db).orders.row(seen.value.number)?.loom_id == key.0
          and (old db).entries.row(key) is not none
          and seen.value.day < key.1 <= today_in(zone, now) {
        key.2 == seen.value.number
      }
    }
  }

  // No slip is for good. The loom's weaver can give a recent line any figure that fits its carpet,
  // unless that was canceled, no longer fits the loom, or has another carpet in its way.
  claim if (old db).orders.row(seen.value.number) is some(was)
      and (old db).seats.row(user.id) == was.loom_id
      and (old db).entries.row((was.loom_id, seen.value.day, seen.value.number))?.rows
        == seen.value.rows
      and was.queued_on <= seen.value.day
      and 0 <= time.days_between(seen.value.day, today_in(zone, now)) <= 13
      and was.rows_done - seen.value.rows + rows <= was.carpet.rows
      and not was.is_canceled
      and (old db).looms.row(was.loom_id) is some(loom)
      and was.carpet.width <= loom.width
      and every n: Int {
        not ((old db).orders.row(n) is some(it) and is_in_the_way(it, was))
      } {
    succeeds
  }

  Logged { number, day, .. } = seen.value
  (order, today) = (access.order_to_log(db, user, number), today_in(zone, now))
  check_day(order, day, today)

  key = (copy order.loom_id, day, number)
  entry = db.entries.get(key)
  if entry is some(found) and found.number != number { panic("an entry is filed under its order") }
  logged = entry?.rows else 0
  seen.check_unchanged(
    Logged { number, day, rows: logged },
    message: "That day has just been logged as {logged.with_noun("row", "rows")}. Check that, and try again.",
  )

  if rows == logged { return }
  updated = with_rows(order, logged, rows)
  check_turn(db, updated)
  last_line = last_other_line(db, order.loom_id, number, today)
  if logged == 0 and last_line is some((_, last_day, other)) and day < last_day {
    name = access.order(db, user, other).design.name
    fail calls.invalid("{name} was still on the loom after that day.")
  }

  if rows == 0 {
    db.entries.remove(key)
  } else {
    db.entries.put(key, Entry { number, rows, weaver_id: user.id })
  }

  db.orders.put(number, updated)
  db.date_estimates(order.loom_id)
}

fn check_day(order: Order, day: Date, today: Date) {
  if day > today { fail calls.invalid("That day hasn't come yet.") }
  if day < order.queued_on {
    fail calls.invalid("This carpet wasn't on the loom yet that day.")
  }

  if time.days_between(day, today) > days_to_correct {
    fail calls.invalid("Only the last two weeks can be logged or corrected.")
  }
}

// The loom's latest line for any other carpet. One that's dated after today, as when the clock has
// been set back, doesn't count.
pub fn last_other_line(db: State, loom_id: Str, number: Int, today: Date) -> EntryKey? {
  keys = db.entries.all().under(loom_id).keys()
  keys.filter(key => key.2 != number and key.1 <= today).max_by(key => key.1)
}

// Returns the order as it is once a day's figure has gone from `logged` to `rows`.
fn with_rows(order: Order, logged: Int, rows: Int) -> Order {
  if order.is_canceled { fail calls.invalid("This order has been canceled.") }
  room = order.carpet.rows - order.rows_done + logged
  if rows > room {
    fail calls.invalid(
      "The carpet has only {room.with_noun("row", "rows")} left to log.",
      field: "rows",
    )
  }

  Order { ..order, rows_done: order.rows_done - logged + rows, has_begun: true }
}

// Whether a carpet's log is still open to corrections, so that the page offers only those.
pub fn can_change(db: State, order: Order) -> Bool {
  check_turn(db, order) catch _ { return false }
  not order.is_canceled
}

fn check_turn(db: State, order: Order) {
  for other in db.orders_on(order.loom_id) {
    if other.place < order.place and other.is_open() {
      fail calls.invalid("{other.design.name} is ahead of this carpet, and isn't finished.")
    }

    if other.place > order.place and other.rows_logged() > 0 {
      fail calls.invalid("{other.design.name} has begun since, so this carpet can't be changed.")
    }
  }

  // A correction may put a finished carpet back on a loom that has been rebuilt since.
  loom = db.looms.get(order.loom_id) else panic("a loom is never removed")
  if loom.width < order.carpet.width {
    fail calls.invalid("{loom.name} is now too narrow for this carpet.")
  }
}
