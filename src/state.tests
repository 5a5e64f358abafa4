// These tests break each rule on purpose. The mutations never do, so nothing else would notice if a
// rule were weakened or removed.
import ../share/measures { Carpet }
import ./helpers { date, march }
import ./order { Design }

fn loom_of(width: Width) -> Loom {
  Loom { name: "A loom", width, starting_pace: 5_000, takes_orders: true }
}

const monday = march(1)
const tuesday = march(2)

fn order_on(loom_id: Str, place: Int, width: Width) -> Order {
  Order {
    design: Design { name: "A carpet", notes: "" },
    carpet: Carpet { width, knots_per_row: 500, rows: 100 },
    placed_on: monday,
    first_promised: monday,
    promised: monday,
    loom_id,
    place,
    queued_on: monday,
  }
}

// The wide loom has begun order 1, which is 120 cm wide. Order 2 is waiting, and is 200 cm wide.
// Wes weaves there, and Yara on the narrow loom.
fn sample() -> State {
  var workshop = State {}
  workshop.looms.insert("narrow", loom_of(150))
  workshop.looms.insert("wide", loom_of(300))
  workshop.orders.insert(1, Order { ..order_on("wide", 1, 120), has_begun: true })
  workshop.orders.insert(2, order_on("wide", 2, 200))
  workshop.forms.insert("used", 2)
  workshop.last_place = 2
  workshop.seats.insert("wes", "wide")
  workshop.seats.insert("yara", "narrow")
  workshop
}

// Saves an order with none of the mutations' checks, and dates both queues.
fn force(edit db: State, number: Int, order: Order) {
  db.orders.put(number, order)
  db.last_place = max(db.last_place, order.place)
  for id in ["wide", order.loom_id] { db.revisions.put(id, db.revision(id) + 1) }
}

fn saved(number: Int) -> Order { sample().orders.get(number) else panic("it's in the sample") }

// Returns the rule that stops this edit of the sample, or "" if none does. Dara is at the desk, and
// everyone else is a weaver.
fn broken_by(user_id: Str, make_edit: fn(edit State)) -> Text {
  var after = sample()
  make_edit(edit after)
  broken_between(user_id, sample(), after)
}

fn broken_between(user_id: Str, before: State, after: State) -> Text {
  role = if user_id == "dara" { Role.desk } else { Role.weaver }
  var tx = saved_state.fake_tx(user_id, Moment.epoch(), role.rank())
  saved_state.run_rules(before, after, edit tx)
  "{tx.broken_rule?.text() else ""}"
}

test "only the desk can set someone else's name" {
  expect broken_by(each("dara", "wes"), db => db.names.put("wes", "Wes")) == ""
  expect broken_by("yara", db => db.names.put("wes", "Wes")).contains("someone else's name")
}

test "only the desk changes looms, orders and the calendar" {
  expect broken_by("dara", db => db.looms.put("new", loom_of(200))) == ""
  expect broken_by("wes", db => db.looms.put(each("new", "wide"), loom_of(400)))
    .contains("only the desk")
  faster = Loom { ..loom_of(300), fixed_pace: 9_000 }
  expect broken_by("wes", db => db.looms.put("wide", faster)).contains("only the desk")
  expect broken_by("wes", db => force(edit db, 3, order_on("wide", 3, 100)))
    .contains("only the desk")
  expect broken_by("wes", db => force(edit db, 2, Order { ..saved(2), is_canceled: true }))
    .contains("only the desk")
  expect broken_by("wes", db => db.week = [:monday]).contains("only the desk")
  past = PastWeek { week: [:monday], changed_on: monday }
  expect broken_by("wes", db => db.past_weeks.push(past)).contains("only the desk")
  expect broken_by("wes", db => db.seats.put("wes", "narrow")).contains("only the desk")
  expect broken_by("wes", db => db.count_starts.put(1, tuesday)).contains("only the desk")
  holiday = Holiday { reason: "A rest", first: monday, last: monday }
  expect broken_by("wes", db => db.holidays.put("1", holiday)).contains("only the desk")
  leave = Spell { first: monday, last: tuesday }
  expect broken_by("dara", db => db.set_spell("wide", "1", leave)) == ""
  expect broken_by("wes", db => db.set_spell("wide", "1", leave)).contains("only the desk")
  reason = Private("desk", Reason("A rest"))
  expect broken_by("wes", db => db.time_off_reasons.put("1", reason)).contains("only the desk")
  customer = Private("desk", Customer { name: "Someone", contact: "" })
  expect broken_by("wes", db => db.customers.put(1, customer)).contains("only the desk")
}

test "a carpet never goes on a loom narrower than itself" {
  expect broken_by("dara", db => force(edit db, 3, order_on("narrow", 3, 150))) == ""
  expect broken_by("dara", db => force(edit db, 3, order_on(each("narrow", "unknown"), 3, 151)))
    .contains("narrower")
  expect broken_by("dara", db => force(edit db, 2, order_on("narrow", 3, 200))).contains("narrower")
}

test "a loom is never taken from under its carpets" {
  expect broken_by("dara", db => db.looms.put("wide", loom_of(200))) == ""
  expect broken_by("dara", db => db.looms.put("wide", loom_of(199))).contains("from under")
  expect broken_by("dara", db => db.looms.remove("wide")).contains("from under")
}

test "a carpet never moves once weaving has begun" {
  moved = Order { ..saved(1), loom_id: each("narrow", "wide"), place: 3 }
  expect broken_by("dara", db => force(edit db, 1, moved)).contains("never moves")
  expect broken_by("dara", db => force(edit db, 1, Order { ..saved(1), queued_on: tuesday }))
    .contains("never moves")
  expect broken_by("wes", db => force(edit db, 1, Order { ..saved(1), has_begun: false }))
    .contains("never moves")
}

test "an order isn't erased, resized or uncanceled" {
  expect broken_by("dara", db => db.orders.remove(2)).contains("erased")
  expect broken_by("dara", db => force(edit db, 2, order_on("wide", 2, 180))).contains("resized")
  expect not keeps_its_record(Order { ..saved(2), is_canceled: true }, saved(2))
}

test "an order's first promise stays on record" {
  expect broken_by("dara", db => db.orders.put(2, Order { ..saved(2), promised: tuesday })) == ""
  rewritten = each(
    Order { ..saved(2), promised: tuesday, first_promised: tuesday },
    Order { ..saved(2), placed_on: tuesday },
  )
  expect broken_by("dara", db => force(edit db, 2, rewritten)).contains("first promise")

  misrecorded = Order { ..order_on("wide", 3, 100), first_promised: tuesday }
  expect broken_by("dara", db => force(edit db, 3, misrecorded)).contains("first promise")
}

test "a form that has placed an order stays used" {
  expect broken_by("dara", db => db.forms.put("new", 1)) == ""
  expect broken_by("dara", db => db.forms.put("used", 1)).contains("stays used")
  expect broken_by("dara", db => db.forms.remove("used")).contains("stays used")
  expect broken_by("wes", db => db.forms.put("new", 1)).contains("only the desk")
}

test "a carpet only joins a queue at the back" {
  expect broken_by("dara", db => force(edit db, 3, order_on("wide", each(0, 2), 100)))
    .contains("at the back")
  expect broken_by("dara", db => db.last_place = 0).contains("at the back")
}

test "each order has a place of its own" {
  broken = broken_by("dara", db => {
    for number in [3, 4] { force(edit db, number, order_on("wide", 3, 100)) }
  })

  expect broken.contains("a place of its own")
  expect sample().has_own_place(2, 2) and not sample().has_own_place(3, each(2, 3))
}

test "a change to a queue dates its estimates" {
  canceled = Order { ..saved(2), is_canceled: true }
  expect broken_by("dara", db => force(edit db, 2, canceled)) == ""
  expect broken_by("dara", db => db.orders.put(2, canceled)).contains("dates its estimates")
  expect broken_by("dara", db => db.revisions.put("wide", -1)).contains("dates its estimates")

  renamed = Order { ..saved(2), design: Design { name: "Another", notes: "" } }
  expect broken_by("dara", db => db.orders.put(2, renamed)) == ""
}

fn force_rows(edit db: State, number: Int, logged: Rows, counted: Rows) {
  db.entries.put(("wide", monday, number), Entry { number, rows: logged, weaver_id: "wes" })
  force(edit db, number, Order { ..saved(number), rows_done: counted, has_begun: true })
}

test "weavers log only their own loom" {
  expect broken_by("wes", db => force_rows(edit db, 1, 5, 5)) == ""
  expect broken_by(each("yara", "dara"), db => force_rows(edit db, 1, 5, 5)).contains("own loom")

  // Nor can Yara get round that by filing the rows under her own loom.
  broken = broken_by("yara", db => {
    db.entries.put(("narrow", monday, 1), Entry { number: 1, rows: 5, weaver_id: "yara" })
    force(edit db, 1, Order { ..saved(1), rows_done: 5 })
  })

  expect broken.contains("own loom")
}

test "a loom weaves one carpet at a time, in order" {
  expect broken_by("wes", db => force_rows(edit db, 2, 5, 5)).contains("one carpet at a time")

  // Order 1 has begun, and closes the log of a carpet ahead of it only while it has rows.
  var workshop = sample()
  force_rows(edit workshop, 1, 5, 5)
  ahead = order_on("wide", 0, 100)
  expect sample().is_its_turn(ahead) and not workshop.is_its_turn(ahead)
}

test "a carpet's progress is the rows that it came with plus the sum of its log" {
  expect broken_by("wes", db => force_rows(edit db, 1, 5, each(4, 6))).contains("sum of its log")
}

// Wes logs five rows of order 1 on the wide loom, as this line under this key.
fn broken_by_filing(key: EntryKey, weaver_id: Str) -> Text {
  broken_by("wes", db => {
    db.entries.put(key, Entry { number: 1, rows: 5, weaver_id })
    force(edit db, 1, Order { ..saved(1), rows_done: 5 })
  })
}

test "a line of the log names whoever logged it" {
  expect broken_by_filing(("wide", monday, 1), "wes") == ""
  expect broken_by_filing(("wide", monday, 1), each("yara", "")).contains("names whoever")
}

test "a line is filed under its own carpet and loom" {
  expect broken_by_filing(("wide", monday, each(2, 9)), "wes").contains("filed under")
  sunday = date("2027-02-28")
  expect broken_by_filing(("wide", sunday, 1), "wes").contains("filed under")

  // An earlier rule stops a weaver from writing these, but a start has only this one.
  line = Entry { number: 1, rows: 5, weaver_id: "wes" }
  expect not sample().is_filed_rightly(("narrow", monday, 1), line)
  expect not sample().is_filed_rightly(("wide", monday, 2), Entry { ..line, number: 2 })
}

// Order 3 has come to that loom with 60 of its 100 rows woven.
fn part_woven_on(loom_id: Str) -> Order {
  Order { ..order_on(loom_id, 3, 100), rows_came_with: 60, rows_done: 60, has_begun: true }
}

test "the desk can enter a carpet with the rows that it came with, and no others" {
  order = part_woven_on("narrow")
  expect broken_by("dara", db => force(edit db, 3, order)) == ""
  expect broken_by("wes", db => force(edit db, 3, order)).contains("only the desk")
  expect broken_by("dara", db => force(edit db, 3, Order { ..order, rows_done: 61 }))
    .contains("own loom")
}

test "a part-woven carpet is placed only in an empty queue" {
  expect broken_by("dara", db => force(edit db, 3, part_woven_on("wide"))).contains("empty queue")

  // Nor can one change put another carpet there first.
  broken = broken_by("dara", db => {
    force(edit db, 4, order_on("narrow", 3, 100))
    force(edit db, 3, Order { ..part_woven_on("narrow"), place: 4 })
  })

  expect broken.contains("empty queue")
}

test "a part-woven carpet that's already saved behind another can still be changed" {
  var before = sample()
  force(edit before, 3, part_woven_on("wide"))
  var after = copy before
  force(edit after, 3, Order { ..part_woven_on("wide"), promised: tuesday })
  expect broken_between("dara", before, after) == ""
}

test "the rows that a carpet came with never change" {
  raised = Order { ..saved(2), rows_came_with: 5, rows_done: 5, has_begun: true }
  expect broken_by("dara", db => force(edit db, 2, raised)).contains("came with never change")
  order = part_woven_on("wide")
  expect not keeps_its_start(order, Order { ..order, rows_came_with: each(0, 59) })
}

test "the rows that a carpet came with aren't counted as its log, or in place of it" {
  var before = sample()
  force(edit before, 3, part_woven_on("narrow"))
  (logged, counted) = each((5, 65), (5, 60), (65, 65))
  var after = copy before
  after.entries.put(("narrow", monday, 3), Entry { number: 3, rows: logged, weaver_id: "yara" })
  force(edit after, 3, Order { ..part_woven_on("narrow"), rows_done: counted })
  broken = broken_between("yara", before, after)
  expect if counted == 60 + logged { broken == "" } else { broken.contains("sum of its log") }
}

test "the rows that a carpet came with don't close the log of one ahead" {
  var workshop = sample()
  force(edit workshop, 3, part_woven_on("wide"))
  expect workshop.is_its_turn(saved(1)) and not workshop.is_its_turn(part_woven_on("wide"))
}
