// Every helper that several files of tests share, apart from the starter's own: `play` is in
// main.tests, and those for signing in are in account.tests and people.tests.
import calls { ExportCall, Seen }
import test_tabs { BrowserTab }
import time { Date }
import uuid
import server/scenarios { TestClient }
import ../share/measures { Carpet, KnotsPerRow, Rows, RowsCameWith, StartingPace, Width }
import ./calendar { Calendar, Spell, usual_week }
import ./estimates { Offer }
import ./logbook { Logged }
import ./looms { LoomDetails }
import ./order { Customer, DesignName }
import ./order_book
import ./orders { Canceling, Commission }
import ./people { invited }
import ./state { LoomName }
import ./time_off { SpellDetails }

// ## Days

// As in "2027-04-30".
pub fn date(text: Str) -> Date { Date.parse(text) else panic("it's a date") }

// This is short for a date in the month of the scenes, which start on Monday, March 1, 2027.
pub fn march(day: Int) -> Date { date("2027-03-{day.zero_pad(2)}") }

pub fn in_march(first: Int, last: Int) -> Spell { Spell { first: march(first), last: march(last) } }

pub fn weekdays() -> Calendar { Calendar { week: usual_week, holidays: [] } }

// ## A small workshop

pub data Workshop { desk: TestClient, walnut: Text, poplar: Text }

// Walnut is 300 cm wide and ties 8,000 knots a day. Poplar is 150 cm wide and ties 5,000.
pub fn open_workshop() -> Workshop {
  (desk, _) = invited("dara", :desk)
  walnut = add_loom(desk, "Walnut", 300, 8_000)
  poplar = add_loom(desk, "Poplar", 150, 5_000)
  Workshop { desk, walnut, poplar }
}

// The same, with Wes weaving on Walnut and Yara on Poplar.
pub fn open_with_weavers() -> (Workshop, TestClient, TestClient) {
  shop = open_workshop()
  (wes, yara) = (shop.weaver("wes", shop.walnut), shop.weaver("yara", shop.poplar))
  (shop, wes, yara)
}

// Wes weaves on Walnut. Its queue is Heriz (101), with 120 rows of 400 knots, and then Kilim (102),
// with 100 rows of 100.
pub fn weaving() -> (Workshop, TestClient) {
  shop = open_workshop()
  shop.place(shop.walnut, "Heriz", carpet_of(300, 400, 120))
  shop.place(shop.walnut, "Kilim", carpet_of(100, 100, 100))
  wes = shop.weaver("wes", shop.walnut)
  (shop, wes)
}

pub fn add_loom(desk: TestClient, name: LoomName, width: Width, pace: StartingPace) -> Text {
  desk.send(Server.looms.add(LoomDetails { name, width, starting_pace: pace }))
}

// Invites a weaver, and gives them a loom.
pub fn Workshop.weaver(self, name: Str, loom_id: Str) -> TestClient {
  (weaver, id) = invited(name)
  @desk.send(Server.people.set_loom(id, loom_id))
  weaver
}

// ## Offers and orders

pub fn carpet_of(width: Width, knots_per_row: KnotsPerRow, rows: Rows) -> Carpet {
  Carpet { width, knots_per_row, rows }
}

pub fn Workshop.offer(
  self,
  loom_id: Str,
  carpet: Carpet,
  rows_came_with: RowsCameWith = 0,
) -> Offer {
  offers = @desk.send(Server.estimates.for_carpet(carpet, rows_came_with)).offers
  copy (offers.first_where(offer => offer.estimate.loom_id == loom_id) else panic("it's offered"))
}

// Each offer's loom, working days, days off and date, in the order that they're shown.
pub fn Workshop.offers(
  self,
  carpet: Carpet,
  rows_came_with: RowsCameWith = 0,
) -> List<(Text, Int, Int, Date)> {
  choices = @desk.send(Server.estimates.for_carpet(carpet, rows_came_with))
  choices.offers.map(it => (copy it.loom_name, it.working_days, it.days_off, it.estimate.finish))
}

// Opens New order, and types this size.
pub fn estimate(shop: Workshop, width: Str, knots_per_row: Str, rows: Str) -> BrowserTab {
  tab = shop.desk.open_tab("/new-order")
  type_size(tab, width, knots_per_row, rows)
  tab
}

pub fn type_size(tab: BrowserTab, width: Str, knots_per_row: Str, rows: Str) {
  tab.type("Width in cm", width)
  tab.type("Knots per row", knots_per_row)
  tab.type("Number of rows", rows)
}

const okafor = Customer { name: "Mrs Okafor", contact: "555 0142" }

pub fn commission_for(name: DesignName, customer: Customer = okafor) -> Commission {
  Commission { name, notes: "", customer: customer.name, contact: customer.contact }
}

pub fn new_form() -> Text { "{uuid.v4(Random.bytes(16))}" }

// The call that takes up an offer, on a new form. The promise is the suggested one by default.
pub fn placing(
  offer: Offer,
  name: DesignName,
  promised: Date? = none,
  customer: Customer = okafor,
) -> ExportCall<Int> {
  day = promised else offer.suggested_promise
  Server.orders.place(new_form(), Seen.of(offer.estimate), commission_for(name, customer), day)
}

// Asks for that loom's offer and takes it up, and returns the order's number.
pub fn Workshop.place(
  self,
  loom_id: Str,
  name: DesignName,
  carpet: Carpet,
  promised: Date? = none,
  rows_came_with: RowsCameWith = 0,
  customer: Customer = okafor,
) -> ignorable Int {
  @desk.send(placing(@offer(loom_id, carpet, rows_came_with), name, promised, customer))
}

// The call that cancels an order, from a screen that showed it with `rows_done`.
pub fn canceling(number: Int, rows_done: Int = 0) -> ExportCall<()> {
  Server.orders.cancel(Seen.of(Canceling { number, rows_done }))
}

pub fn Workshop.order_numbers(self) -> List<Int> {
  @desk.send(Server.order_book.list()).map(row => row.order.number).sorted()
}

// ## The log and time off

// The call that logs a day's rows, from a screen that showed `was` for that day.
pub fn logging(number: Int, day: Date, rows: Int, was: Int = 0) -> ExportCall<()> {
  Server.logbook.log(Seen.of(Logged { number, day, rows: was }), rows)
}

// Those days of March, as the desk would type them.
pub fn surgery(first: Int, last: Int) -> SpellDetails {
  SpellDetails {
    reason: "Surgery",
    first: march(first),
    last: if last > first { some(march(last)) } else { none },
  }
}

// Gives Walnut those days of March off, and returns the spell's id.
pub fn give_off(shop: Workshop, first: Int, last: Int) -> ignorable Text {
  shop.desk.send(Server.time_off.add(shop.walnut, surgery(first, last), []))
}
