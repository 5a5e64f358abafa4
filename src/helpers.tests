// A small workshop for scenes, which start on Monday, March 1, 2027.
import calls { ExportCall, Seen }
import time { Date }
import uuid
import server/scenarios { TestClient }
import ../share/measures { Carpet, KnotsPerRow, Rows, RowsAlreadyWoven, Width }
import ./calendar { march }
import ./estimates { Offer }
import ./logbook { Logged }
import ./looms { add_loom }
import ./order { DesignName }
import ./order_book
import ./orders { Commission }
import ./people { invited }

pub data Workshop { desk: TestClient, walnut: Text, poplar: Text }

// Walnut is 300 cm wide and ties 8,000 knots a day. Poplar is 150 cm wide and ties 5,000.
pub fn open_workshop() -> Workshop {
  (desk, _) = invited("dara", :desk)
  walnut = add_loom(desk, "Walnut", 300, 8_000)
  poplar = add_loom(desk, "Poplar", 150, 5_000)
  Workshop { desk, walnut, poplar }
}

// The same, with Wes weaving on Walnut and Yara on Poplar.
pub fn open_with_weavers() -> (Workshop, TestClient, TestClient) {
  shop = open_workshop()
  (wes, yara) = (shop.weaver("wes", shop.walnut), shop.weaver("yara", shop.poplar))
  (shop, wes, yara)
}

pub fn april(day: Int) -> Date { march(31).plus_days(day) else panic("it's in the calendar") }

pub fn carpet_of(width: Width, knots_per_row: KnotsPerRow, rows: Rows) -> Carpet {
  Carpet { width, knots_per_row, rows }
}

pub fn Workshop.offer(self, loom_id: Str, carpet: Carpet, woven: RowsAlreadyWoven = 0) -> Offer {
  offers = @desk.send(Server.estimates.for_carpet(carpet, woven)).offers
  copy (offers.first_where(offer => offer.estimate.loom_id == loom_id) else panic("it's offered"))
}

pub fn commission_for(name: DesignName) -> Commission {
  Commission { name, notes: "", customer: "Mrs Okafor", contact: "555 0142" }
}

pub fn new_form() -> Text { "{uuid.v4(Random.bytes(16))}" }

// The call that takes up an offer, on a new form. The promise is the suggested one by default.
pub fn placing(offer: Offer, name: DesignName, promised: Date? = none) -> ExportCall<Int> {
  day = promised else offer.suggested_promise
  Server.orders.place(new_form(), Seen.of(offer.estimate), commission_for(name), day)
}

pub fn Workshop.place(self, loom_id: Str, name: DesignName, carpet: Carpet) -> ignorable Int {
  @desk.send(placing(@offer(loom_id, carpet), name))
}

pub fn Workshop.order_numbers(self) -> List<Int> {
  @desk.send(Server.order_book.list()).map(row => row.order.number).sorted()
}

// Invites a weaver, and gives them a loom.
pub fn Workshop.weaver(self, name: Str, loom_id: Str) -> TestClient {
  (weaver, id) = invited(name)
  @desk.send(Server.people.set_loom(id, loom_id))
  weaver
}

// The call that logs a day's rows, from a screen that showed `was` for that day.
pub fn logging(number: Int, day: Date, rows: Int, was: Int = 0) -> ExportCall<()> {
  Server.logbook.log(Seen.of(Logged { number, day, rows: was }), rows)
}
