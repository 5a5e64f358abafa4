// What the desk does with orders.
import calls { Seen }
import time { Date }
import server/backend { Now, ServerZone, Staff }
import ./access
import ./estimates
import ./estimates { Estimate }
import ./order { Contact, Customer, CustomerName, Design, DesignName, Notes, Order }
import ./plan { today_in }
import ./state { State }

// What the desk types about an order, apart from its size and its promise.
pub data Commission { name: DesignName, notes: Notes, customer: CustomerName, contact: Contact }

pub fn Commission.new(design: Design, customer: Customer) -> Commission {
  Commission {
    name: design.name,
    notes: design.notes,
    customer: customer.name,
    contact: customer.contact,
  }
}

fn Commission.to_design(self) -> Design { Design { name: @name, notes: @notes } }
fn Commission.to_customer(self) -> Customer { Customer { name: @customer, contact: @contact } }

// Orders are never removed, so counting them gives a new number.
const first_number = 101

// Puts the carpet that was estimated at the back of that loom's queue, and returns its number.
export mutation place(
  _: Staff,
  edit db: State,
  now: Now,
  zone: ServerZone,
  seen: Seen<Estimate>,
  commission: Commission,
  promised: Date,
) -> Int {
  claim if succeeds { seen.value.revision == (old db).revision(seen.value.loom_id) }
  claim if succeeds {
    db.orders.row(result) is some(placed)
      and placed.loom_id == seen.value.loom_id
      and placed.carpet == seen.value.carpet
      and placed.promised >= seen.value.finish
      and db.orders.differs_only_at((old db).orders, result)
  }

  today = today_in(zone, now)
  Estimate { loom_id, carpet, finish, .. } = estimates.confirm(db, seen, today)
  check_promise(promised, finish)

  number = first_number + db.orders.size()
  place = db.next_place()
  order = Order {
    design: commission.to_design(),
    carpet,
    placed_on: today,
    first_promised: promised,
    promised,
    loom_id,
    place,
    queued_on: today,
  }

  db.orders.insert(number, order)
  db.customers.insert(number, access.for_the_desk(commission.to_customer()))
  db.date_estimates(loom_id)
  number
}

fn check_promise(promised: Date, finish: Date) {
  if promised < finish {
    fail calls.invalid(
      "That's before the carpet can be finished. Choose a later day.",
      field: "promised",
    )
  }
}
