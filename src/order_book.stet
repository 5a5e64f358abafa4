// Reading orders: the desk's book of them all, and each one's own screen.
import fields
import time { Date }
import server/backend { Now, ServerZone, Staff, User }
import ./access
import ./account
import ./order { Order }
import ./orders { Commission }
import ./plan { Plan, today_in }
import ./progress
import ./progress { Progress }
import ./state { State }

pub data BookRow { order: Progress, customer: Text, loom: Text, knots: Int }

pub BookRow is fields.Fields

export query list(staff: Staff, db: State, now: Now, zone: ServerZone) -> List<BookRow> {
  (user, today) = (User.of_staff(staff), today_in(zone, now))
  var rows = List<BookRow>()
  for id, loom in access.looms(db, user) {
    queue = progress.of_queue(Plan(db, id, loom, today))
    for (number, order) in access.orders_on(db, user, id) {
      customer = access.customer(db, user, number) else panic("every order has a customer")
      rows.push(BookRow {
        order: progress_of(db, queue, number, order),
        customer: customer.name,
        loom: loom.name,
        knots: order.carpet.knots(),
      })
    }
  }

  rows
}

pub data WovenRows { day: Date, rows: Int, knots: Int, weaver: Text }

pub WovenRows is fields.Fields

pub data OrderPage {
  order: Progress,
  notes: Text,
  loom_id: Text,
  loom_name: Text,
  carpets_ahead: Int,
  placed_on: Date,
  first_promised: Date,
  rows_came_with: Int,
  log: List<WovenRows>,
  commission: Commission?,  // Only the desk is sent this.
}

export query one(user: User, db: State, now: Now, zone: ServerZone, number: Int) -> OrderPage {
  order = access.order(db, user, number)
  loom = access.loom(db, user, order.loom_id)
  queue = progress.of_queue(Plan(db, order.loom_id, loom, today_in(zone, now)))
  OrderPage {
    order: progress_of(db, queue, number, order),
    notes: order.design.notes,
    loom_id: order.loom_id,
    loom_name: loom.name,
    carpets_ahead: queue.find_where(queued => queued.number == number) else 0,
    placed_on: order.placed_on,
    first_promised: order.first_promised,
    rows_came_with: order.rows_came_with,
    log: log_of(db, number),
    commission: access.customer(db, user, number)
      .map(customer => Commission(order.design, customer)),
  }
}

// An order that's left its queue was either canceled, or finished on its last logged day.
fn progress_of(db: State, queue: [Progress], number: Int, order: Order) -> Progress {
  if queue.first_where(queued => queued.number == number) is some(queued) { return queued }
  if order.is_canceled { return Progress(number, order, none) }
  days = db.entries.all_with_key(it => it.order, number).keys().map(((_, day, _)) => day)
  Progress(number, order, days.max())
}

fn log_of(db: State, number: Int) -> List<WovenRows> {
  db.entries
    .all_with_key(it => it.order, number)
    .to_list()
    .map((((_, day, _), entry)) => WovenRows {
      day,
      rows: entry.rows,
      knots: db.knots_in(entry),
      weaver: account.name_of(db, entry.weaver_id),
    })
}
