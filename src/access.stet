// Who may see and do what. An export that takes `Staff` is for the desk and the owners. The others
// get their rows from these functions, and don't test the user themselves.
import calls
import server/backend { User }
import server/private_rows { Private }
import ./calendar { Reason }
import ./order { Customer, Order }
import ./roles { Role }
import ./state { Loom, State }

pub fn is_desk(user: User) -> Bool { user.role >= Role.desk.rank() }

// Everyone in the workshop sees every loom. They're by id, in the order that they were added.
pub fn looms(db: State, _user: User) -> Map<Text, Loom> { db.looms.all().to_map() }

pub fn loom(db: State, _user: User, id: Str) -> Loom {
  db.looms.get(id) else fail calls.not_found("There's no such loom.")
}

// The id of the loom that this user weaves on.
pub fn own_loom(db: State, user: User) -> Text? { db.seats.get(user.id) }

// Everyone in the workshop sees every order, but not its customer.
pub fn order(db: State, _user: User, number: Int) -> Order {
  db.orders.get(number) else fail calls.not_found("There's no order {number}.")
}

// Every order that a loom has had, with its number.
pub fn orders_on(db: State, _user: User, loom_id: Str) -> List<(Int, Order)> {
  db.orders.all_with_key(it => it.loom, loom_id).to_list()
}

pub fn order_to_log(db: State, user: User, number: Int) -> Order {
  saved = order(db, user, number)
  if own_loom(db, user) != saved.loom_id {
    fail calls.forbidden("You can only log rows on your own loom, and this carpet isn't on it.")
  }

  saved
}

// ## Customers, and the reasons for time off
// Their rows are private, and belong to the desk as a whole.

pub fn for_the_desk<T>(take row: T) -> Private<T> { Private("desk", row) }

// Returns none to a weaver. No other function may look inside a customer's row (main.stet).
pub fn customer(db: State, user: User, number: Int) -> Customer? {
  claim if result is not none { user.role >= Role.desk.rank() }

  if not is_desk(user) { return none }
  stored = try db.customers.get(number)
  stored.read(private_rows.read_as("desk"))
}

// The same goes for this.
pub fn reason_for_time_off(db: State, user: User, spell_id: Str) -> Reason? {
  claim if result is not none { user.role >= Role.desk.rank() }

  if not is_desk(user) { return none }
  stored = try db.time_off_reasons.get(spell_id)
  stored.read(private_rows.read_as("desk"))
}
