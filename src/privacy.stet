// Proves that nothing a weaver reads depends on who a customer is, or on why a loom is off. Nothing
// calls this code.
import calls { Seen }
import server/backend { Now, ServerZone, User }
import server/private_rows { Private }
import server/store
import ../share/measures { DaysRows }
import ./account
import ./board
import ./calendar { Reason }
import ./logbook
import ./logbook { Logged }
import ./loom_log
import ./order { Customer }
import ./order_book
import ./state { State }

// Every query that takes a `User`, with its parameters. Add a case for each new one.
pub type Query = me | board | loom(id: Text) | order(number: Int)

type Reply =
  | me(account.Me)
  | board(board.Board)
  | loom(loom_log.LoomLog)
  | order(order_book.OrderPage)

fn reply_to(user: User, db: State, now: Now, zone: ServerZone, query: Query) -> Reply {
  match query {
    :me => :me(account.me(user, db))
    :board => :board(board.overview(user, db, now, zone))
    :loom(id) => :loom(loom_log.one(user, db, now, zone, id))
    :order(number) => :order(order_book.one(user, db, now, zone, number))
  }
}

// A refusal could give a customer away too.
type Outcome<T, E> = replied(T) | refused(E)

fn outcome<T, E>(f: fn() -> T fails E) -> Outcome<T, E> {
  :replied(f() catch failure { return :refused(failure) })
}

pub fn a_customer_changes_no_reply(
  user: User,
  edit db: State,
  now: Now,
  zone: ServerZone,
  query: Query,
  number: Int,
  other: Private<Customer>,
) -> ProofOnly<Bool> fails nothing {
  claim result

  // This doesn't call `access.is_desk`, or a mistake there would change the rule with the code.
  if user.role > 0 { return proof_only(true) }

  before = outcome(() => reply_to(user, db, now, zone, query))
  db.customers.put(number, other)
  after = outcome(() => reply_to(user, db, now, zone, query))
  proof_only(identical(before, after))
}

pub fn a_reason_changes_no_reply(
  user: User,
  edit db: State,
  now: Now,
  zone: ServerZone,
  query: Query,
  spell_id: Text,
  other: Private<Reason>,
) -> ProofOnly<Bool> fails nothing {
  claim result

  if user.role > 0 { return proof_only(true) }

  before = outcome(() => reply_to(user, db, now, zone, query))
  db.time_off_reasons.put(spell_id, other)
  after = outcome(() => reply_to(user, db, now, zone, query))
  proof_only(identical(before, after))
}

// Returns all that's saved once the rows are logged, apart from the customers.
fn with_rows_logged(
  user: User,
  db: State,
  now: Now,
  zone: ServerZone,
  seen: Seen<Logged>,
  rows: DaysRows,
) -> State {
  var logged = copy db
  logbook.log(user, edit logged, now, zone, seen, rows)
  State { ..logged, customers: store.Table() }
}

// Logging rows is the only way for a weaver to change an order. Whoever the customer is, it's
// refused in the same words, or saves the same rows.
pub fn a_customer_changes_no_logging(
  user: User,
  edit db: State,
  now: Now,
  zone: ServerZone,
  seen: Seen<Logged>,
  rows: DaysRows,
  number: Int,
  other: Private<Customer>,
) -> ProofOnly<Bool> fails nothing {
  claim result

  if user.role > 0 { return proof_only(true) }

  before = outcome(() => with_rows_logged(user, db, now, zone, seen, rows))
  db.customers.put(number, other)
  after = outcome(() => with_rows_logged(user, db, now, zone, seen, rows))
  proof_only(identical(before, after))
}
