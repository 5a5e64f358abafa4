// What the server saves. Rows are held in memory, and each change is synced to a log on disk before
// the reply is sent. rules.stet has the rules that every change follows.
part rules

import time { Date }
import server/members
import server/private_rows { Private }
import server/saved_state
import server/store
import ../share/measures { Rows, StartingPace, Width }
import ./calendar { Calendar, Holiday, PastWeek, Reason, Spell, Week, usual_week }
import ./order { Customer, Order }
import ./roles { Role }

// A form shows the message that follows each `where`.
pub type UserName = Text
  where not it.is_blank() and it.char_count() <= 100, "Enter a name of up to 100 characters."

pub type LoomName = Text
  where not it.is_blank() and it.char_count() <= 40, "Enter a name of up to 40 characters."

pub data Loom {
  name: LoomName,
  width: Width,
  starting_pace: StartingPace,
  takes_orders: Bool,
  fixed_pace: StartingPace? = none,  // It overrules both the starting pace and the log.
}

// The first two are by loom id, and `queue` has only the open orders.
pub data OrderIndexes { loom: store.Index<Text>, queue: store.Index<Text>, place: store.Index<Int> }

pub OrderIndexes is store.Indexes<Int, Order> {
  fn add_keys(edit self, _number: Int, order: Order) {
    @loom.add(order.loom_id)
    @place.add(order.place)
    if order.is_open() { @queue.add(order.loom_id) }
  }
}

// The rows that were woven of one carpet on one day, and who last logged them.
pub data Entry { number: Int, rows: Rows, weaver_id: Text }

// The loom's id, the day and the order's number.
pub type EntryKey = (Text, Date, Int)

pub data EntryIndexes { order: store.Index<Int> }

pub EntryIndexes is store.Indexes<EntryKey, Entry> {
  fn add_keys(edit self, _key: EntryKey, entry: Entry) { @order.add(entry.number) }
}

pub type State {
  // By user id. Show these to others, and not email addresses.
  pub names: store.Table<Text, UserName> = store.Table(),
  pub looms: store.Table<Text, Loom> = store.Table(),  // by id
  pub seats: store.Table<Text, Text> = store.Table(),  // each weaver's loom id, by user id

  // Both are by order number.
  pub orders: store.Table<Int, Order, store.InMemory, OrderIndexes> = store.Table(),
  pub customers: store.Table<Int, Private<Customer>> = store.Table(),

  // The number of the order that each New order form placed, by the id that the page gave the form.
  pub forms: store.Table<Text, Int> = store.Table(),

  pub entries: store.Table<EntryKey, Entry, store.InMemory, EntryIndexes> = store.Table(),

  // The last place that was given out, in any queue.
  pub last_place: Int = 0,

  // By place. It's the day that "Nothing logged for…" counts from, for a carpet that was behind
  // one that was canceled or moved. unlogged.stet has that rule.
  pub count_starts: store.Table<Int, Date> = store.Table(),

  // By loom id. It goes up whenever that loom's queue changes, which dates an estimate.
  pub revisions: store.Table<Text, Int> = store.Table(),

  pub week: Week = usual_week,
  pub past_weeks: List<PastWeek> = [],  // oldest first, and at most one for each day
  pub holidays: store.Table<Text, Holiday> = store.Table(),  // by id

  // By loom id, and then by the spell's own. Everyone sees the days, so the reasons are kept apart.
  pub time_off: store.Table<Text, Map<Text, Spell>> = store.Table(),
  pub time_off_reasons: store.Table<Text, Private<Reason>> = store.Table(),  // by the spell's id
}

// A table that has been renamed is still saved under its first name.
pub State is store.Tables { count_starts as "waits", holidays as "closures" }

pub fn State.revision(self, loom_id: Str) -> Int {
  // The rules and the code both call this, so only this claim would notice a mistake in it.
  claim if @revisions.row(loom_id) is some(saved) { result == saved } else { result == 0 }

  @revisions.get(loom_id) else 0
}

// Call this with any change to a loom's queue, so that estimates from before it are refused.
pub fn State.date_estimates(edit self, loom_id: Str) {
  @revisions.put(loom_id, @revision(loom_id) + 1)
}

// Returns a place that's behind every other.
pub fn State.next_place(edit self) -> Int {
  @last_place += 1
  @last_place
}

pub spec fn is_ahead(a: (Int, Order), b: (Int, Order)) -> Bool {
  a.1.place < b.1.place or (a.1.place == b.1.place and a.0 < b.0)
}

// It has each of that loom's open orders, and nothing else, from the lowest place to the highest.
pub spec fn State.has_queue(self, loom_id: Str, queue: [(Int, Order)]) -> Bool {
  (every (number, order) in queue {
    @orders.row(number) == order and order.loom_id == loom_id and order.is_open()
  })
    and (every number: Int {
      if @orders.row(number) is some(order) and order.loom_id == loom_id and order.is_open() {
        queue.has((number, order))
      }
    })
    and every j in 0..queue.size {
      every i in 0..j { is_ahead(queue[i], queue[j]) }
    }
}

// A loom's open orders and their numbers, front first.
pub fn State.queue(self, loom_id: Str) -> List<(Int, Order)> {
  claim @has_queue(loom_id, result)

  open_orders = @orders.all_with_key(it => it.queue, loom_id).to_list()
  open_orders.sorted_by(((number, order)) => (order.place, number))
}

// Every order that's on a loom, or was when it was finished or canceled.
pub fn State.orders_on(self, loom_id: Str) -> List<Order> {
  @orders.all_with_key(it => it.loom, loom_id).values()
}

pub spec fn State.knots_per_row(self, number: Int) -> Int {
  @orders.row(number)?.carpet.knots_per_row else 0
}

pub fn State.knots_in(self, entry: Entry) -> Size {
  claim result == entry.rows * @knots_per_row(entry.number)

  order = @orders.get(entry.number) else panic("an order is never removed")
  entry.rows * order.carpet.knots_per_row
}

pub spec fn State.has_workshop_calendar(self, calendar: Calendar) -> Bool {
  calendar.week == @week
    and calendar.past_weeks == @past_weeks
    and calendar.holidays == @holidays.entries().map(row => row.1)
    and calendar.time_off.is_empty()
}

// It has no loom's time off, so ask a Plan's `loom_calendar` whether a loom weaves on a day.
pub fn State.workshop_calendar(self) -> Calendar {
  claim @has_workshop_calendar(result)

  Calendar { week: @week, past_weeks: @past_weeks, holidays: @holidays.all().values() }
}

// All the time off that a loom has had or will have, by id.
pub fn State.spells_of(self, loom_id: Str) -> Map<Text, Spell> {
  // The claims and the code both call this, so only this claim would notice a mistake in it.
  claim if @time_off.row(loom_id) is some(saved) {
    identical(result, saved)
  } else {
    result.size == 0
  }

  @time_off.get(loom_id) else Map()
}

// Adds or replaces a spell, or removes it if `days` is none.
pub fn State.set_spell(edit self, loom_id: Str, id: Str, days: Spell?) {
  var spells = @spells_of(loom_id)
  if days is some(spell) { spells[id] = spell } else { _ = spells.swap_remove(id) }
  @time_off.put(loom_id, spells)
}

pub const database = saved_state.Database<State>.new()

// Users sign in with an email address that they've shown is theirs. Their session is in a cookie.
pub const store_options: saved_state.Options = saved_state.Options {
  members: members.Options {
    token_transport: :cookie,
    names: :confirmed_emails,
    top_role: Role.owner.rank(),  // so that an owner who leaves can be removed by another
  },
}
