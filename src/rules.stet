// The rules that every change has to follow, whichever mutation makes it. If one is broken, nothing
// is saved. Each `proved require` has `stet prove` show that no mutation can break that rule.
part of state

pub State is saved_state.Stored {
  keeps_members = true
  keeps_jobs = true
  staff_role = Role.desk.rank()  // The lowest rank for an export that takes `Staff`.

  // These are about how rows may change.
  fn rules(before: State, after: State, edit tx: saved_state.Tx) {
    // A new table won't compile until it's listed here.
    State {
      names,
      looms,
      seats,
      orders,
      customers,
      forms,
      entries,
      last_place,
      count_starts,
      revisions,
      week,
      past_weeks,
      holidays,
      time_off,
      time_off_reasons,
    } = after

    is_desk = tx.role >= Role.desk.rank()

    only_own_name = names.all_changes(before.names, (member_id, _, _) => member_id == tx.user_id)
    tx.guard_rule("only the desk can set someone else's name", only_own_name or is_desk)

    leaves_desk_work = looms.all_changes(before.looms, (_, _, _) => false)
      and seats.all_changes(before.seats, (_, _, _) => false)
      and week == before.week
      and past_weeks == before.past_weeks
      and holidays.all_changes(before.holidays, (_, _, _) => false)
      and time_off.all_changes(before.time_off, (_, _, _) => false)
      and time_off_reasons.all_changes(before.time_off_reasons, (_, _, _) => false)
      and customers.all_changes(before.customers, (_, _, _) => false)
      and forms.all_changes(before.forms, (_, _, _) => false)
      and count_starts.all_changes(before.count_starts, (_, _, _) => false)
      and orders.all_changes(before.orders, (_, was, now) => is_only_progress(was, now))
    kept_desk = tx.keeps_rule(
      "only the desk changes looms, orders and the calendar",
      is_desk or leaves_desk_work,
    )
    proved require kept_desk

    seat = before.seats.get(tx.user_id)
    on_own_loom = entries.all_changes(before.entries, ((loom_id, _, _), _, _) => seat == loom_id)
      and orders.all_changes(before.orders, (_, was, now) => {
        logged_work(was) == logged_work(now) or seat == now?.loom_id
      })

    kept_own_loom = tx.keeps_rule("weavers log only their own loom", on_own_loom)
    proved require kept_own_loom

    is_signed = entries.all_changes(before.entries, (_, _, now) => {
      if now is some(entry) { entry.weaver_id == tx.user_id } else { true }
    })

    kept_signed = tx.keeps_rule("a line of the log names whoever logged it", is_signed)
    proved require kept_signed

    in_turn = orders.all_changes(before.orders, (_, was, now) => {
      logged_work(was) == logged_work(now) or (now is some(order) and before.is_its_turn(order))
    })

    kept_turns = tx.keeps_rule("a loom weaves one carpet at a time, in order", in_turn)
    proved require kept_turns

    stays_put = orders.all_changes(before.orders, (_, was, now) => stays_once_begun(was, now))
    kept_put = tx.keeps_rule("a carpet never moves once weaving has begun", stays_put)
    proved require kept_put

    lasts = orders.all_changes(before.orders, (_, was, now) => keeps_its_record(was, now))
    kept_record = tx.keeps_rule("an order isn't erased, resized or uncanceled", lasts)
    proved require kept_record

    came_as_it_did = orders.all_changes(before.orders, (_, was, now) => keeps_its_start(was, now))
    kept_start = tx.keeps_rule("the rows that a carpet came with never change", came_as_it_did)
    proved require kept_start

    // This isn't an invariant, since a correction may reopen a carpet ahead of such a one.
    comes_alone = orders.all_changes(before.orders, (number, was, now) => {
      (none, some(placed)) = (was, now) else return true
      placed.rows_came_with == 0 or after.has_no_other(placed.loom_id, number)
    })

    kept_alone = tx.keeps_rule("a part-woven carpet is placed only in an empty queue", comes_alone)
    proved require kept_alone

    remembers = orders.all_changes(before.orders, (_, was, now) => keeps_first_promise(was, now))
    kept_first = tx.keeps_rule("an order's first promise stays on record", remembers)
    proved require kept_first

    used_once = forms.all_changes(before.forms, (_, was, _) => was is none)
    kept_forms = tx.keeps_rule("a form that has placed an order stays used", used_once)
    proved require kept_forms

    at_the_back = last_place >= before.last_place
      and orders.all_new_values(
        before.orders,
        order => (order.loom_id, order.place),
        ((_, place)) => before.last_place < place <= last_place,
      )
    kept_back = tx.keeps_rule("a carpet only joins a queue at the back", at_the_back)
    proved require kept_back

    // `invariants` guards this, and here it's proved that no mutation runs into that guard.
    if not tx.skips_proof {
      proved require if before.has_places_in_order() { after.has_places_in_order() }
    }

    is_dated = revisions.all_changes(before.revisions, (id, _, _) => after.is_newer(before, id))
      and orders.all_changes(before.orders, (_, was, now) => {
        is_same_work(was, now) or (after.has_dated(before, was) and after.has_dated(before, now))
      })

    kept_dated = tx.keeps_rule("a change to a queue dates its estimates", is_dated)
    proved require kept_dated
  }

  // These are true of all the rows, and a release also tests them on the rows that it starts with.
  fn invariants(before: State, after: State, edit checks: saved_state.Checks) {
    State { looms, orders, entries, .. } = after

    lines_are_filed = entries.all_changes(before.entries, (key, _, now) => {
      if now is some(entry) { after.is_filed_rightly(key, entry) } else { true }
    })

    kept_filed = checks.keeps_rule("a line is filed under its own carpet and loom", lines_are_filed)
    proved require kept_filed

    // Without this step, the proof for a start doesn't find the rule above.
    prove if before.has_log_in_order() and lines_are_filed and checks.have_passed() {
      after.has_log_in_order()
    }

    proved require if before.has_log_in_order() and checks.have_passed() {
      after.has_log_in_order()
    }

    // A start has no earlier rows, and a proof about it needs a plain walk over them all.
    has_own_place = if before.orders.size() == 0 {
      after.all_have_own_places()
    } else {
      orders.all_changes(before.orders, (number, _, now) => {
        if now is some(order) { after.has_own_place(number, order.place) } else { true }
      })
    }

    checks.guard_rule("each order has a place of its own", has_own_place)
    proved require if before.has_places_in_order() and checks.have_passed() {
      after.has_places_in_order()
    }

    carpets_fit = orders.all_new_values(
      before.orders,
      order => (order.loom_id, order.carpet.width, order.is_open()),
      ((id, width, is_open)) => not is_open
        or (looms.get(id) is some(loom) and width <= loom.width),
    )
    kept_fit = checks.keeps_rule("a carpet never goes on a loom narrower than itself", carpets_fit)
    proved require kept_fit

    looms_fit = looms.all_changes(before.looms, (id, was, now) => {
      loom = now else return false
      loom.width >= (was?.width else loom.width) or after.queue_fits(id, loom.width)
    })

    kept_looms = checks.keeps_rule("a loom is never taken from under its carpets", looms_fit)
    proved require kept_looms

    rows_add_up = entries.totals_match(
      before.entries,
      key: entry => entry.number,
      amount: entry => entry.rows,
      totals: orders,
      totals_before: before.orders,
      total: order => order.rows_logged(),
    )
    kept_rows = checks.keeps_rule(
      "a carpet's progress is the rows that it came with plus the sum of its log",
      rows_add_up,
    )
    proved require kept_rows
  }
}

// That place has been given out, and no other order has it.
pub spec fn State.is_own_place(self, number: Int, place: Int) -> Bool {
  place <= @last_place
    and every other: Int { other == number or @orders.row(other)?.place != place }
}

pub spec fn State.has_places_in_order(self) -> Bool {
  every number: Int {
    if @orders.row(number) is some(order) { @is_own_place(number, order.place) }
  }
}

pub spec fn State.has_log_in_order(self) -> Bool {
  every key: EntryKey {
    if @entries.row(key) is some(entry) { @is_filed_rightly(key, entry) }
  }
}

pub proof fn a_new_state_is_in_order() {
  claim State {}.has_places_in_order() and State {}.has_log_in_order()
}

// In these, `was` is none for an order that's being added, and `now` for one that's being removed.

fn stays_once_begun(was: Order?, now: Order?) -> Bool {
  earlier = was else return true
  later = now else return not earlier.has_begun
  is_in_place = later.loom_id == earlier.loom_id
    and later.place == earlier.place
    and later.queued_on == earlier.queued_on
  not earlier.has_begun or (later.has_begun and is_in_place)
}

fn keeps_its_record(was: Order?, now: Order?) -> Bool {
  earlier = was else return true
  later = now else return false
  later.carpet == earlier.carpet and (later.is_canceled or not earlier.is_canceled)
}

fn keeps_its_start(was: Order?, now: Order?) -> Bool {
  (some(earlier), some(later)) = (was, now) else return true
  later.rows_came_with == earlier.rows_came_with
}

fn keeps_first_promise(was: Order?, now: Order?) -> Bool {
  later = now else return true
  earlier = was else return later.first_promised == later.promised
  later.first_promised == earlier.first_promised and later.placed_on == earlier.placed_on
}

// What logging has done to an order: the rows in its log, and whether it was the log that began it.
// Unlike its progress, this leaves out the rows that it came with, which the desk enters.
fn logged_work(order: Order?) -> (Int, Bool) {
  saved = order else return (0, false)
  (saved.rows_logged(), saved.has_begun and saved.rows_came_with == 0)
}

fn is_only_progress(was: Order?, now: Order?) -> Bool {
  (some(earlier), some(later)) = (was, now) else return false
  later.carpet == earlier.carpet
    and later == Order { ..earlier, rows_done: later.rows_done, has_begun: later.has_begun }
}

// Whether a change leaves every queue as it was, as a new note or promise does.
fn is_same_work(was: Order?, now: Order?) -> Bool {
  (some(earlier), some(later)) = (was, now) else return false
  later == Order { ..earlier, design: later.design, promised: later.promised }
}

fn State.is_newer(self, before: State, loom_id: Str) -> Bool {
  @revision(loom_id) > before.revision(loom_id)
}

fn State.has_dated(self, before: State, order: Order?) -> Bool {
  if order is some(changed) { @is_newer(before, changed.loom_id) } else { true }
}

pub fn State.is_filed_rightly(self, key: EntryKey, entry: Entry) -> Bool {
  (loom_id, day, number) = key
  order = @orders.get(number) else return false
  entry.number == number and order.loom_id == loom_id and order.has_begun and order.queued_on <= day
}

fn State.has_own_place(self, number: Int, place: Int) -> Bool {
  claim result == @is_own_place(number, place)

  place <= @last_place
    and @orders.all_with_key(it => it.place, place).keys().all(it => it == number)
}

fn State.all_have_own_places(self) -> Bool {
  claim if result { @has_places_in_order() }

  @orders.all().to_list().all(((number, order)) => @has_own_place(number, order.place))
}

// No order but that one is in the loom's queue.
fn State.has_no_other(self, loom_id: Str, number: Int) -> Bool {
  claim result == every other: Int {
    if @orders.row(other) is some(order) and order.loom_id == loom_id and order.is_open() {
      other == number
    }
  }

  @orders.all_with_key(it => it.queue, loom_id).keys().all(it => it == number)
}

pub fn State.queue_fits(self, loom_id: Str, width: Int) -> Bool {
  // The rule and the mutation both call this, so only this claim would notice a mistake in it.
  claim result == every number: Int {
    if @orders.row(number) is some(order) and order.loom_id == loom_id and order.is_open() {
      order.carpet.width <= width
    }
  }

  @orders.all_with_key(it => it.queue, loom_id).values().all(order => order.carpet.width <= width)
}

// Nothing ahead of it is unfinished, and nothing behind it has rows in its log.
fn State.is_its_turn(self, order: Order) -> Bool {
  // The mutation finds its rows with `orders_on` too, so this shows that none is missed.
  claim every number: Int {
    if result and @orders.row(number) is some(other) and other.loom_id == order.loom_id {
      not (other.place < order.place and other.is_open())
        and not (other.place > order.place and other.rows_logged() > 0)
    }
  }

  @orders_on(order.loom_id).all(other => {
    (other.place >= order.place or not other.is_open())
      and (other.place <= order.place or other.rows_logged() == 0)
  })
}
