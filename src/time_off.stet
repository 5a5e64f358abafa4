// The desk enters the days on which one loom won't weave.
import calls { Edit, Seen }
import time { Date }
import server/backend { Now, ServerZone, Staff, Tx, User }
import ../share/refusals { needs_risks_confirmed }
import ./access
import ./calendar { Reason, Spell }
import ./date_limits { checked_days, is_long_past }
import ./plan { Plan, today_in }
import ./progress
import ./progress { Progress }
import ./state { Loom, State }

// What the desk types. A spell of one day needs no `last`.
pub data SpellDetails { reason: Reason, first: Date, last: Date? }

pub data ListedSpell {
  key id: Text,
  days: Spell,
  details: SpellDetails?,  // Only the desk is sent this, since the reason may be an illness.
}

// A carpet that's on time now, and the day that a change would give it. That's none if it's too far
// off to say.
pub data AtRisk { number: Int, name: Text, promised: Date, finish: Date? }

fn details_of(reason: Reason, days: Spell) -> SpellDetails {
  last = if days.last > days.first { some(days.last) } else { none }
  SpellDetails { reason, first: days.first, last }
}

fn listed(db: State, user: User, id: Str, days: Spell) -> ListedSpell {
  claim if user.role <= 0 { identical(result, ListedSpell { id, days, details: none }) }

  reason = access.reason_for_time_off(db, user, id)
  ListedSpell { id, days, details: reason.map(it => details_of(it, days)) }
}

// Soonest first.
pub fn list(db: State, user: User, loom_id: Str, today: Date) -> List<ListedSpell> {
  spells = db.spells_of(loom_id).map((id, days) => listed(db, user, id, days))
  recent = spells.filter(spell => not is_long_past(spell.days.last, today))
  recent.sorted_by(spell => (spell.days.first, spell.days.last))
}

// That carpet was on time and now isn't, and this is its number, its promise and its new day.
spec fn is_risk(risk: AtRisk, was: Progress, now: Progress) -> Bool {
  now.is_late
    and not was.is_late
    and (risk.number, risk.promised, risk.finish) == (now.number, now.promised, now.finish)
}

// It has every carpet that has become late, and no other.
pub spec fn lists_the_late(risks: [AtRisk], was: [Progress], now: [Progress]) -> Bool {
  was.size == now.size
    and (every i in 0..now.size {
      was[i].is_late or not now[i].is_late or any risk in risks { is_risk(risk, was[i], now[i]) }
    })
    and every risk in risks {
      any i in 0..now.size { is_risk(risk, was[i], now[i]) }
    }
}

// The same, of the queue that the board gives that loom, before and after a change.
spec fn accounts_for(
  risks: [AtRisk],
  before: State,
  after: State,
  loom_id: Str,
  today: Date,
) -> Bool {
  loom = before.looms.row(loom_id) else return false
  if progress.of_queue(Plan(before, loom_id, loom, today)) returns was {
    if progress.of_queue(Plan(after, loom_id, loom, today)) returns now {
      lists_the_late(risks, was, now)
    }
  }
}

// No order, revision or other loom's time off has changed.
spec fn changes_only_time_off(before: State, after: State, loom_id: Str) -> Bool {
  identical(after, State {
    ..before,
    time_off: after.time_off,
    time_off_reasons: after.time_off_reasons,
  }) and after.time_off.differs_only_at(before.time_off, loom_id)
}

// So any other loom has the very plan that it had, from which all its dates and offers come.
pub proof fn other_looms_keep_their_plans(
  before: State,
  after: State,
  off_id: Str,
  loom_id: Str,
  loom: Loom,
  today: Date,
) {
  require changes_only_time_off(before, after, off_id)
  require loom_id != off_id, before.looms.row(loom_id) == loom
  claim if Plan(before, loom_id, loom, today) returns was {
    if Plan(after, loom_id, loom, today) returns now { identical(was, now) }
  }
}

// A spell gets its id when it's saved, so a dry run of adding one needs a stand-in. `tx.new_id`
// never gives this one, so the trial replaces none of the loom's real spells.
const trial_id = "new"

// The carpets that a change would make late, front first. The mutations take this as `confirmed`.
// `id` is none for a spell that's being added, and `first` for one that's being removed.
export query at_risk(
  _: Staff,
  db: State,
  now: Now,
  zone: ServerZone,
  loom_id: Text,
  id: Text?,
  first: Date?,
  last: Date?,
) -> List<AtRisk> {
  today = today_in(zone, now)
  days = first.map(day => checked_days(day, last, today))
  var trial = copy db

  // allow(lost-edit): it's a dry run of what the mutations do.
  apply(edit trial, loom_id, id else trial_id, days, today)
}

export mutation add(
  _: Staff,
  edit db: State,
  edit tx: Tx,
  now: Now,
  zone: ServerZone,
  loom_id: Text,
  details: SpellDetails,
  confirmed: List<AtRisk>,
) -> Text {
  claim if succeeds {
    accounts_for(confirmed, old db, db, loom_id, today_in(zone, now))
  }

  claim if succeeds {
    changes_only_time_off(old db, db, loom_id)
      and db.spells_of(loom_id).get(result)
        == Spell { first: details.first, last: details.last else details.first }
  }

  (id, today) = (tx.new_id(), today_in(zone, now))
  save(edit db, loom_id, id, checked_days(details.first, details.last, today), today, confirmed)
  db.time_off_reasons.put(id, access.for_the_desk(copy details.reason))
  id
}

export mutation update(
  staff: Staff,
  edit db: State,
  now: Now,
  zone: ServerZone,
  loom_id: Text,
  id: Text,
  change: Edit<SpellDetails>,
  confirmed: List<AtRisk>,
) -> SpellDetails {
  claim if succeeds {
    accounts_for(confirmed, old db, db, loom_id, today_in(zone, now))
  }

  claim if succeeds { changes_only_time_off(old db, db, loom_id) }

  (details, today) = (change.over(saved_details(db, staff, loom_id, id)), today_in(zone, now))
  days = checked_days(details.first, details.last, today)
  save(edit db, loom_id, id, days, today, confirmed)
  db.time_off_reasons.put(id, access.for_the_desk(copy details.reason))
  details_of(details.reason, days)
}

export mutation remove(
  staff: Staff,
  edit db: State,
  now: Now,
  zone: ServerZone,
  loom_id: Text,
  id: Text,
  seen: Seen<SpellDetails>,
  confirmed: List<AtRisk>,
) {
  claim if succeeds {
    accounts_for(confirmed, old db, db, loom_id, today_in(zone, now))
  }

  claim if succeeds {
    changes_only_time_off(old db, db, loom_id) and not db.spells_of(loom_id).has(id)
  }

  seen.check_unchanged(saved_details(db, staff, loom_id, id))
  save(edit db, loom_id, id, none, today_in(zone, now), confirmed)
  db.time_off_reasons.remove(id)
}

// A refusal ends the mutation, so none of the change is kept.
fn save(edit db: State, loom_id: Str, id: Str, days: Spell?, today: Date, confirmed: [AtRisk]) {
  if apply(edit db, loom_id, id, days, today) != confirmed {
    fail calls.invalid("Check which carpets this would make late, and confirm them.")
      .with_code(needs_risks_confirmed)
  }
}

// Changes a spell, and returns the carpets that this has made late. Even a removal can, since the
// days that it gives back may count as a pause, and slow the pace.
fn apply(edit db: State, loom_id: Str, id: Str, days: Spell?, today: Date) -> List<AtRisk> {
  claim if succeeds { accounts_for(result, old db, db, loom_id, today) }

  loom = db.looms.get(loom_id) else fail calls.not_found("There's no such loom.")
  before = progress.of_queue(Plan(db, loom_id, loom, today))
  db.set_spell(loom_id, id, days)
  newly_late(before, progress.of_queue(Plan(db, loom_id, loom, today)))
}

fn newly_late(before: [Progress], after: [Progress]) -> List<AtRisk> {
  require before.size == after.size
  claim lists_the_late(result, before, after)

  var made_late = List<AtRisk>()
  for i, order in after {
    invariant lists_the_late(made_late, before[..i], after[..i])

    if order.is_late and not before[i].is_late {
      made_late.push(AtRisk {
        number: order.number,
        name: order.name,
        promised: order.promised,
        finish: order.finish,
      })
    }
  }

  made_late
}

fn saved_details(db: State, staff: Staff, loom_id: Str, id: Str) -> SpellDetails {
  spells = db.spells_of(loom_id)
  days = spells.get(id) else fail calls.not_found("That time off has been removed.")
  listed(db, User.of_staff(staff), id, days).details else panic("every spell has a reason")
}
