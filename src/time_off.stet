// The desk enters the days on which one loom won't weave.
import calls { Edit, Seen }
import time { Date }
import server/backend { Now, ServerZone, Staff, Tx, User }
import ../share/refusals { needs_risks_confirmed }
import ./access
import ./calendar { Reason, Spell }
import ./plan { Plan, today_in }
import ./progress
import ./state { State }
import ./working_days { check_holiday, is_long_past }

// What the desk types. A spell of one day needs no `last`.
pub data SpellDetails { reason: Reason, first: Date, last: Date? }

pub data ListedSpell {
  key id: Text,
  days: Spell,
  details: SpellDetails?,  // Only the desk is sent this, since the reason may be an illness.
}

// A carpet that's on time now, and the day that a change would give it. That's none if it's too far
// off to say.
pub data AtRisk { number: Int, name: Text, promised: Date, finish: Date? }

fn details_of(reason: Reason, days: Spell) -> SpellDetails {
  last = if days.last > days.first { some(days.last) } else { none }
  SpellDetails { reason, first: days.first, last }
}

fn listed(db: State, user: User, id: Str, days: Spell) -> ListedSpell {
  reason = access.reason_for_time_off(db, user, id)
  ListedSpell { id, days, details: reason.map(it => details_of(it, days)) }
}

// Soonest first.
pub fn list(db: State, user: User, loom_id: Str, today: Date) -> List<ListedSpell> {
  spells = db.spells_of(loom_id).map((id, days) => listed(db, user, id, days))
  recent = spells.filter(spell => not is_long_past(spell.days.last, today))
  recent.sorted_by(spell => (spell.days.first, spell.days.last))
}

// The carpets that a change would make late, front first. The mutations take this as `confirmed`.
// `id` is none for a spell that's being added, and `first` for one that's being removed.
export query at_risk(
  _: Staff,
  db: State,
  now: Now,
  zone: ServerZone,
  loom_id: Text,
  id: Text?,
  first: Date?,
  last: Date?,
) -> List<AtRisk> {
  today = today_in(zone, now)
  days = first.map(day => checked_days(day, last, today))
  var trial = copy db

  // allow(lost-edit): it's a dry run of what the mutations do.
  apply(edit trial, loom_id, id else "new", days, today)
}

export mutation add(
  _: Staff,
  edit db: State,
  edit tx: Tx,
  now: Now,
  zone: ServerZone,
  loom_id: Text,
  details: SpellDetails,
  confirmed: List<AtRisk>,
) -> Text {
  (id, today) = (tx.new_id(), today_in(zone, now))
  save(edit db, loom_id, id, checked_days(details.first, details.last, today), today, confirmed)
  db.time_off_reasons.put(id, access.for_the_desk(copy details.reason))
  id
}

export mutation update(
  staff: Staff,
  edit db: State,
  now: Now,
  zone: ServerZone,
  loom_id: Text,
  id: Text,
  change: Edit<SpellDetails>,
  confirmed: List<AtRisk>,
) -> SpellDetails {
  (details, today) = (change.over(saved_details(db, staff, loom_id, id)), today_in(zone, now))
  days = checked_days(details.first, details.last, today)
  save(edit db, loom_id, id, days, today, confirmed)
  db.time_off_reasons.put(id, access.for_the_desk(copy details.reason))
  details_of(details.reason, days)
}

export mutation remove(
  staff: Staff,
  edit db: State,
  now: Now,
  zone: ServerZone,
  loom_id: Text,
  id: Text,
  seen: Seen<SpellDetails>,
  confirmed: List<AtRisk>,
) {
  seen.check_unchanged(saved_details(db, staff, loom_id, id))
  save(edit db, loom_id, id, none, today_in(zone, now), confirmed)
  db.time_off_reasons.remove(id)
}

// A refusal ends the mutation, so none of the change is kept.
fn save(edit db: State, loom_id: Str, id: Str, days: Spell?, today: Date, confirmed: [AtRisk]) {
  if apply(edit db, loom_id, id, days, today) != confirmed {
    fail calls.invalid("Check which carpets this would make late, and confirm them.")
      .with_code(needs_risks_confirmed)
  }
}

// Changes a spell, and returns the carpets that this has made late. Even a removal can, since the
// days that it gives back may count as a pause, and slow the pace.
fn apply(edit db: State, loom_id: Str, id: Str, days: Spell?, today: Date) -> List<AtRisk> {
  loom = db.looms.get(loom_id) else fail calls.not_found("There's no such loom.")
  before = progress.of_queue(Plan(db, loom_id, loom, today))
  db.set_spell(loom_id, id, days)
  after = progress.of_queue(Plan(db, loom_id, loom, today))

  var made_late = List<AtRisk>()
  for i, order in after {
    if order.is_late and not before[i].is_late {
      made_late.push(AtRisk {
        number: order.number,
        name: order.name,
        promised: order.promised,
        finish: order.finish,
      })
    }
  }

  made_late
}

fn saved_details(db: State, staff: Staff, loom_id: Str, id: Str) -> SpellDetails {
  spells = db.spells_of(loom_id)
  days = spells.get(id) else fail calls.not_found("That time off has been removed.")
  listed(db, User.of_staff(staff), id, days).details else panic("every spell has a reason")
}

const most_months_ahead = 3 * 12

fn checked_days(first: Date, last: Date?, today: Date) -> Spell {
  if today.plus_months(most_months_ahead) is some(limit) and first > limit {
    fail calls.invalid("That's over three years ahead. Check the year.", field: "first")
  }

  days = Spell { first, last: last else first }
  check_holiday(days.first, days.last, today)
  days
}
