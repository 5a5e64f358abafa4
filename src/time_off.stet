// The desk enters the days on which one loom won't weave.
import calls { Edit, Seen }
import time { Date }
import server/backend { Now, ServerZone, Staff, Tx, User }
import ./access
import ./calendar { Reason, Spell }
import ./plan { today_in }
import ./state { State }
import ./working_days { check_holiday, is_long_past }

// What the desk types. A spell of one day needs no `last`.
pub data SpellDetails { reason: Reason, first: Date, last: Date? }

pub data ListedSpell {
  key id: Text,
  days: Spell,
  details: SpellDetails?,  // Only the desk is sent this, since the reason may be an illness.
}

fn details_of(reason: Reason, days: Spell) -> SpellDetails {
  last = if days.last > days.first { some(days.last) } else { none }
  SpellDetails { reason, first: days.first, last }
}

fn listed(db: State, user: User, id: Str, days: Spell) -> ListedSpell {
  reason = access.reason_for_time_off(db, user, id)
  ListedSpell { id, days, details: reason.map(it => details_of(it, days)) }
}

// Soonest first.
pub fn list(db: State, user: User, loom_id: Str, today: Date) -> List<ListedSpell> {
  spells = db.spells_of(loom_id).map((id, days) => listed(db, user, id, days))
  recent = spells.filter(spell => not is_long_past(spell.days.last, today))
  recent.sorted_by(spell => (spell.days.first, spell.days.last))
}

export mutation add(
  staff: Staff,
  edit db: State,
  edit tx: Tx,
  now: Now,
  zone: ServerZone,
  loom_id: Text,
  details: SpellDetails,
) -> Text {
  _ = access.loom(db, User.of_staff(staff), loom_id)
  (id, today) = (tx.new_id(), today_in(zone, now))
  db.set_spell(loom_id, id, checked_days(details.first, details.last, today))
  db.time_off_reasons.put(id, access.for_the_desk(copy details.reason))
  id
}

export mutation update(
  staff: Staff,
  edit db: State,
  now: Now,
  zone: ServerZone,
  loom_id: Text,
  id: Text,
  change: Edit<SpellDetails>,
) -> SpellDetails {
  (details, today) = (change.over(saved_details(db, staff, loom_id, id)), today_in(zone, now))
  days = checked_days(details.first, details.last, today)
  db.set_spell(loom_id, id, days)
  db.time_off_reasons.put(id, access.for_the_desk(copy details.reason))
  details_of(details.reason, days)
}

export mutation remove(
  staff: Staff,
  edit db: State,
  loom_id: Text,
  id: Text,
  seen: Seen<SpellDetails>,
) {
  seen.check_unchanged(saved_details(db, staff, loom_id, id))
  db.set_spell(loom_id, id, none)
  db.time_off_reasons.remove(id)
}

fn saved_details(db: State, staff: Staff, loom_id: Str, id: Str) -> SpellDetails {
  spells = db.spells_of(loom_id)
  days = spells.get(id) else fail calls.not_found("That time off has been removed.")
  listed(db, User.of_staff(staff), id, days).details else panic("every spell has a reason")
}

const most_months_ahead = 3 * 12

fn checked_days(first: Date, last: Date?, today: Date) -> Spell {
  if today.plus_months(most_months_ahead) is some(limit) and first > limit {
    fail calls.invalid("That's over three years ahead. Check the year.", field: "first")
  }

  days = Spell { first, last: last else first }
  check_holiday(days.first, days.last, today)
  days
}
