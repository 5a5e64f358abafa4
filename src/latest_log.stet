// Reads the part of a loom's log that its pace is measured from.
import time { Date }
import server/store
import ./pace
import ./pace { LoggedDay }
import ./state { Entry, EntryIndexes, EntryKey, State }

pub type Entries = store.Table<EntryKey, Entry, store.InMemory, EntryIndexes>

spec fn has_logged(entries: Entries, loom_id: Str, day: Date) -> Bool {
  any key: EntryKey {
    key.0 == loom_id and key.1 == day and entries.row(key) is not none
  }
}

pub spec fn lines_filed(entries: Entries, loom_id: Str, day: Date) -> [(EntryKey, Entry)] {
  entries.entries().filter(line => line.0.0 == loom_id and line.0.1 == day)
}

// It has the carpets and the knots of every line that's filed under that loom and day.
pub spec fn adds_up(db: State, loom_id: Str, logged: LoggedDay) -> Bool {
  lines = lines_filed(db.entries, loom_id, logged.day)
  logged.order_numbers == lines.map(line => line.1.number)
    and logged.knots == lines.sum(line => line.1.rows * db.knots_per_row(line.1.number))
}

pub spec fn is_log_of(db: State, loom_id: Str, log: [LoggedDay]) -> Bool {
  days = latest_days(db.entries, loom_id)
  log.size == days.size
    and every i in 0..log.size { log[i].day == days[i] and adds_up(db, loom_id, log[i]) }
}

// Oldest first.
pub fn of_loom(db: State, loom_id: Str) -> List<LoggedDay> {
  claim is_log_of(db, loom_id, result)

  latest_days(db.entries, loom_id).map(day => logged_on(db, loom_id, day))
}

pub fn latest_days(entries: Entries, loom_id: Str) -> List<Date> {
  // These are days on which this loom logged rows, in order, and at most ten of them.
  claim result.size <= 10 and every day in result { has_logged(entries, loom_id, day) }
  claim every j in 0..result.size {
    every i in 0..j { result[i] < result[j] }
  }

  // A day that it logged is left out only for ten later ones.
  claim every key: EntryKey {
    if key.0 == loom_id and entries.row(key) is not none {
      result.has(key.1) or (result.size == 10 and key.1 < result[0])
    }
  }

  var days = List<Date>()
  for row in entries.all().under(loom_id).reversed() {
    invariant days.size <= 10 and every day in days { has_logged(entries, loom_id, day) }
    invariant every j in 0..days.size {
      every i in 0..j { days[i] < days[j] }
    }

    invariant every key: EntryKey {
      if _rest.rows_left().get(key) is not none and days.first() is some(first) { key.1 <= first }
    }

    invariant every key: EntryKey {
      if key.0 == loom_id and entries.row(key) is not none {
        days.has(key.1) or _rest.rows_left().get(key) is not none
      }
    }

    key = row.key()

    // The rows that are left are this loom's and have lower keys, so none is for a later day.
    prove key.0 == loom_id and entries.row(key) is not none
    prove every other: EntryKey {
      if _rest.rows_left().get(other) is not none { other.0 == loom_id }
    }

    prove every other: EntryKey {
      if _rest.rows_left().get(other) is not none { other <= key }
    }

    if days.first() == key.1 { continue }
    if days.size == pace.most_days { break }
    days.insert(0, key.1)
  }

  days
}

fn logged_on(db: State, loom_id: Str, day: Date) -> LoggedDay {
  claim result.day == day and adds_up(db, loom_id, result)

  lines = lines_on(db.entries, loom_id, day)
  LoggedDay {
    day,
    knots: lines.sum(line => db.knots_in(line.1)),
    order_numbers: lines.map(line => line.1.number),
  }
}

fn lines_on(entries: Entries, loom_id: Str, day: Date) -> List<(EntryKey, Entry)> {
  claim identical(result, lines_filed(entries, loom_id, day))

  lines = entries.all().under((loom_id, day)).to_list()
  spec filed = lines_filed(entries, loom_id, day)
  prove every line in lines {
    line.0.0 == loom_id and line.0.1 == day and identical(entries.row(line.0), some(line.1))
  }

  prove every line in lines { filed.has(line) }
  prove every line in filed { lines.has(line) }
  prove lines.strictly_sorted((a, b) => a.0 < b.0)
  prove filed.strictly_sorted((a, b) => a.0 < b.0)
  proof same_members_sorted(lines, filed, (a, b) => a.0 < b.0)
  lines
}
