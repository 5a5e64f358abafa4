// One loom in full: its carpet, its queue and the last two weeks of its log.
import time { Date }
import server/backend { Now, ServerZone, User }
import ../share/measures { days_to_correct }
import ./access
import ./account
import ./logbook
import ./logbook { Logged }
import ./plan { Plan, today_in }
import ./progress
import ./progress { LoomStatus }
import ./state { State }
import ./time_off
import ./time_off { ListedSpell }

pub data LogLine {
  logged: Logged,
  name: Text,
  knots_per_row: Int,
  rows_left: Int,  // in the whole carpet
  knots: Int,
  weaver: Text,
  may_correct: Bool,
}

pub data DayTotal { day: Date, knots: Int, is_working: Bool }

// What a weaver needs to know about the front of the queue, beyond its progress.
pub data Current { notes: Text, days_to_log: List<Date> }

// `lines` are newest first, and `days` oldest first.
pub data LoomLog {
  today: Date,
  loom: LoomStatus,
  is_mine: Bool,
  current: Current?,
  lines: List<LogLine>,
  days: List<DayTotal>,
  time_off: List<ListedSpell>,
}

export query one(user: User, db: State, now: Now, zone: ServerZone, id: Text) -> LoomLog {
  today = today_in(zone, now)
  first_day = today.plus_days(-days_to_correct) else panic("the calendar goes back that far")
  loom_plan = Plan(db, id, access.loom(db, user, id), today)
  lines = lines_since(db, user, id, first_day)
  LoomLog {
    today,
    loom: progress.of_loom(db, loom_plan),
    is_mine: access.own_loom(db, user) == id,
    current: loom_plan.queue.first().map(((number, order)) => {
      free_from = logbook.last_other_line(db, id, number, today)?.1 else first_day
      Current {
        notes: order.design.notes,
        days_to_log: max(max(first_day, order.queued_on), free_from).through(today).reversed(),
      }
    }),
    days: first_day.through(today).map(day => DayTotal {
      day,
      knots: lines.filter(line => line.logged.day == day).sum(line => line.knots),
      is_working: loom_plan.loom_calendar.is_working(day),
    }),
    lines,
    time_off: time_off.list(db, user, id, today),
  }
}

fn lines_since(db: State, user: User, loom_id: Str, first_day: Date) -> List<LogLine> {
  is_mine = access.own_loom(db, user) == loom_id
  var lines = List<LogLine>()
  for row in db.entries.all().under(loom_id).reversed() {
    ((_, day, number), entry) = (row.key(), row.value())
    if day < first_day { break }
    order = access.order(db, user, number)
    lines.push(LogLine {
      logged: Logged { number, day, rows: entry.rows },
      name: order.design.name,
      knots_per_row: order.carpet.knots_per_row,
      rows_left: order.carpet.rows - order.rows_done,
      knots: db.knots_in(entry),
      weaver: account.name_of(db, entry.weaver_id),
      may_correct: is_mine and logbook.can_change(db, order),
    })
  }

  lines
}
