// The whole rule for "Nothing logged for…", and for when a loom is taken to have stopped.
//
// The count is of a loom's own working days, up to yesterday, on which it had a carpet and logged
// nothing. It begins after the loom's last logged day, or after the count's start if that's later.
//
// The start is usually the day that the front carpet joined the queue. But a carpet that's canceled
// or moved was on the loom until then, and its going mustn't clear the warning. So as it goes, its
// own start is saved for the carpets behind it, in `State.count_starts`. A carpet that joins later
// gets none, so the count starts afresh once a queue has been empty.
import time { Date, epoch_day }
import ./order { Order }
import ./plan { Plan }
import ./state { State }

// The number that's shown.
pub fn days(plan: Plan) -> Int {
  // The offers' claims and their code both call this, so only this claim would notice a mistake.
  claim if plan.queue.is_empty() { result == 0 }
  claim if plan.count_start is some(start) {
    last_news = max(epoch_day(start), epoch_day(plan.log.last()?.day else start))
    result == plan.loom_calendar.count_working(last_news + 1, epoch_day(plan.today))
  }

  start = plan.count_start else return 0
  plan.loom_calendar.days_between(max(start, plan.log.last()?.day else start), plan.today)
}

const most_days_unlogged = 5

// A stopped loom is offered after the others.
pub fn is_stopped(has_weavers: Bool, days_unlogged: Int) -> Bool {
  not has_weavers or days_unlogged > most_days_unlogged
}

// The count's start while this carpet is at the front. It's looked up by place, so a carpet that
// moves doesn't bring it along to its new loom.
pub fn count_start(db: State, order: Order) -> Date {
  // The claims and the code both call this, so only this claim would notice a mistake in it.
  claim result == (db.count_starts.row(order.place) else order.queued_on)

  db.count_starts.get(order.place) else order.queued_on
}

// Call this when a carpet is about to leave its queue unfinished.
//
// Every carpet behind gets its start, and not only the next. A late log may show that the next was
// finished before the one after it came, and the leaving carpet was still on the loom in between.
pub fn keep_counting(edit db: State, leaving: Order, today: Date) {
  claim has_kept_counting(old db, db, leaving, today)

  // A wrong clock may have dated it after today, which would hold off the warning until then.
  start = min(count_start(db, leaving), today)
  queue = db.queue(leaving.loom_id)
  for i, (_, order) in queue {
    invariant every place: Int {
      if place > leaving.place and (any j in 0..i { queue[j].1.place == place }) {
        db.count_starts.row(place) == start
      } else {
        db.count_starts.row(place) == (old db).count_starts.row(place)
      }
    }

    if order.place > leaving.place { db.count_starts.put(order.place, start) }
  }
}

// Those behind the leaving carpet now have its start, and every other has the one that it had.
pub spec fn has_kept_counting(before: State, after: State, leaving: Order, today: Date) -> Bool {
  every place: Int {
    if is_behind(before, place, leaving) {
      after.count_starts.row(place) == min(count_start(before, leaving), today)
    } else {
      after.count_starts.row(place) == before.count_starts.row(place)
    }
  }
}

// That place is a carpet's that's behind this one in its queue.
pub spec fn is_behind(db: State, place: Int, ahead: Order) -> Bool {
  place > ahead.place and any number: Int {
    db.orders.row(number) is some(order)
      and (order.loom_id, order.place) == (ahead.loom_id, place)
      and order.is_open()
  }
}
