// How the screens word things.
import calls { CallError }
import locale
import time { Date }
import ../../share/refusals { estimate_has_changed }
import ../../src/progress { LoomStatus, Progress }
import ../../src/roles { Role }

pub table role_title(role: Role) -> Str {
  :weaver => "Weaver"
  :desk   => "Order desk"
  :owner  => "Owner"
}

pub fn knots(count: Int) -> Text {
  if count == 1 { "1 knot" } else { "{count.with_commas()} knots" }
}

pub fn rows(count: Int) -> Text {
  if count == 1 { "1 row" } else { "{count.with_commas()} rows" }
}

pub fn pace(knots_a_day: Int, is_fixed: Bool) -> Text {
  "{knots(knots_a_day)} a day{if is_fixed { ", set by the desk" } else { "" }}"
}

pub fn working_days(count: Int) -> Text { count.with_noun("working day", "working days") }

// As in "Fri, Mar 12, 2027".
pub fn full_day(day: Date) -> Text { "{locale.date(day, :short_weekday)}, {locale.date(day)}" }

pub fn full_days(first: Date, last: Date) -> Text {
  if last == first { full_day(first) } else { "{full_day(first)} to {full_day(last)}" }
}

// As in "Mar 12", with the year only if it isn't this one.
pub fn short_day(day: Date, today: Date) -> Text {
  if day.year == today.year { locale.date(day, :month_and_day) } else { locale.date(day) }
}

pub fn recent_day(day: Date, today: Date) -> Text {
  match time.days_between(day, today) {
    0 => "Today"
    1 => "Yesterday"
    else => "{locale.date(day, :short_weekday)}, {short_day(day, today)}"
  }
}

pub fn finish_day(order: Progress, today: Date) -> Text {
  if order.finish is some(day) { "Ready {short_day(day, today)}" } else { "Years away" }
}

pub fn against_promise(order: Progress) -> Text {
  finish = order.finish else return "Long after its promise"
  spare = time.days_between(finish, order.promised)
  days = spare.abs().with_noun("day", "days")
  if spare == 0 { return "On the promised day" }
  if spare > 0 { "{days} before its promise" } else { "{days} after its promise" }
}

// This rounds down, so only a finished carpet is at 100.
pub fn percent_woven(order: Progress) -> Int { 100 * order.rows_done / order.carpet.rows }

pub fn rows_woven(order: Progress) -> Text {
  "{order.rows_done.with_commas()} of {rows(order.carpet.rows)} woven"
}

pub fn work_left(order: Progress) -> Text {
  if order.stage is :waiting { return "Waiting · {knots(order.knots_left)}" }
  "{percent_woven(order)}% · {knots(order.knots_left)} to go"
}

pub fn loom_facts(loom: LoomStatus) -> Text {
  facts: Text = "{loom.width} cm · {pace(loom.pace, loom.is_pace_fixed)}"
  if loom.weavers.is_empty() { facts } else { "{facts} · {locale.list(loom.weavers)}" }
}

// An idle loom that's off today isn't free, and its badge says until when.
pub fn when_free(loom: LoomStatus) -> Text? {
  if not loom.takes_orders { return "Closed to new orders" }
  if loom.queue.is_empty() and loom.off_until is not none { return none }
  if loom.queue.is_empty() { return "Free now" }
  if loom.working_days == 0 {
    "Free after today"
  } else {
    "Free in {working_days(loom.working_days)}"
  }
}

// The page may be first to notice that an estimate has changed, and its own words for that are
// vague.
pub fn about_queue(refusal: CallError, loom_name: Str) -> CallError {
  if refusal.code != "changed_elsewhere" { return refusal }
  calls.invalid(estimate_has_changed(loom_name))
}
