// How the screens word things.
import calls { CallError }
import locale
import time { Date }
import ../../share/refusals { estimate_has_changed }
import ../../src/roles { Role }

pub table role_title(role: Role) -> Str {
  :weaver => "Weaver"
  :desk   => "Order desk"
  :owner  => "Owner"
}

pub fn knots(count: Int) -> Text {
  if count == 1 { "1 knot" } else { "{count.with_commas()} knots" }
}

pub fn working_days(count: Int) -> Text { count.with_noun("working day", "working days") }

// As in "Fri, Mar 12, 2027".
pub fn full_day(day: Date) -> Text { "{locale.date(day, :short_weekday)}, {locale.date(day)}" }

// The page may be first to notice that an estimate has changed, and its own words for that are
// vague.
pub fn about_queue(refusal: CallError, loom_name: Str) -> CallError {
  if refusal.code != "changed_elsewhere" { return refusal }
  calls.invalid(estimate_has_changed(loom_name))
}
