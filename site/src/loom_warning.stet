// A loom's dates are only as good as its log, so the board and the offers both say when to doubt
// it.
import locale
import time { Date }
import ./words

pub view OffBadge(until: Date?) {
  if until is some(day) { <span class="badge">"Off until {locale.date(day)}"</span> }
}

pub view LoomWarning(has_weavers: Bool, days_unlogged: Int) {
  if not has_weavers {
    <span class="badge warning">"No weaver"</span>
  } else if days_unlogged > 0 {
    <span class="badge warning">"Nothing logged for {words.working_days(days_unlogged)}"</span>
  }
}
