// A loom's queue and its time off, drawn along the calendar.
import locale
import time { Date }
import ../../src/calendar { Spell }
import ../../src/progress { LoomStatus, Progress }
import ./words

// The days that a timeline covers. The board's looms share one, so that they can be compared.
pub data Span { first: Date, days: Int }

const shortest_span = 28

// It's long enough for every finish and promise, with a little room after the last.
pub fn Span.new(today: Date, orders: [Progress]) -> Span {
  last = orders.map(order => max(order.promised, order.finish else today)).max() else today
  Span { first: today, days: max(shortest_span, (time.days_between(today, last) + 1) * 21 / 20) }
}

// How far along the span this day ends, as a percentage.
fn Span.end_of(self, day: Date) -> F64 {
  100.0 * F64(max(0, time.days_between(@first, day) + 1)) / F64(@days)
}

fn Span.start_of(self, day: Date) -> F64 { @end_of(day) - 100.0 / F64(@days) }

// The loom's time off that begins before the span ends.
pub fn Span.time_off(self, loom: LoomStatus) -> List<Spell> {
  loom.time_off.filter(spell => time.days_between(@first, spell.first) < @days)
}

// The first days of up to six months. One that's near an edge would have no room for its name.
fn Span.months(self) -> List<Date> {
  step = @days / 185 + 1
  var months = List<Date>()
  for i in 1..=6 {
    month = @first.with_day(1).plus_months(i * step) else break
    if 11.0 < @start_of(month) < 94.0 { months.push(month) }
  }

  months
}

pub view Timeline(loom: LoomStatus, span: Span) {
  live time_off = span.time_off(loom)

  <div class="timeline">
    <div class="axis" aria-hidden="true">
      <span>"Today"</span>
      for month in span.months() key month.day_number() {
        <span style.left="{span.start_of(month).round_to(1)}%">
          {locale.date(month, :short_month)}
          if month.year != span.first.year { " ’{(month.year % 100).zero_pad(2)}" }
        </span>
      }
    </div>
    <ol>
      for i, order in loom.queue {
        <QueueRow
          order={order}
          start={if i == 0 { 0.0 } else { end_of_bar(loom.queue[i - 1], span) }}
          time_off={@time_off}
          span={span}
        />
      }
      if not @time_off.is_empty() { <TimeOffRow time_off={@time_off} span={span}/> }
    </ol>
  </div>
}

fn end_of_bar(order: Progress, span: Span) -> F64 {
  if order.finish is some(day) { span.end_of(day) } else { 100.0 }
}

// One row's stretch of the calendar. Time off is drawn over what's in it.
view Track(time_off: [Spell], span: Span, children: view()) {
  <div class="track" aria-hidden="true">
    for month in span.months() key month.day_number() {
      <span class="month" style.left="{span.start_of(month).round_to(1)}%"></span>
    }
    children()
    for i, spell in time_off key i {
      (start, end) =
        (span.start_of(max(spell.first, span.first)), min(100.0, span.end_of(spell.last)))
      <span
        class="off"
        style.left="{start.round_to(1)}%"
        style.width="{(end - start).round_to(1)}%"
      ></span>
    }
  </div>
}

view TimeOffRow(time_off: [Spell], span: Span) {
  live dates = time_off.map(spell => {
    (first, last) =
      (words.short_day(spell.first, span.first), words.short_day(spell.last, span.first))
    if spell.first == spell.last { first } else { "{first} to {last}" }
  })

  <li class="days-off">
    <p class="what"><strong>"Time off"</strong><small>{@dates.join(" · ")}</small></p>
    <Track time_off={time_off} span={span}></Track>
  </li>
}

view QueueRow(order: Progress, start: F64, time_off: [Spell], span: Span) {
  <li class.late={order.is_late}>
    <p class="what">
      <a href="/orders/{order.number}">{order.name}</a>
      <small>{words.work_left(order)}</small>
    </p>
    <Track time_off={time_off} span={span}>
      <span
        class="bar"
        style.left="{start.round_to(1)}%"
        style.width="{(end_of_bar(order, span) - start).round_to(1)}%"
      ></span>
      <span class="promise" style.left="{span.end_of(order.promised).round_to(1)}%"></span>
    </Track>
    <p class="when">
      <strong>{words.finish_day(order, span.first)}</strong>
      <small>
        "{if order.is_late { "Late for" } else { "Promised" }} {words.short_day(order.promised, span.first)}"
      </small>
    </p>
  </li>
}

pub view Legend() {
  <p class="legend" aria-hidden="true">
    <span><span class="bar"></span>"Time on the loom"</span>
    <span class="late"><span class="bar"></span>"Running late"</span>
    <span><span class="off"></span>"Time off"</span>
    <span><span class="promise"></span>"Promised day"</span>
  </p>
}
