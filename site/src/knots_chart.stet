// A bar for each day's knots, with a line across them at the loom's pace.
import locale
import ../../src/loom_log { DayTotal }
import ./words

pub view KnotsChart(days: [DayTotal], pace: Int) {
  live top = max(pace, days.map(day => day.knots).max() else 0)

  <div class="chart">
    <ol aria-label="Knots on each day">
      for total in days key total.day.day_number() {
        label = "{words.full_day(total.day)}: {words.knots(total.knots)}"
        <li class.day-off={not total.is_working} aria-label={label} data-tip={label}>
          <span class="column" style.height="{100 * total.knots / @top}%"></span>
          <small aria-hidden="true">
            {locale.date(total.day, :short_weekday).first_bytes(1)}<br/>"{total.day.day}"
          </small>
        </li>
      }
    </ol>
    <span class="pace-line" style.bottom="{100 * pace / @top}%"></span>
  </div>
}
