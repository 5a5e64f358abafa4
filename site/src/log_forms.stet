// How a weaver logs a day's rows, and corrects them.
import calls
import time { Date }
import widgets/dialog
import widgets/toasts
import ../../share/measures { DaysRows }
import ../../src/logbook { Logged }
import ../../src/loom_log { LogLine, LoomLog }
import ../../src/progress { LoomStatus, Progress }
import ./layout { DialogButtons, Field }
import ./words

// `days` are the ones that can be logged, starting with today.
pub view LogForm(order: Progress, days: [Date], page: LoomLog) {
  var days_ago = 0
  live day = days.get(@days_ago) else page.today
  live line =
    page.lines.first_where(it => it.logged.number == order.number and it.logged.day == @day)
  live logged = @line?.logged else Logged { number: order.number, day: @day, rows: 0 }

  <div class="log-form stack">
    <label>
      "Day"
      <select value={edit @days_ago}>
        for i, choice in days key i {
          <option value={i}>{words.recent_day(choice, page.today)}</option>
        }
      </select>
    </label>
    <RowsForm key={@day.day_number()} order={order} logged={@logged} loom={page.loom}/>
  </div>
}

view RowsForm(order: Progress, logged: Logged, loom: LoomStatus) {
  live decision = calls.deciding_on(logged)
  live is_shared = loom.weavers.size > 1

  // Returns false if the weaver thinks again.
  fn save(rows: DaysRows) -> Bool {
    (name, room) = (copy order.name, order.carpet.rows - order.rows_done + logged.rows)
    if rows == 0 and logged.rows == 0 {
      fail calls.invalid("A day with no rows doesn't need logging.", field: "rows")
    }

    knots = rows * order.carpet.knots_per_row
    if not await is_meant(rows, knots, room, loom.pace) { return false }
    await Server.logbook.log(@decision.seen, rows)
    news = if rows == room {
      "{name} is finished!"
    } else {
      "Logged {words.rows(rows)}, or {words.knots(knots)}."
    }

    toasts.show(news, kind: :success)
    true
  }

  <form on.submit={if await save(form) { form.reset() }}>
    <Field
      label="Rows woven"
      hint={if @is_shared { "One figure for the whole loom, and not each weaver." } else { "" }}
      name="rows"
      class="rows"
      inputmode="numeric"
      autocomplete="off"
      required
    />
    if logged.rows > 0 {
      <p class="already success">
        "That day has {words.rows(logged.rows)} logged. A new figure replaces it."
      </p>
    }
    <button class="primary">
      if logged.rows > 0 { "Replace rows" } else { "Log rows" }
    </button>
  </form>
}

// An extra digit would speed up every estimate on the loom, so call this before saving any figure.
// The server refuses one that's over `room`.
fn is_meant(rows: Int, knots: Int, room: Int, pace: Int) -> Bool {
  if rows > room or knots <= 3 * pace { return true }
  await dialog.confirm(
    "{words.rows(rows)} in one day?",
    detail: "That's {words.knots(knots)}, which is over three times this loom's pace.",
    accept: "Yes, log them",
  )
}

pub view LogLines(lines: [LogLine], today: Date, pace: Int) {
  if lines.is_empty() {
    <p class="empty">"No rows have been logged in the last two weeks."</p>
  }
  <ul class="list log-lines">
    for line in lines key (line.logged.day.day_number(), line.logged.number) {
      <LogRow line={line} day={words.recent_day(line.logged.day, today)} pace={pace}/>
    }
  </ul>
}

view LogRow(line: LogLine, day: Str, pace: Int) {
  live decision = calls.deciding_on(line.logged)
  var is_correcting = false

  fn correct(rows: DaysRows) {
    room = line.rows_left + line.logged.rows
    if not await is_meant(rows, rows * line.knots_per_row, room, pace) { return }
    await Server.logbook.log(@decision.seen, rows)
    @is_correcting = false
  }

  <li>
    <div><strong>{day}</strong><small>"{line.name} · {line.weaver}"</small></div>
    <div class="amount">
      <strong>{words.rows(line.logged.rows)}</strong><small>{words.knots(line.knots)}</small>
    </div>
    if line.may_correct {
      <button
        class="small"
        aria-label="Correct {line.name}, {day}"
        on.click={@is_correcting = true}
      >
        "Correct"
      </button>
    }
    if @is_correcting {
      <dialog.Dialog aria-label="Correct the log" on.close={@is_correcting = false}>
        <h2>"{day}: {line.name}"</h2>
        <form on.submit={await correct(form)}>
          <Field
            label="The right number of rows"
            hint="It's logged as {words.rows(line.logged.rows)}. Enter 0 to take the day out."
            name="rows"
            inputmode="numeric"
            required
            autofocus
          />
          <DialogButtons submit="Save" on.cancel={@is_correcting = false}/>
        </form>
      </dialog.Dialog>
    }
  </li>
}
