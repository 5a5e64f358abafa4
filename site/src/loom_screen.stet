// One loom. For its own weavers, this is where they log the day's rows.
import ../../src/account
import ../../src/loom_log { Current, LoomLog }
import ../../src/progress { LoomStatus, Progress }
import ./carpet_picture { CarpetPicture, EmptyLoom }
import ./knots_chart { KnotsChart }
import ./layout { Shell }
import ./log_forms { LogForm, LogLines }
import ./loom_warning { OffBadge }
import ./time_off_forms { TimeOff }
import ./timeline { Legend, Span, Timeline }
import ./words

view LoomScreen(id: Text) at "/looms/{id}" in Shell {
  live me = await Server.account.me()
  live page = await Server.loom_log.one(id)
  live loom = @page.loom

  <title>{@loom.name}</title>
  <header>
    <hgroup>
      <h1>{@loom.name}</h1>
      <p class="badges">{words.loom_facts(@loom)} <OffBadge until={@loom.off_until}/></p>
    </hgroup>
  </header>
  if @loom.queue.first() is some(order) and @page.current is some(current) {
    <OnTheLoom order={order} current={current} page={@page}/>
  } else {
    <div class="empty">
      <div class="thumbnail"><EmptyLoom/></div>
      <p>"Nothing is on this loom. Its next carpet will be here once the desk has placed it."</p>
    </div>
  }
  <div class="columns">
    <section>
      <h2>"Knots a day"</h2>
      <KnotsChart days={@page.days} pace={@loom.pace}/>
      <p class="muted pace">{how_pace_is_known(@loom)}</p>
      if @me.is_desk {
        <p class="muted">
          "To fix its pace, or hand that back to the log, edit it under "
          <a href="/workshop">"Workshop"</a>"."
        </p>
      }
    </section>
    <section>
      <h2>"The last two weeks"</h2>
      <LogLines lines={@page.lines} today={@page.today} pace={@loom.pace}/>
    </section>
  </div>
  if not @loom.queue.is_empty() {
    <section>
      <h2>"The queue"</h2>
      <Timeline loom={@loom} span={Span(@page.today, @loom.queue)}/>
      <Legend/>
    </section>
  }
  <section id="time-off">
    <h2>"{@loom.name}'s time off"</h2>
    <TimeOff loom_id={id} spells={@page.time_off} is_desk={@me.is_desk}/>
  </section>
}

view OnTheLoom(order: Progress, current: Current, page: LoomLog) {
  <article class="card on-the-loom">
    <div class="thumbnail">
      <CarpetPicture number={order.number} rows_done={order.rows_done} rows={order.carpet.rows}/>
    </div>
    <div class="about">
      <h2><a href="/orders/{order.number}">{order.name}</a></h2>
      <p class="figure">"{words.knots(order.knots_left)} to tie"</p>
      <p class="muted so-far">
        "{words.rows_woven(order)} · {words.knots(order.carpet.knots_per_row)} a row"
      </p>
      if not current.notes.is_blank() { <p class="notes">{current.notes}</p> }
    </div>
    if page.is_mine {
      // Its choice of day counts back from today, so it starts over at midnight.
      <LogForm
        key={(order.number, page.today.day_number())}
        order={order}
        days={current.days_to_log}
        page={page}
      />
    }
  </article>
}

fn how_pace_is_known(loom: LoomStatus) -> Text {
  pace = words.pace(loom.pace, loom.is_pace_fixed)
  measured = loom.measured else {
    if loom.is_pace_fixed {
      return "Its dates go by {pace}. It has logged too few days to measure."
    }

    return "Its dates go by the desk's figure of {pace}, until it has logged three days."
  }

  average = "its average over {words.working_days(measured.days)}"
  if not loom.is_pace_fixed { return "Its dates go by {pace}, {average}." }
  "Its dates go by {pace}. Its log measures {words.pace(measured.pace, false)}, {average}."
}
