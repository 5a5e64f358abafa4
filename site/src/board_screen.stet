// The first screen, which shows every loom's queue to everyone in the workshop.
import icons { Icon }
import locale
import ../../src/account
import ../../src/board { Board }
import ../../src/progress { LoomStatus, Progress }
import ./carpet_picture { CarpetPicture, EmptyLoom }
import ./layout { Shell }
import ./loom_warning { LoomWarning, OffBadge }
import ./timeline { Legend, Span, Timeline }
import ./words

view BoardScreen() at "/" in Shell {
  live me = await Server.account.me()
  live overview = await Server.board.overview()
  live orders = @overview.looms.flat_map(loom => copy loom.queue)
  live span = Span(@overview.today, @orders)

  <header>
    <hgroup><h1>"The board"</h1><p>{locale.date(@overview.today, :full)}</p></hgroup>
    if @me.is_desk {
      <a class="button primary" href="/new-order"><Icon name={icons.plus}/>"Estimate an order"</a>
    } else if @me.loom_id is some(id) {
      <a class="button primary" href="/looms/{id}"><Icon name={icons.pencil}/>"Log today's rows"</a>
    }
  </header>
  if not @me.is_desk and @me.loom_id is none {
    <p class="alert">"You'll be able to log rows once the order desk has given you a loom."</p>
  }
  if @overview.looms.is_empty() {
    <NoLooms is_desk={@me.is_desk}/>
  } else {
    <Totals overview={@overview} orders={@orders}/>
    <div class="stack">
      for loom in @overview.looms { <LoomCard loom={loom} span={@span}/> }
      if @overview.looms.any(loom => has_timeline(loom, @span)) { <Legend/> }
    </div>
  }
}

view NoLooms(is_desk: Bool) {
  <div class="empty">
    <div class="thumbnail"><EmptyLoom/></div>
    <h2>"No looms yet"</h2>
    if is_desk {
      <p>
        "Add each loom with its width, invite its weavers, and you can estimate your first order."
      </p>
      <a class="button" href="/workshop">"Set up the workshop"</a>
    } else {
      <p>"They'll be here once the order desk has added them."</p>
    }
  </div>
}

view Totals(overview: Board, orders: [Progress]) {
  live late = orders.count(order => order.is_late)

  <dl class="stats">
    <div>
      <dt>"Knots still to tie"</dt><dd>{orders.sum(order => order.knots_left).with_commas()}</dd>
    </div>
    <div>
      <dt>"Tied in the last 7 days"</dt><dd>{overview.knots_in_last_week.with_commas()}</dd>
    </div>
    <div><dt>"Carpets in hand"</dt><dd>"{orders.size}"</dd></div>
    <div><dt>"Running late"</dt><dd class.danger={@late > 0}>"{@late}"</dd></div>
  </dl>
}

view LoomCard(loom: LoomStatus, span: Span) {
  <article class="card loom-card" aria-label={loom.name}>
    <div class="thumbnail">
      if loom.queue.first() is some(front) {
        <CarpetPicture number={front.number} rows_done={front.rows_done} rows={front.carpet.rows}/>
      } else {
        <EmptyLoom/>
      }
    </div>
    <div class="heading">
      <h2><a href="/looms/{loom.id}">{loom.name}</a></h2>
      <p class="facts">{words.loom_facts(loom)}</p>
      <OffBadge until={loom.off_until}/>
      <LoomWarning has_weavers={not loom.weavers.is_empty()} days_unlogged={loom.days_unlogged}/>
      if words.when_free(loom) is some(text) { <p class="free">{text}</p> }
    </div>
    <div>
      if loom.queue.is_empty() {
        start = if loom.off_until is none { "straight away" } else { "once it's back" }
        <p class="idle muted">"Nothing is on this loom, so it can start a carpet {start}."</p>
      }
      if has_timeline(loom, span) { <Timeline loom={loom} span={span}/> }
    </div>
  </article>
}

fn has_timeline(loom: LoomStatus, span: Span) -> Bool {
  not loom.queue.is_empty() or not span.time_off(loom).is_empty()
}
