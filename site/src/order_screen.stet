// One order: how far it has got, when it will be ready, and each day's rows.
import locale
import unicode
import extra/data_table
import ../../src/order_book { OrderPage, WovenRows }
import ../../src/progress { Progress }
import ./carpet_picture { CarpetPicture }
import ./layout { Shell }
import ./order_actions { OrderActions }
import ./stage_badge { StageBadge }
import ./words

view OrderScreen(number: Int) at "/orders/{number}" in Shell {
  live page = await Server.order_book.one(number)
  live order = @page.order

  <title>{@order.name}</title>
  <header>
    <hgroup>
      <h1>{@order.name}</h1>
      <p class="badges">
        "Order {number}, placed {locale.date(@page.placed_on)}" <StageBadge order={@order}/>
      </p>
    </hgroup>
    if @page.commission is some(commission) {
      <OrderActions order={@order} commission={commission}/>
    }
  </header>
  <div class="order">
    <div class="card picture">
      <CarpetPicture number={number} rows_done={@order.rows_done} rows={@order.carpet.rows}/>
    </div>
    <div class="stack">
      <Figures order={@order}/>
      <Facts page={@page}/>
    </div>
  </div>
  if not @page.log.is_empty() {
    <section><h2>"Rows woven"</h2><LogTable log={@page.log}/></section>
  }
}

view Figures(order: Progress) {
  <dl class="stats">
    <div>
      <dt>"Knots still to tie"</dt>
      <dd>{order.knots_left.with_commas()}</dd>
      <dd>"of {order.carpet.knots().with_commas()}"</dd>
    </div>
    <div>
      <dt>"Woven"</dt><dd>"{words.percent_woven(order)}%"</dd><dd>{words.rows_woven(order)}</dd>
    </div>
    if order.stage is not :canceled {
      <div>
        <dt>
          if order.stage is :finished { "Finished" } else { "Ready" }
        </dt>
        <dd>{order.finish.map(day => locale.date(day)) else "Years away"}</dd>
        <dd class.danger={order.is_late}>{words.against_promise(order)}</dd>
      </div>
    }
  </dl>
}

view Facts(page: OrderPage) {
  live order = page.order
  live carpet = page.order.carpet

  <dl class="facts">
    if page.commission is some(commission) {
      <dt>"Customer"</dt>
      <dd>
        <bdi>{commission.customer}</bdi>
        if not commission.contact.is_blank() { " · " <ContactLine contact={commission.contact}/> }
      </dd>
    }
    <dt>"Promised for"</dt>
    <dd>
      {words.full_day(@order.promised)}
      if page.first_promised != @order.promised {
        " (at first, {locale.date(page.first_promised)})"
      }
    </dd>
    <dt>"Loom"</dt>
    <dd>
      <a href="/looms/{page.loom_id}">{page.loom_name}</a>
      if page.carpets_ahead > 0 {
        ", behind {page.carpets_ahead.with_noun("carpet", "carpets")}"
      }
    </dd>
    <dt>"Size"</dt>
    <dd>
      "{@carpet.width} cm wide, {words.rows(@carpet.rows)} of {words.knots(@carpet.knots_per_row)}"
    </dd>
    if page.rows_came_with > 0 {
      <dt>"Already woven"</dt>
      <dd>"It came with {words.rows(page.rows_came_with)}"</dd>
    }
    if not page.notes.is_blank() {
      <dt>"Notes"</dt>
      <dd class="notes">{page.notes}</dd>
    }
  </dl>
}

// A browser would put a number's groups in reverse if they follow right-to-left words, or are in
// Arabic digits. So the line is set apart, and its digits are made to count as left-to-right.
view ContactLine(contact: Str) {
  <bdi dir="ltr">
    for i, (before, digits) in digit_groups(contact) key i {
      {before}
      if not digits.is_empty() { <span class="digits">{digits}</span> }
    }
  </bdi>
}

// Each group of digits, along with any plus that it has, and the text that comes before it.
fn digit_groups(contact: Str) -> List<(Text, Text)> {
  var groups = List<(Text, Text)>(), rest = contact
  while not rest.is_empty() {
    (before, from_digits) = unicode.split_prefix_where(rest, c => not is_dialed(c))
    (digits, after) = unicode.split_prefix_where(from_digits, is_dialed)
    groups.push((before, digits))
    rest = after
  }

  groups
}

fn is_dialed(c: Char) -> Bool { c == '+' or unicode.is_digit(c) }

view LogTable(log: List<WovenRows>) {
  live columns = [
    data_table.column("day", "Day"),
    data_table.column("weaver", "Logged by"),
    data_table.column("rows", "Rows"),
    data_table.column("knots", "Knots"),
  ]
  live table = data_table.table(log, line => "{line.day}", @columns, default_sort: "-day")

  <data_table.Table table={@table} label="Rows woven" cards={false}>
    view cell(line, field) {
      match field {
        "day" => "{locale.date(line.day)}"
        "knots" => "{line.knots.with_commas()}"
        else => "{@table.cell_text(line, field)}"
      }
    }
  </data_table.Table>
  if @table.page_count > 1 { <data_table.Footer table={@table}/> }
}
