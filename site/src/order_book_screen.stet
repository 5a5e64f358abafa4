// The desk's book of every order, to search when a customer calls.
import locale
import extra/data_table { DataTable, FilterOption }
import ../../src/order_book { BookRow }
import ./layout { Shell }
import ./stage_badge { StageBadge }
import ./words

const stages: List<FilterOption> = [
  FilterOption { value: "weaving", label: "Weaving" },
  FilterOption { value: "waiting", label: "Waiting" },
  FilterOption { value: "finished", label: "Finished" },
  FilterOption { value: "canceled", label: "Canceled" },
]

view OrderBookScreen() at "/orders" in Shell {
  live rows = await Server.order_book.list()
  live columns = [
    data_table.column("order.name", "Carpet"),
    data_table.column("order.number", "No."),
    data_table.column("customer", "Customer"),
    data_table.column("loom", "Loom", filter: true),
    data_table.column("order.stage", "Stage", options: stages),
    data_table.column("knots", "Knots"),
    data_table.column("woven", "Woven", numeric: true, has_data: false),
    data_table.column("order.finish", "Ready"),
    data_table.column("order.promised", "Promised"),
  ]
  live table =
    data_table.table(@rows, row => "{row.order.number}", @columns, default_sort: "-order.number")

  <title>"Orders"</title>
  <header><h1>"Orders"</h1></header>
  <DataTable table={@table} label="Orders" empty="No orders have been placed yet.">
    view cell(row, field) {
      match field {
        "order.name" => <a class="row-link" href="/orders/{row.order.number}">{row.order.name}</a>
        "order.number" => "{row.order.number}"
        "order.stage" => <span class="badges"><StageBadge order={row.order}/></span>
        "knots" => "{row.knots.with_commas()}"
        "woven" => "{words.percent_woven(row.order)}%"
        "order.finish" => "{row.order.finish.map(day => locale.date(day)) else "—"}"
        "order.promised" => "{locale.date(row.order.promised)}"
        else => "{@table.cell_text(row, field)}"
      }
    }
  </DataTable>
}
