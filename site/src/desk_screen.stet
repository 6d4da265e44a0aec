// An agent's first screen, with the requests to answer, the rings to expect, the refunds to pay and
// the kits to send.
import locale
import extra/data_table { Column, Query }
import widgets/relative_time { RelativeTime }
import widgets/tabs
import ../../src/desk { Case, Counts, Status }
import ../../src/records { Tray }
import ./layout { Shell }
import ./words

// A tray's title, what its date is, and what it says when it's empty.
table wording(tray: Tray) -> (Str, Str, Str) {
  :to_answer    => ("To answer", "Asked", "Every request has been answered.")
  :to_come_back => ("To come back", "Due back", "No rings are on their way back.")
  :to_pay       => ("To pay", "Returned", "No refunds are waiting to be paid.")
  :kits_to_send => ("Kits to send", "Ordered", "No kits are waiting to be sent.")
  :closed       => ("Closed", "Completed", "No case has been closed yet.")
}

table badge(status: Status) -> (Str, Literal) {
  :ready     => ("Ready", "primary")
  :outdated  => ("Outdated", "warning")
  :your_own  => ("Your own", "")
  :expected  => ("Expected", "")
  :overdue   => ("Overdue", "danger")
  :unpaid    => ("Not paid", "warning")
  :exchanged => ("Exchanged", "success")
  :refunded  => ("Refunded", "hue-2")
}

fn columns_for(tray: Tray) -> List<Column> {
  var columns: List<Column> = [data_table.column("customer", "Customer")]
  if tray is not :kits_to_send {
    columns.push(data_table.column("deal", "Request", has_data: false))
    columns.push(data_table.column("finger", "Finger", has_data: false))
    columns.push(data_table.column("serial", "Ring", sortable: false))
  }

  columns.push(data_table.column("since", wording(tray).1))
  columns.push(data_table.column("status", "Status", sortable: false, cell_class: "card-top"))
  columns
}

view DeskScreen(
  edit tray: Tray = :to_answer,
  edit search: Text = "",
  edit sort: Text = "",
  edit page: Int = 1,
  edit page_size: Int = 25,
) at "/desk" in Shell {
  live counts = await Server.desk.counts()
  live found = await Server.desk.cases(@tray, Query {
    search: @search,
    sort: @sort,
    page: @page,
    page_size: @page_size,
  })

  live query = Query { search: @search, sort: @sort, page: @page, page_size: @page_size }
  live columns = columns_for(@tray)
  live table = data_table.table(
    @found.rows,
    row => row.serial else row.customer_id,  // A customer has one kit order waiting at most.
    @columns,
    @query,
    default_sort: if @tray is :closed { "-since" } else { "since" },
    server_total: @found.total,
    is_loading: @found.query != @query,
    on.query: (@search, _, @sort, @page, @page_size) = value.parts(),
  )

  <title>"Exchange desk"</title>
  <h1>"Exchange desk"</h1>
  <Figures counts={@counts}/>
  <div class="table-bar">
    <tabs.Tabs
      id="trays"
      aria-label="Trays"
      items={Tray.all}
      selected={@tray}
      on.select={(@tray, @sort, @page) = (value, "", 1)}
    >
      view label(item) { {wording(item).0} }
    </tabs.Tabs>
    <data_table.Search
      table={@table}
      label={if @tray is :kits_to_send { "Name" } else { "Name or serial number" }}
    />
  </div>
  <tabs.Panel id="trays" class="stack">
    <data_table.Table table={@table} label={wording(@tray).0} empty={wording(@tray).2}>
      view cell(row, field) { <CaseCell row={row} field={field}/> }
    </data_table.Table>
    <data_table.Footer table={@table}/>
  </tabs.Panel>
}

view Figures(counts: Counts) {
  <dl class="stats">
    <div><dt>"Requests to answer"</dt><dd>"{counts.to_answer}"</dd></div>
    <div>
      <dt>"Rings to come back"</dt>
      <dd>"{counts.to_come_back}"</dd>
      if counts.overdue > 0 { <dd class="danger">"{counts.overdue} overdue"</dd> }
    </div>
    <div><dt>"Refunds to pay"</dt><dd>"{counts.to_pay}"</dd></div>
    <div><dt>"Kits to send"</dt><dd>"{counts.kits_to_send}"</dd></div>
    <div><dt>"Exchanges closed"</dt><dd>"{counts.exchanged}"</dd></div>
    <div><dt>"Refunds closed"</dt><dd>"{counts.refunded}"</dd></div>
  </dl>
}

view CaseCell(row: Case, field: Text) {
  match field {
    "customer" => <a class="row-link" href="/customers/{row.customer_id}">{row.customer}</a>
    "deal" => if row.deal is some(deal) { "{words.deal(deal.ring_size, deal.remedy)}" }
    "finger" => if row.deal is some(deal) { "{deal.finger.title()}" }
    "serial" => if row.serial is some(serial) { <span class="serial">{serial}</span> }
    "since" => {
      if row.status is :expected | :overdue and row.deal?.return_due is some(due) {
        {locale.date(due)}
      } else {
        <RelativeTime at={row.since} is_past={true}/>
      }
    }
    else => <span class="badge {badge(row.status).1}">{badge(row.status).0}</span>
  }
}
