// An agent's first screen, with the requests to answer, the rings to expect, the refunds to pay and
// the kits to send.
import locale
import extra/data_table { Column, Query }
import widgets/relative_time { RelativeTime }
import widgets/tabs
import ../../src/desk { Case, Counts, Status }
import ../../src/records { Tray }
import ./layout { Shell }
import ./words

data TrayWords { title: Str, date_heading: Str, if_empty: Str }

fn words_for(tray: Tray) -> TrayWords {
  match tray {
    :to_answer => TrayWords {
      title: "To answer",
      date_heading: "Asked",
      if_empty: "Every request has been answered.",
    }
    :to_come_back => TrayWords {
      title: "To come back",
      date_heading: "Due back",
      if_empty: "No rings are on their way back.",
    }
    :to_pay => TrayWords {
      title: "To pay",
      date_heading: "Returned",
      if_empty: "No refunds are waiting to be paid.",
    }
    :kits_to_send => TrayWords {
      title: "Kits to send",
      date_heading: "Ordered",
      if_empty: "No kits are waiting to be sent.",
    }
    :closed => TrayWords {
      title: "Closed",
      date_heading: "Completed",
      if_empty: "No case has been closed yet.",
    }
  }
}

table badge(status: Status) -> (Str, Literal) {
  :ready     => ("Ready", "primary")
  :outdated  => ("Outdated", "warning")
  :your_own  => ("Your own", "")
  :expected  => ("Expected", "")
  :overdue   => ("Overdue", "danger")
  :unpaid    => ("Not paid", "warning")
  :exchanged => ("Exchanged", "success")
  :refunded  => ("Refunded", "hue-2")
}

fn columns_for(tray: Tray) -> List<Column> {
  var columns: List<Column> = [data_table.column("customer", "Customer")]
  if tray is not :kits_to_send {
    columns.push(data_table.column("deal", "Request", has_data: false))
    columns.push(data_table.column("finger", "Finger", has_data: false))
    columns.push(data_table.column("deal.serial", "Ring", sortable: false))
  }

  columns.push(data_table.column("since", words_for(tray).date_heading))
  columns.push(data_table.column("status", "Status", sortable: false, cell_class: "card-top"))
  columns
}

view DeskScreen(
  edit tray: Tray = :to_answer,
  edit search: Text = "",
  edit sort: Text = "",
  edit page: Int = 1,
  edit page_size: Int = 25,
) at "/desk" in Shell {
  live counts = await Server.desk.counts()
  live found = await Server.desk.cases(@tray, Query {
    search: @search,
    sort: @sort,
    page: @page,
    page_size: @page_size,
  })

  live query = Query { search: @search, sort: @sort, page: @page, page_size: @page_size }
  live columns = columns_for(@tray)
  live table = data_table.table(
    @found.rows,
    row => row.deal?.serial else row.customer_id,  // A customer has one kit order waiting at most.
    @columns,
    @query,
    default_sort: if @tray is :closed { "-since" } else { "since" },
    server_total: @found.total,
    is_loading: @found.query != @query,
    on.query: (@search, _, @sort, @page, @page_size) = value.parts(),
  )

  <title>"Exchange desk"</title>
  <h1>"Exchange desk"</h1>
  <Figures counts={@counts}/>
  <div class="table-bar">
    <tabs.Tabs
      id="trays"
      aria-label="Trays"
      items={Tray.all}
      selected={@tray}
      on.select={(@tray, @sort, @page) = (value, "", 1)}
    >
      view label(item) { {words_for(item).title} }
    </tabs.Tabs>
    <data_table.Search
      table={@table}
      label={if @tray is :kits_to_send { "Name" } else { "Name or serial number" }}
    />
  </div>
  <tabs.Panel id="trays" class="stack">
    <data_table.Table
      table={@table}
      label={words_for(@tray).title}
      empty={words_for(@tray).if_empty}
    >
      view cell(row, field) { <CaseCell row={row} field={field}/> }
    </data_table.Table>
    <data_table.Footer table={@table}/>
  </tabs.Panel>
}

view Figures(counts: Counts) {
  <dl class="stats">
    <div><dt>"Requests to answer"</dt><dd>"{counts.to_answer}"</dd></div>
    <div>
      <dt>"Rings to come back"</dt>
      <dd>"{counts.to_come_back}"</dd>
      if counts.overdue > 0 { <dd class="danger">"{counts.overdue} overdue"</dd> }
    </div>
    <div><dt>"Refunds to pay"</dt><dd>"{counts.to_pay}"</dd></div>
    <div><dt>"Kits to send"</dt><dd>"{counts.kits_to_send}"</dd></div>
    <div><dt>"Exchanges closed"</dt><dd>"{counts.exchanged}"</dd></div>
    <div><dt>"Refunds closed"</dt><dd>"{counts.refunded}"</dd></div>
  </dl>
}

view CaseCell(row: Case, field: Text) {
  match field {
    "customer" => <a class="row-link" href="/customers/{row.customer_id}">{row.customer}</a>
    "deal" => if row.deal is some(deal) { "{words.deal(deal.ring_size, deal.remedy)}" }
    "finger" => if row.deal is some(deal) { "{deal.finger.title()}" }
    "deal.serial" => if row.deal is some(deal) { <span class="serial">{deal.serial}</span> }
    "since" => {
      if row.status is :expected | :overdue and row.deal?.return_due is some(due) {
        {locale.date(due)}
      } else {
        <RelativeTime at={row.since} is_past={true}/>
      }
    }
    else => {
      (label, color) = badge(row.status)
      <span class="badge {color}">{label}</span>
    }
  }
}
