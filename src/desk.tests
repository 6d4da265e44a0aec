import calls { Seen }
import test_tabs { BrowserTab, css }
import server/scenarios { wait }
import ./helpers {
  ann_waiting, approving, ask_for, customer_id, history_of, invited, joined, order_kit, report_fit,
  signed_in, try_kit, try_ring,
}
import ./kit_answers
import ./kit_orders { Order }
import ./main { play }
import ./payments
import ./people
import ./returns

fn column(tab: BrowserTab, position: Int) -> List<Text> {
  tab.texts(css("tbody td:nth-child({position})"))
}

// Someone whose size 9 was both tight and loose, and who has asked for a refund.
fn refund_waiting(name: Str, serial: Str) -> scenarios.TestClient {
  customer = joined(name)
  try_ring(customer, serial, 9, :both)
  ask_for(customer, serial, :refund)
  customer
}

test "an agent starts at the desk, and a customer can't open it" with scenarios, test_tabs {
  play(() => {
    tab = signed_in("admin").open_tab("/")
    expect tab.address() == "/desk" and tab.is_visible("Every request has been answered.")
    expect tab.texts(css(".stats dd")) == ["0", "0", "0", "0", "0", "0"]

    ann = joined("ann")
    expect not ann.open_tab("/").is_visible("Desk")
    expect ann.send(Server.desk.cases(:to_answer, Query {})) fails e and e.kind is :forbidden
  })
}

test "requests are listed with the oldest first, and can be searched and sorted"
    with scenarios, test_tabs {
  play(() => {
    (_, ann, admin) = (refund_waiting("zoe", "RING09"), ann_waiting(), signed_in("admin"))
    try_ring(ann, "RING02", 10, :loose)
    try_ring(admin, "RING03", 12, :loose)
    ask_for(admin, "RING03", :exchange(9))

    tab = admin.open_tab("/desk")
    expect column(tab, 1) == ["zoe", "ann", "Admin"]
    expect column(tab, 2) == ["Refund size 9", "Exchange size 8 for 11", "Exchange size 12 for 9"]
    expect column(tab, 3).all(finger => finger == "Left index finger")
    expect column(tab, 6) == ["Ready", "Outdated", "Your own"]

    tab.click("Customer")
    expect column(tab, 1) == ["Admin", "ann", "zoe"]
    tab.type("Name or serial number", "ring09")
    wait(1s)
    expect column(tab, 1) == ["zoe"]
    tab.click("zoe")
    expect tab.is_enabled("Approve the refund")
  })
}

test "a request is shown as outdated on any page, and an approved one never is" with scenarios {
  play(() => {
    (_, ann, agent) = (refund_waiting("zoe", "RING09"), ann_waiting(), signed_in("admin"))
    try_ring(ann, "RING02", 11, :loose)
    ask_for(ann, "RING02", :exchange(10))
    for page, status in [Status.ready, :outdated, :ready] {
      found = agent.send(Server.desk.cases(:to_answer, Query { page: page + 1, page_size: 1 }))
      expect found.rows.map(it => it.status) == [status]
    }

    agent.send(approving(ann, "RING02", "RING03"))
    report_fit(ann, "RING03", :left_index, :loose)
    away = agent.send(Server.desk.cases(:to_come_back, Query {}))
    expect away.rows.map(it => it.status) == [:expected]
  })
}

test "an outdated request is shown as that on every desk, even its own customer's"
    with scenarios, test_tabs {
  play(() => {
    agents = [invited("mika", :agent).0, signed_in("admin")]
    mika = agents[0]
    try_ring(mika, "RING01", 8, :tight)
    ask_for(mika, "RING01", :exchange(11))
    expect agents.map(agent => column(agent.open_tab("/desk"), 6)) == [["Your own"], ["Ready"]]

    _ = try_kit(mika, [(11, :loose)])
    expect agents.map(agent => column(agent.open_tab("/desk"), 6)) == [["Outdated"], ["Outdated"]]
  })
}

test "a refund is still ready once the ring has fitted another finger, and its customer is disabled"
    with scenarios, test_tabs {
  play(() => {
    (ann, admin) = (refund_waiting("ann", "RING01"), signed_in("admin"))
    report_fit(ann, "RING01", :right_index, :good)
    admin.send(Server.people.set_disabled(customer_id("ann"), true))

    tab = admin.open_tab("/desk")
    expect column(tab, 6) == ["Ready"]
    tab.click("ann")
    tab.click("Approve the refund")
    expect history_of("ann")[0] == :approved(:refund)
  })
}

test "each case moves through the trays, and the figures follow" with scenarios, test_tabs {
  play(() => {
    (ann, agent) = (ann_waiting(), signed_in("admin"))
    agent.send(approving(ann, "RING01", "RING02"))
    agent.send(Server.returns.record("RING01"))
    for name in ["bo", "cy", "di", "ed", "flo"] {
      serial = "RING{name.upper_ascii()}"
      agent.send(approving(refund_waiting(name, serial), serial))
    }

    for serial in ["RINGCY", "RINGBO"] { agent.send(Server.returns.record(serial)) }
    tab = agent.open_tab("/desk")
    expect tab.texts(css(".stats dd")) == ["0", "3", "2", "0", "1", "0"]
    tab.click("To come back")
    expect column(tab, 4) == ["RINGDI", "RINGED", "RINGFLO"]
    tab.click("To pay")
    expect column(tab, 1) == ["cy", "bo"] and column(tab, 6) == ["Not paid", "Not paid"]
    tab.click("Closed")
    expect column(tab, 1) == ["ann"] and column(tab, 6) == ["Exchanged"]

    // A refund is closed when it's paid, whichever ring came back first.
    for serial in ["RINGBO", "RINGCY"] { agent.send(Server.payments.record(serial)) }
    tab.reload()
    expect tab.texts(css(".stats dd")) == ["0", "3", "0", "0", "1", "2"]
    expect column(tab, 1) == ["cy", "bo", "ann"]
    expect column(tab, 6) == ["Refunded", "Refunded", "Exchanged"]
  })
}

test "a refund that nobody has paid isn't closed when its ring comes back" with scenarios {
  play(() => {
    agent = signed_in("admin")
    agent.send(approving(refund_waiting("ann", "RING01"), "RING01"))
    agent.send(Server.returns.record("RING01"))
    expect agent.send(Server.desk.cases(:closed, Query {})).rows.map(it => it.status) == []
    expect agent.send(Server.desk.counts()).refunded == 0
  })
}

test "a ring is overdue after its last day in Helsinki, and is still taken"
    with scenarios, test_tabs {
  play(() => {
    signed_in("admin").send(approving(ann_waiting(), "RING01", "RING02"))

    // That was at 09:00 UTC on March 1. March 31 ends at 21:00 UTC, in Finland's summer time.
    wait(731h)
    tab = signed_in("admin").open_tab("/desk?tray=to_come_back")
    expect column(tab, 5) == ["Mar 31, 2027"] and column(tab, 6) == ["Expected"]
    tab.click("ann")
    expect not tab.is_visible("Overdue")

    wait(2h)
    tab.visit("/desk?tray=to_come_back")
    expect column(tab, 6) == ["Overdue"] and tab.is_visible("1 overdue")
    tab.click("ann")
    expect tab.is_visible("Overdue")
    tab.click("Record the return of RING01")
    tab.click("It's here")
    expect tab.is_visible("Exchanged and returned")
  })
}

test "kit orders wait in their own tray, oldest first, and can be searched by name"
    with scenarios, test_tabs {
  play(() => {
    (ann, zoe, agent) = (ann_waiting(), joined("zoe"), signed_in("admin"))
    ann.send(Server.kit_orders.withdraw(order_kit(ann)))
    var orders = List<Seen<Order>>()
    for customer in [zoe, copy agent, ann] {
      wait(1m)
      orders.push(order_kit(customer))
    }

    tab = agent.open_tab("/desk")
    expect tab.texts(css(".stats dd")) == ["1", "0", "0", "3", "0", "0"]
    expect column(tab, 1) == ["ann"]
    tab.click("Kits to send")
    expect column(tab, 1) == ["zoe", "Admin", "ann"]
    expect column(tab, 3) == ["Ready", "Your own", "Ready"]
    tab.type("Name", "ZO")
    wait(1s)
    expect column(tab, 1) == ["zoe"]

    agent.send(Server.kit_answers.record_sent(customer_id("zoe"), orders[0]))
    agent.send(Server.kit_answers.decline(customer_id("ann"), orders[2], "No."))
    agent.send(Server.kit_orders.withdraw(orders[1]))
    emptied = agent.open_tab("/desk?tray=kits_to_send")
    expect emptied.is_visible("No kits are waiting to be sent.")
    expect emptied.texts(css(".stats dd")) == ["1", "0", "0", "0", "0", "0"]
    expect agent.send(Server.desk.cases(:closed, Query {})).rows.is_empty()
  })
}
