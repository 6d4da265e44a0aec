import test_tabs { css }
import server/scenarios
import ./helpers {
  ann_waiting, approving, customer_id, invited, joined, open_file, registration_of, report_fit,
  signed_in, try_ring,
}
import ./main { play }

test "an agent sees a customer's rings and reports, and can cross out any"
    with scenarios, test_tabs {
  play(() => {
    (ann, agent) = (ann_waiting(), signed_in("admin"))
    try_ring(joined("bo"), "RING09", 12, :both)
    agent.send(approving(ann, "RING01", "RING02"))
    report_fit(ann, "RING02", :left_index, :loose)

    tab = open_file(agent, "ann")
    expect tab.is_visible("ann@example.com")
    expect tab.texts(css(".ring-rows small"))
      == ["RING02 · sent for RING01", "RING01 · registered by the customer"]
    expect tab.texts(css(".scale figcaption")) == ["Sizes 9 and 10 are still possible"]

    tab.click("Cross out: Size 8 was tight")
    tab.click("Cross out")
    expect tab.texts(css(".scale figcaption")) == ["Sizes 6 to 10 are still possible"]
  })
}

test "an agent frees a serial number that the wrong person has registered" with scenarios {
  play(() => {
    (ann, bo, agent) = (joined("ann"), joined("bo"), signed_in("admin"))
    try_ring(bo, "RING01", 8, :tight)
    removing = Server.customers.remove_ring(customer_id("bo"), registration_of(bo, "RING01"))
    agent.send(Server.customers.cross_out(customer_id("bo"), 1))
    agent.send(removing)
    _ = ann.send(Server.rings.register("RING01", 9, :gold))
    expect agent.send(removing) fails e and e.message == "This customer no longer has that ring."
    expect ann.send(Server.reports.mine()).is_empty()
  })
}

test "an agent can read their own file, but can't act on it" with scenarios, test_tabs {
  play(() => {
    (mika, id) = invited("mika", :agent)
    try_ring(mika, "RING01", 8, :tight)
    tab = open_file(mika, "mika")
    expect tab.is_visible("Size 8 was tight") and tab.count(css("main button")) == 0
    for call in [
      Server.customers.cross_out(id, 1),
      Server.customers.remove_ring(id, registration_of(mika, "RING01")),
    ] {
      expect mika.send(call) fails e and e.kind is :forbidden
    }
  })
}

test "a customer can't open a file, even their own" with scenarios {
  play(() => {
    ann = joined("ann")
    expect ann.send(Server.customers.file(customer_id("ann"))) fails e and e.kind is :forbidden
    expect signed_in("admin").send(Server.customers.file("nobody")) fails e and e.kind is :not_found
  })
}
