import test_tabs { css }
import extra/data_table { Query }
import server/scenarios { TestClient, checkpoint, kill, start, wait }
import ./desk { Status }
import ./helpers {
  approving, ask_for, history_of, invited, joined, mail_since, open_file, race, report_fit,
  reporting, signed_in, stage_of, try_ring,
}
import ./main { play }
import ./records { Tray }
import ./reports
import ./requests
import ./returns
import ./rings

// Their size 13, RING01, is tight, and the admin approves its refund.
fn approve_refund(customer: TestClient) {
  try_ring(customer, "RING01", 13, :tight)
  ask_for(customer, "RING01", :refund)
  signed_in("admin").send(approving(customer, "RING01"))
}

// Ann's RING01 is back, and waits for its refund to be paid.
fn ann_owed() -> TestClient {
  ann = joined("ann")
  approve_refund(ann)
  signed_in("admin").send(Server.returns.record("RING01"))
  ann
}

fn cases_in(tray: Tray) -> List<(Text?, Status)> {
  signed_in("admin")
    .send(Server.desk.cases(tray, Query {})).rows
    .map(it => (it.deal?.serial, it.status))
}

// How many refunds the desk counts as waiting to be paid, and as closed.
fn refund_counts() -> (Int, Int) {
  counts = signed_in("admin").send(Server.desk.counts())
  (counts.to_pay, counts.refunded)
}

test "a refund waits in To pay from its ring's return, through a restart" with scenarios {
  play(() => {
    (ann, (mika, _), paying) =
      (joined("ann"), invited("mika", :agent), Server.payments.record("RING01"))
    approve_refund(ann)
    expect mika.send(paying) fails e and e.message == "A refund isn't paid until its ring is back."
    expect cases_in(:to_pay) == []

    mika.send(Server.returns.record("RING01"))
    kill()
    start([])
    expect cases_in(:to_pay) == [("RING01", :unpaid)] and cases_in(:closed) == []
    expect refund_counts() == (1, 0)
  })
}

test "of two agents who record a payment together, one succeeds and the other is told"
    with scenarios {
  play(() => {
    (_, agents) = (ann_owed(), ["mika", "aino"].map(name => invited(name, :agent).0))
    wait(20s)
    since = checkpoint()
    race(agents.map(agent => agent.new_call(Server.payments.record("RING01"))), replies => {
      expect replies.map(it => it.status()).sorted() == [200, 400]
      expect replies.count(it => it.contains("payment has already been recorded")) == 1
      expect cases_in(:to_pay) == [] and cases_in(:closed) == [("RING01", :refunded)]
      expect refund_counts() == (0, 1) and history_of("ann").count(it => it is :paid) == 1
      expect mail_since(since).map(it => (it.to, Text(it.text.lines()[0])))
        == [("ann@example.com", "We've paid your refund for ring RING01.")]
    })
  })
}

test "a payment is recorded once, even if the server crashes or its disk fails" with scenarios {
  play(() => {
    (_, paying) = (ann_owed(), Server.payments.record("RING01"))
    same_call = signed_in("admin").with_header("idempotency-key", "payment")
    _ = simulate(() => same_call.post_call(paying))
    same_call.send(paying)
    expect refund_counts() == (0, 1) and history_of("ann").count(it => it is :paid) == 1
  })
}

test "a ring whose refund is paid can't lead to anything more" with scenarios {
  play(() => {
    (ann, agent) = (ann_owed(), signed_in("admin"))
    agent.send(Server.payments.record("RING01"))
    expect agent.send(Server.returns.record("RING01")) fails e
      and e.message == "That ring's return has already been recorded."
    for call in [
      Server.requests.ask("RING01", :left_index, :refund, ""),
      reporting(ann, "RING01", :left_index, :good),
      Server.reports.take_back(1),
    ] {
      expect ann.send(call) fails e and e.message == "That ring's refund has already been approved."
    }

    expect not ann.send(Server.rings.one("RING01")).is_removable
  })
}

test "only another agent records a payment" with scenarios, test_tabs {
  play(() => {
    (mika, aino) = (invited("mika", :agent).0, invited("aino", :agent).0)
    approve_refund(mika)
    aino.send(Server.returns.record("RING01"))
    expect open_file(mika, "mika").count(css("main button")) == 0

    paying = Server.payments.record("RING01")
    for caller in [copy mika, joined("ann")] {
      expect caller.send(paying) fails e and e.kind is :forbidden
    }

    aino.send(paying)
    expect stage_of(mika, "RING01") is :paid(_, _, _)
  })
}

// ## Through the page

test "a customer's page says whether their refund is paid, and when" with scenarios, test_tabs {
  play(() => {
    ann = ann_owed()
    tab = ann.open_tab("/")
    expect tab.texts(css(".badge")) == ["Returned, refund not paid yet"]
    tab.click("Silver, size 13")
    expect tab.has_text(css(".progress"), "Your refund isn't paid yet.")
    expect tab.texts(css(".steps [aria-current] strong")) == ["Refund paid"]

    tab.close()
    wait(48h)
    signed_in("admin").send(Server.payments.record("RING01"))
    later = ann.open_tab("/")
    expect later.texts(css(".badge")) == ["Refund paid on Mar 3, 2027"]
    later.click("Silver, size 13")
    expect later.texts(css(".progress p")) == ["We paid your refund on Mar 3, 2027."]
    expect later.texts(css(".steps small"))
      == ["Mar 1, 2027", "Mar 1, 2027", "Mar 1, 2027", "Mar 3, 2027"]
    expect later.count(css(".hands")) == 0
  })
}

test "an agent goes from To pay to the file, and records the payment after confirming"
    with scenarios, test_tabs {
  play(() => {
    (_, tab) = (ann_owed(), invited("mika", :agent).0.open_tab("/desk"))
    tab.click("To pay")
    tab.click("ann")
    expect tab.texts(css(".task h2")) == ["Pay the refund for RING01"]
    expect tab.count(css(".alert")) == 0
    tab.click("Record the payment for RING01")
    tab.click("Cancel")
    expect refund_counts() == (1, 0)

    tab.click("Record the payment for RING01")
    tab.click("It's paid")
    expect refund_counts() == (0, 1) and tab.count(css(".task, dialog")) == 0
    expect tab.texts(css(".timeline p"))[0] == "mika recorded the refund's payment"
  })
}

test "an agent who is still confirming is told that another has recorded the payment"
    with scenarios, test_tabs {
  play(() => {
    (_, tab) = (ann_owed(), open_file(invited("aino", :agent).0, "ann"))
    tab.click("Record the payment for RING01")
    signed_in("admin").send(Server.payments.record("RING01"))
    wait(each(0s, 20s))  // By then, her page has heard of it.
    tab.click("It's paid")
    expect tab.is_visible("That refund's payment has already been recorded.")
    expect not tab.is_visible("Payment recorded")
  })
}

test "a refund is in To pay even if the agent never hears that its return was recorded"
    with scenarios, test_tabs {
  play(() => {
    approve_refund(joined("ann"))
    tab = open_file(signed_in("admin"), "ann")
    tab.click("Record the return of RING01")
    tab.set_network(:lost_reply(1_000))
    tab.click("It's here")
    wait(2m)
    expect cases_in(:to_pay) == [("RING01", :unpaid)]
  })
}

test "an agent is warned of a ring that's still owed, whose exchange needs no payment"
    with scenarios, test_tabs {
  play(() => {
    (bo, agent) = (joined("bo"), signed_in("admin"))
    try_ring(bo, "RING01", 12, :tight)
    ask_for(bo, "RING01", :exchange(13))
    agent.send(approving(bo, "RING01", "RING02"))
    report_fit(bo, "RING02", :left_index, :tight)
    ask_for(bo, "RING02", :refund)
    agent.send(approving(bo, "RING02"))
    agent.send(Server.returns.record("RING02"))

    tab = open_file(agent, "bo")
    expect tab.texts(css(`[aria-label="Refund of RING02"] .alert`))
      == ["They haven't sent back RING01 yet."]
    tab.click("Record the payment for RING02")
    tab.click("It's paid")

    tab.click("Record the return of RING01")
    tab.click("It's here")
    expect tab.count(css(".task")) == 0 and cases_in(:to_pay) == []
    expect cases_in(:closed) == [("RING01", :exchanged), ("RING02", :refunded)]
    expect agent.send(Server.payments.record("RING01")) fails e
      and e.message == "That ring has no approved refund, so there's nothing to pay."
  })
}
