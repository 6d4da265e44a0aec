// An agent answers a request on its card, in the customer's file.
import test_tabs { css }
import server/scenarios { becomes_true, checkpoint }
import ./helpers {
  ann_waiting, approving, ask_for, invited, joined, mail_since, open_file, report_fit, signed_in,
  stage_of, try_ring, type_serials,
}
import ./main { play }
import ./rings

test "an agent approves an exchange, and the customer's open page shows it"
    with scenarios, test_tabs {
  play(() => {
    hers = ann_waiting().open_tab("/rings/RING01")
    desk = open_file(signed_in("admin"), "ann")
    expect desk.texts(css(".task h2")) == ["Exchange size 8 for 11"]
    expect desk.texts(css(".task .possible b")) == ["9", "10", "11", "12", "13"]
    expect desk.texts(css(".task .suggested b")) == ["11"]
    type_serials(desk, 11, "RING01")
    desk.click("Approve the exchange")
    expect desk.is_visible("A ring with that serial number is already registered.")

    type_serials(desk, 11, "RING02")
    desk.click("Approve the exchange")
    expect desk.texts(css(".task h2")) == ["Waiting for RING01 to come back"]
    expect becomes_true(15s, () => hers.is_visible("Your exchange for size 11 is approved"))
  })
}

test "one slip in a replacement's serial number approves nothing" with scenarios, test_tabs {
  play(() => {
    ann = ann_waiting()
    desk = open_file(signed_in("admin"), "ann")
    since = checkpoint()
    type_serials(desk, 11, "RING02", again: "RING20")
    desk.click("Approve the exchange")
    expect desk.is_visible("The two serial numbers don't match. Check both against the ring.")
    expect mail_since(since) == [] and stage_of(ann, "RING01") is :requested(_)

    if each(true, false) {
      for serial in ["RING02", "RING20"] { _ = ann.send(Server.rings.register(serial, 8, :gold)) }
    } else {
      type_serials(desk, 11, "RING02", again: "ring-02")
      desk.click("Approve the exchange")
      expect stage_of(ann, "RING01") is :approved(outcome) and outcome.replacement == "RING02"
    }
  })
}

test "of two agents with the same request open, the slower is told what happened"
    with scenarios, test_tabs {
  play(() => {
    ann = joined("ann")
    try_ring(ann, "RING01", 8, :both)
    ask_for(ann, "RING01", :refund)
    mika = open_file(invited("mika", :agent).0, "ann")
    aino = open_file(invited("aino", :agent).0, "ann")
    aino.set_network(:late_request(2s))
    aino.click("Approve the refund")
    mika.click("Approve the refund")
    expect mika.is_visible("Approved")
    expect becomes_true(10s, () => aino.is_visible("That ring's refund has already been approved."))
    expect not aino.is_visible("Approved")
  })
}

test "an outdated request can only be declined, and the customer reads why"
    with scenarios, test_tabs {
  play(() => {
    ann = ann_waiting()
    try_ring(ann, "RING02", 11, :loose)
    desk = open_file(signed_in("admin"), "ann")
    expect desk.texts(css(".task button")) == ["Decline…"]
    desk.click("Decline…")
    desk.type("Reason", "You've found an 11 loose.")
    desk.click("Decline")
    expect desk.count(css(".task")) == 0
    expect ann.open_tab("/rings/RING01").texts(css("blockquote")) == ["You've found an 11 loose."]
  })
}

test "an agent is warned that an earlier ring hasn't come back" with scenarios, test_tabs {
  play(() => {
    (ann, agent) = (ann_waiting(), signed_in("admin"))
    agent.send(approving(ann, "RING01", "RING02"))
    report_fit(ann, "RING02", :left_index, :tight)
    ask_for(ann, "RING02", :exchange(13))
    desk = open_file(agent, "ann")
    expect desk.texts(css(".alert")) == ["They haven't sent back RING01 yet."]

    desk.click("Record the return of RING01")
    desk.click("It's here")
    expect desk.count(css(".alert")) == 0 and stage_of(ann, "RING01") is :returned(_, _)
  })
}
