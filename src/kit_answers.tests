import test_tabs { css }
import server/scenarios { checkpoint, wait }
import ./desk
import ./helpers {
  customer_id, history_of, invited, joined, mail_since, open_file, order_kit, order_of, race,
  signed_in, standing_of,
}
import ./main { play }

test "an answer is final, and the customer can then order again" with scenarios {
  play(() => {
    (ann, agent, id) = (joined("ann"), signed_in("admin"), customer_id("ann"))
    order = order_kit(ann)
    (sending, declining) =
      (Server.kit_answers.record_sent(id, order), Server.kit_answers.decline(id, order, "No."))
    (answer, refusal) = each(
      (copy sending, "That order has already been recorded as sent."),
      (copy declining, "That order has already been declined."),
    )

    agent.send(answer)
    _ = order_kit(ann)
    expect agent.send(sending) fails e and e.message == refusal
    expect agent.send(declining) fails e and e.message == refusal
    expect ann.send(Server.kit_orders.withdraw(order)) fails e and e.message == refusal
    expect standing_of(ann) is :waiting and history_of("ann").size == 3
  })
}

test "of two agents who answer together, one succeeds and the other is told why" with scenarios {
  play(() => {
    (ann, id) = (joined("ann"), customer_id("ann"))
    (mika, aino) = (invited("mika", :agent).0, invited("aino", :agent).0)
    first = order_kit(ann)
    ann.send(Server.kit_orders.withdraw(first))
    second = order_kit(ann, address: "Torikatu 2, Oulu")
    expect mika.send(Server.kit_answers.record_sent(id, first)) fails e
      and e.message == "That order has been withdrawn."

    expect mika.send(Server.desk.counts()).kits_to_send == 1
    wait(20s)
    since = checkpoint()
    rivals = [
      mika.new_call(Server.kit_answers.record_sent(id, second)),
      aino.new_call(Server.kit_answers.decline(id, second, "We've run out.")),
    ]

    race(rivals, replies => {
      if standing_of(ann) is :sent(_) {
        expect replies[0].status() == 200 and replies[1].contains("already been recorded as sent")
      } else {
        expect replies[1].status() == 200 and replies[0].contains("already been declined")
      }

      expect mika.send(Server.desk.counts()).kits_to_send == 0
      expect mail_since(since).map(it => it.to) == ["ann@example.com"]
      expect history_of("ann").size == 4
    })
  })
}

test "an order is either sent or withdrawn, if both are tried together" with scenarios {
  play(() => {
    (ann, agent, id) = (joined("ann"), signed_in("admin"), customer_id("ann"))
    order = order_kit(ann)
    rivals = [
      agent.new_call(Server.kit_answers.record_sent(id, order)),
      ann.new_call(Server.kit_orders.withdraw(order)),
    ]

    race(rivals, replies => {
      is_sent = standing_of(ann) is :sent(_)
      expect replies.map(it => it.status()) == if is_sent { [200, 400] } else { [400, 200] }
    })
  })
}

test "an order is answered once, even if the server crashes or its disk fails" with scenarios {
  play(() => {
    ann = joined("ann")
    sending = Server.kit_answers.record_sent(customer_id("ann"), order_kit(ann))
    same_call = signed_in("admin").with_header("idempotency-key", "kit")
    _ = simulate(() => same_call.post_call(sending))
    same_call.send(sending)
    expect standing_of(ann) is :sent(_) and history_of("ann").size == 2
  })
}

test "only another agent answers an order" with scenarios {
  play(() => {
    ((mika, id), ann) = (invited("mika", :agent), joined("ann"))
    order = order_kit(mika)
    answer =
      each(Server.kit_answers.record_sent(id, order), Server.kit_answers.decline(id, order, "No."))
    for caller in [mika, ann] { expect caller.send(answer) fails e and e.kind is :forbidden }

    signed_in("admin").send(answer)
  })
}

// ## Through the page

test "an agent goes from the tray to the file, and answers each order" with scenarios, test_tabs {
  play(() => {
    ann = joined("ann")
    ann.send(Server.kit_orders.withdraw(order_kit(ann)))
    _ = order_kit(ann, address: "Torikatu 2")
    tab = invited("mika", :agent).0.open_tab("/desk?tray=kits_to_send")
    tab.click("ann")
    expect tab.texts(css(".address")) == ["Torikatu 2"] and tab.count(css(".alert")) == 0
    tab.click("Decline the order…")
    tab.type("Reason", "Which town?")
    tab.click("Decline")
    expect standing_of(ann) is :declined(reason, _) and reason == "Which town?"
    expect tab.count(css(".task, dialog")) == 0

    _ = order_kit(ann, address: "Torikatu 2, Oulu")
    tab.reload()
    tab.click("Record the kit as sent")
    tab.click("Cancel")
    expect standing_of(ann) is :waiting
    tab.click("Record the kit as sent")
    tab.click("It's posted")
    expect tab.is_visible("A sizing kit was sent on Mar 1, 2027")
    expect tab.count(css(".task, dialog, .alert")) == 0
    expect tab.texts(css(".timeline p")) == [
      "mika recorded the kit as sent",
      "ann ordered a sizing kit",
      "mika declined the order for a kit: “Which town?”",
      "ann ordered a sizing kit",
      "ann withdrew the order for a kit",
      "ann ordered a sizing kit",
    ]
  })
}

test "an agent's answer doesn't pass to an order that has replaced the one that they saw"
    with scenarios, test_tabs {
  play(() => {
    (ann, is_confirming) = (joined("ann"), each(false, true))
    first = order_kit(ann)
    tab = open_file(invited("mika", :agent).0, "ann")
    if is_confirming { tab.click("Record the kit as sent") }
    ann.send(Server.kit_orders.withdraw(first))
    wait(each(0s, 20s))  // By then, his page has heard of it.
    _ = order_kit(ann, address: "Torikatu 2, Oulu")
    wait(each(0s, 20s))
    if not is_confirming { tab.click("Record the kit as sent") }
    tab.click("It's posted")
    expect standing_of(ann) is :waiting and tab.count(css("dialog .form-error")) == 1

    if is_confirming {
      expect tab.is_visible("That order has been withdrawn.")
      tab.click("It's posted")
      expect standing_of(ann) is :waiting and tab.is_visible("That order has been withdrawn.")
    }
  })
}

test "the dialog that declines an order keeps to it, even once another has replaced it"
    with scenarios, test_tabs {
  play(() => {
    ann = joined("ann")
    first = order_kit(ann)
    tab = open_file(signed_in("admin"), "ann")
    tab.click("Decline the order…")
    tab.type("Reason", "We've run out.")
    ann.send(Server.kit_orders.withdraw(first))
    _ = order_kit(ann, address: "Torikatu 2, Oulu")
    wait(20s)
    expect tab.texts(css(".address")) == ["Torikatu 2, Oulu"]
    expect tab.texts(css("dialog blockquote")) == ["Kirkkokatu 1, Oulu"]

    for _ in 0..2 {
      tab.click("Decline")
      expect tab.is_visible("That order has been withdrawn.") and standing_of(ann) is :waiting
    }
  })
}

test "an agent who is still declining is told that another has sent the kit"
    with scenarios, test_tabs {
  play(() => {
    (ann, id) = (joined("ann"), customer_id("ann"))
    order = order_kit(ann)
    tab = open_file(invited("aino", :agent).0, "ann")
    tab.click("Decline the order…")
    tab.type("Reason", "We've run out.")
    signed_in("admin").send(Server.kit_answers.record_sent(id, order))
    wait(each(0s, 20s))
    tab.click("Decline")
    expect tab.is_visible("That order has already been recorded as sent.")
  })
}

test "an agent can't answer their own order, and another sees when their earlier kits were sent"
    with scenarios, test_tabs {
  play(() => {
    ((mika, id), (aino, _)) = (invited("mika", :agent), invited("aino", :agent))
    _ = order_kit(mika)
    own = open_file(mika, "mika")
    expect own.is_visible("Kirkkokatu 1, Oulu") and own.count(css("main button")) == 0
    own.close()

    for told in [
      "An earlier kit was sent on Mar 2, 2027.",
      "Earlier kits were sent on Mar 2, 2027 and Mar 3, 2027.",
    ] {
      wait(24h)
      aino.send(Server.kit_answers.record_sent(id, order_of(mika)))
      _ = order_kit(mika)
      tab = open_file(aino, "mika")
      expect tab.texts(css(".task .alert")) == [told]
      tab.close()
    }
  })
}
