import test_tabs { css }
import server/scenarios { kill, start, wait }
import ./helpers {
  ann_waiting, approving, customer_id, fill_file, history_of, joined, order_kit, race, request_for,
  signed_in, standing_of, try_kit,
}
import ./kit_answers
import ./main { play }
import ./reports

test "an address has up to 300 characters, and isn't blank" with scenarios {
  play(() => {
    ann = joined("ann")
    for address in ["", " \\n\\t", "\u{a0}\u{3000}", "ä".repeat(301)] {
      reply = ann.post("/_calls/kit_orders/place", "\{\"address\":\"{address}\"\}")
      expect reply.status() == 400 and reply.contains("postal address")
    }

    expect ann.send(Server.kit_orders.my_latest()) is none
    expect order_kit(ann, address: "ä".repeat(300)).value.address == "ä".repeat(300)
  })
}

test "one order waits at a time, until its customer withdraws it" with scenarios {
  play(() => {
    (ann, bo) = (joined("ann"), joined("bo"))
    withdrawing = Server.kit_orders.withdraw(order_kit(ann))
    kill()
    start([])
    expect order_kit(ann) fails e and e.message.starts_with("You already have an order waiting.")
    expect bo.send(withdrawing) fails e and e.kind is :not_found

    _ = order_kit(bo, address: "Torikatu 2, Oulu")
    expect bo.send(withdrawing) fails e and e.code == "changed_elsewhere"
    ann.send(withdrawing)
    expect standing_of(ann) is :withdrawn(_) and standing_of(bo) is :waiting

    // The same call, arriving late, doesn't withdraw a newer order to the same address.
    _ = order_kit(ann)
    expect ann.send(withdrawing) fails e and e.message == "That order has been withdrawn."
    expect standing_of(ann) is :waiting and history_of("ann").size == 3
  })
}

test "of two orders that a customer places together, one is taken" with scenarios {
  play(() => {
    ann = joined("ann")
    ordering = Server.kit_orders.place("Torikatu 2, Oulu")
    race([ann.new_call(ordering), ann.new_call(ordering)], replies => {
      expect replies.map(it => it.status()).sorted() == [200, 400] and history_of("ann").size == 1
    })
  })
}

test "an order neither holds up nor changes a request" with scenarios {
  play(() => {
    ann = ann_waiting()
    (asked, _) = (request_for(ann, "RING01").value, order_kit(ann))
    expect request_for(ann, "RING01").value == asked
    signed_in("admin").send(approving(ann, "RING01", "RING02"))
    expect standing_of(ann) is :waiting
  })
}

test "a file that's nearly full takes a whole entry or none, and always a withdrawal"
    with scenarios {
  set_time_limit(5m)
  play(() => {
    ann = joined("ann")
    order = order_kit(ann)
    fill_file(ann, from: 1, to: 998)
    expect try_kit(ann, [(8, :tight), (9, :good), (10, :loose)]) fails e
      and e.message.contains("saved none")
    expect history_of("ann").size == 998 and ann.send(Server.reports.mine()).is_empty()

    expect try_kit(ann, [(9, :good), (10, :loose)]) == 2 and history_of("ann").size == 1_000
    ann.send(Server.kit_orders.withdraw(order))
    expect order_kit(ann) fails e and e.message.contains("Your file is full")

    // Marks that are skipped need no room.
    expect try_kit(ann, [(9, :good), (10, :loose)]) == 0 and history_of("ann").size == 1_001
  })
}

// ## Through the page

test "a customer orders a kit, and withdraws the order" with scenarios, test_tabs {
  play(() => {
    ann = joined("ann")
    tab = ann.open_tab("/kit")
    tab.click("Order a kit")
    tab.type("Postal address", each(" ", "a".repeat(301)))
    tab.click("Order")
    expect tab.is_visible("Give a postal address, in up to 300 characters.")

    tab.type("Postal address", "Kirkkokatu 1, Oulu")
    tab.set_network(each(:ok, :lost_reply(1)))
    tab.click("Order")
    wait(30s)
    expect tab.is_visible("A sizing kit is waiting to be sent") and tab.count(css("dialog")) == 0
    expect tab.texts(css(".address")) == ["Kirkkokatu 1, Oulu"]
      and not tab.is_visible("Order a kit")

    tab.click("Withdraw the order")
    expect standing_of(ann) is :withdrawn(_) and history_of("ann").size == 2
    expect tab.is_enabled("Order a kit")
  })
}

test "a customer sees how their latest order ended, and when" with scenarios, test_tabs {
  play(() => {
    (ann, id) = (joined("ann"), customer_id("ann"))
    ann.send(Server.kit_orders.withdraw(order_kit(ann)))
    wait(24h)
    (order, agent) = (order_kit(ann), signed_in("admin"))
    wait(24h)
    (caller, call, told) = each(
      (copy ann, Server.kit_orders.withdraw(order), "The kit order was withdrawn"),
      (copy agent, Server.kit_answers.record_sent(id, order), "A sizing kit was sent"),
      (copy agent, Server.kit_answers.decline(id, order, "No town."), "The kit order was declined"),
    )

    caller.send(call)
    tab = ann.open_tab("/kit")
    expect tab.is_visible("{told} on Mar 3, 2027") and tab.is_enabled("Order a kit")
    expect tab.is_visible("Ordered on Mar 2, 2027, to this address:")
    expect tab.is_visible("Reason: No town.") == told.ends_with("declined")
  })
}
