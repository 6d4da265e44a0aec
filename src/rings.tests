import test_tabs { css }
import server/scenarios { anonymous, kill, start }
import ./answers
import ./customers
import ./helpers {
  ann_waiting, approving, customer_id, joined, registration_of, request_for, signed_in, try_ring,
}
import ./main { play }
import ./reports

test "a customer registers a ring, and is told what's wrong with its serial number"
    with scenarios, test_tabs {
  play(() => {
    tab = joined("ann").open_tab("/")
    expect tab.is_visible("Register your ring")
    tab.click("Register a ring")
    tab.type("Serial number", "ab1")
    tab.click("Size 9")
    tab.click("Gold")
    tab.click("Register")
    expect tab.is_visible("A serial number has 6 to 16 letters and digits.")

    tab.type("Serial number", "ab12-cd34")
    tab.click("Register")
    expect tab.is_visible("Gold, size 9") and tab.texts(css(".serial")) == ["AB12CD34"]
  })
}

test "a ring can't be registered twice, however its number is spelled" with scenarios {
  play(() => {
    (ann, bo) = (joined("ann"), joined("bo"))
    _ = ann.send(Server.rings.register("AB12CD", 8, :silver))
    for customer in [copy ann, copy bo] {
      expect customer.send(Server.rings.register("ab-12 cd", 9, :gold)) fails e
        and e.message == "A ring with that serial number is already registered."
    }

    expect bo.send(Server.rings.mine()).is_empty()
    expect anonymous().send(Server.rings.mine()) fails e and e.kind is :signed_out
  })
}

test "a ring is registered once, even if that's sent again after a restart" with scenarios {
  play(() => {
    ann = joined("ann")
    same_call = ann.with_header("idempotency-key", "k1")
    _ = same_call.send(Server.rings.register("AB12CD", 8, :silver))
    kill()
    start([])
    expect same_call.send(Server.rings.register("AB12CD", 8, :silver)) == "AB12CD"
    expect ann.send(Server.rings.mine()).size == 1
  })
}

test "a ring with the wrong size is removed once its reports are crossed out"
    with scenarios, test_tabs {
  play(() => {
    ann = joined("ann")
    try_ring(ann, "RING01", 8, :tight)
    expect not ann.open_tab("/rings/RING01").is_visible("Remove RING01")
    expect ann.send(Server.rings.remove(registration_of(ann, "RING01"))) fails e
      and e.message.contains("cross out")

    ann.send(Server.reports.take_back(1))
    expect joined("bo").send(Server.rings.remove(registration_of(ann, "RING01"))) fails e
      and e.kind is :not_found
    tab = ann.open_tab("/rings/RING01")
    tab.click("Remove RING01")
    tab.click(css("dialog .danger"))
    expect tab.is_visible("Register your ring")
    _ = ann.send(Server.rings.register("RING01", 9, :silver))
  })
}

test "a ring isn't removed while its request waits, even with no reports left" with scenarios {
  play(() => {
    (ann, agent) = (ann_waiting(), signed_in("admin"))
    ann.send(Server.reports.take_back(1))
    by_agent = Server.customers.remove_ring(customer_id("ann"), registration_of(ann, "RING01"))
    expect agent.send(by_agent) fails e and e.message == "That ring has a request."
    expect ann.send(Server.rings.remove(registration_of(ann, "RING01"))) fails e
      and e.message == "That ring has a request."

    agent.send(Server.answers.decline("RING01", request_for(ann, "RING01"), "No such order."))
    ann.send(Server.rings.remove(registration_of(ann, "RING01")))
  })
}

test "neither ring in an exchange can be removed, and so registered afresh" with scenarios {
  play(() => {
    ann = ann_waiting()
    signed_in("admin").send(approving(ann, "RING01", "RING02"))
    expect ann.send(Server.rings.remove(registration_of(ann, each("RING01", "RING02")))) fails e
      and e.message.contains("exchange")
  })
}
