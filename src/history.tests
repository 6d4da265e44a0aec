import test_tabs { css }
import server/scenarios
import ../share/advice { Remedy }
import ../share/fingers { Finger }
import ./answers
import ./customers
import ./helpers {
  ann_waiting, approving, ask_for, customer_id, fill_file, history_of, invited, joined, open_file,
  registration_of, report_fit, reporting, request_for, signed_in, try_ring,
}
import ./main { play }
import ./reports
import ./requests
import ./returns
import ./rings

test "the history says who did each thing, newest first" with scenarios, test_tabs {
  play(() => {
    (ann, (mika, _), admin) = (ann_waiting(), invited("mika", :agent), signed_in("admin"))
    id = customer_id("ann")
    ann.send(Server.requests.withdraw("RING01", request_for(ann, "RING01")))
    ann.send(Server.requests.ask("RING01", :left_index, :exchange(11), "Hurry!"))
    mika.send(Server.answers.decline("RING01", request_for(ann, "RING01"), "No order."))
    ask_for(ann, "RING01", :exchange(11))
    admin.send(approving(ann, "RING01", "RING02"))
    mika.send(Server.returns.record("RING01"))
    mika.send(Server.customers.cross_out(id, 1))
    _ = ann.send(Server.rings.register("RING03", 6, :gold))
    admin.send(Server.customers.remove_ring(id, registration_of(ann, "RING03")))

    tab = open_file(mika, "ann")
    expect tab.count(css(".timeline li")) == 8
    tab.click("Show all 12")
    expect tab.texts(css(".timeline p")) == [
      "Admin removed the ring",
      "ann registered a size 6",
      "mika crossed out that size 8 was tight on the left index finger",
      "mika recorded the ring's return",
      "Admin approved an exchange for size 11",
      "ann asked for size 11",
      "mika declined the request: “No order.”",
      "ann asked for size 11: “Hurry!”",
      "ann withdrew the request",
      "ann asked for size 11",
      "ann reported that size 8 was tight on the left index finger",
      "ann registered a size 8",
    ]
  })
}

test "one account can't keep adding to the store, and its agent and others carry on"
    with scenarios {
  set_time_limit(5m)
  play(() => {
    (ann, agent) = (ann_waiting(), signed_in("admin"))
    fill_file(ann, from: 3, to: 1_000)
    for reply in [
      ann.post_call(Server.rings.register("RING02", 8, :silver)),
      ann.post_call(reporting(ann, "RING01", :right_ring, :tight)),
    ] {
      expect reply.status() == 400 and reply.contains("Your file is full")
    }

    agent.send(approving(ann, "RING01", "RING02"))
    agent.send(Server.returns.record("RING01"))
    try_ring(joined("bo"), "RING03", 8, :tight)
  })
}

test "a request can be withdrawn from a full file, but can't be made again" with scenarios {
  set_time_limit(5m)
  play(() => {
    (ann, agent) = (joined("ann"), signed_in("admin"))
    try_ring(ann, "RING01", 13, :tight)
    ask_for(ann, "RING01", :refund)
    fill_file(ann, from: 3, to: 1_000)
    on_screen = approving(ann, "RING01")
    expect history_of("ann").size == 1_000

    withdrawing = Server.requests.withdraw("RING01", request_for(ann, "RING01"))
    ann.send(withdrawing)
    expect agent.send(on_screen) fails e and e.message == "That request has been withdrawn."
    expect ann.send(withdrawing) fails e and e.message == "That request has been withdrawn."
    expect ask_for(ann, "RING01", :refund) fails e and e.message.contains("Your file is full")
    expect history_of("ann").size == 1_001
  })
}

test "there's room for the longest search on all ten fingers, with slips at each step"
    with scenarios {
  set_time_limit(5m)
  play(() => {
    (ann, agent) = (joined("ann"), signed_in("admin"))
    search: [Remedy] = [:exchange(10), :exchange(8), :exchange(7), :refund]
    for at, finger in Finger.all {
      _ = ann.send(Server.rings.register("RING{at}0", 6, :silver))
      for step, remedy in search {
        serial = "RING{at}{step}"
        report_fit(ann, serial, finger, :both)
        ann.send(Server.reports.take_back(ann.send(Server.reports.mine()).size))
        report_fit(ann, serial, finger, if step == 0 { :tight } else { :loose })

        asking = Server.requests.ask(serial, finger, remedy, "")
        ann.send(asking)
        agent.send(Server.answers.decline(serial, request_for(ann, serial), "No order."))
        ann.send(asking)
        agent.send(approving(ann, serial, "RING{at}{step + 1}"))
        agent.send(Server.returns.record(serial))
      }
    }

    expect history_of("ann").size == 330
  })
}
