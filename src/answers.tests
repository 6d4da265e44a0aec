import server/scenarios
import ./helpers {
  ann_waiting, approving, ask_for, joined, report_fit, reporting, request_for, signed_in, sizes_of,
  stage_of, try_ring,
}
import ./main { play }

test "exchanges close in on the size, and end in a refund when none is left" with scenarios {
  play(() => {
    (ann, agent) = (ann_waiting(), signed_in("admin"))
    agent.send(approving(ann, "RING01", "ring-02"))
    for (serial, size, next) in [("RING02", 10, "RING03"), ("RING03", 9, "RING04")] {
      report_fit(ann, serial, :left_index, :loose)
      ask_for(ann, serial, :exchange(size))
      agent.send(approving(ann, serial, next))
    }

    report_fit(ann, "RING04", :left_index, :loose)
    ask_for(ann, "RING04", :refund)
    agent.send(approving(ann, "RING04"))
    expect sizes_of(ann) == [8, 9, 10, 11]
    expect ann.send(Server.rings.mine()).all(ring => ring.stage is :approved(_))
  })
}

test "a replacement has the old ring's finish" with scenarios {
  play(() => {
    ann = joined("ann")
    _ = ann.send(Server.rings.register("RING01", 8, :copper))
    report_fit(ann, "RING01", :left_index, :tight)
    ask_for(ann, "RING01", :exchange(11))
    signed_in("admin").send(approving(ann, "RING01", "RING02"))
    expect ann.send(Server.rings.one("RING02")).finish is :copper
  })
}

test "a ring that's been exchanged can't lead to anything more" with scenarios {
  play(() => {
    (ann, agent) = (ann_waiting(), signed_in("admin"))
    seen = request_for(ann, "RING01")
    agent.send(approving(ann, "RING01", "RING02"))
    for (caller, call) in [
      (copy agent, Server.answers.approve("RING01", seen, "RING03", "RING03")),
      (copy agent, Server.answers.decline("RING01", seen, "No.")),
      (copy ann, Server.requests.withdraw("RING01", seen)),
      (copy ann, Server.requests.ask("RING01", :left_index, :exchange(11), "")),
      (copy ann, reporting(ann, "RING01", :left_index, :both)),
      (copy ann, Server.reports.take_back(1)),
    ] {
      expect caller.send(call) fails e and e.message == "That ring has already been exchanged."
    }

    expect ann.send(Server.rings.register(each("RING01", "RING02"), 8, :gold)) fails _
  })
}

test "a request isn't approved once a later report shows that it can't help" with scenarios {
  play(() => {
    (ann, agent) = (ann_waiting(), signed_in("admin"))
    call = approving(ann, "RING01", "RING03")
    try_ring(ann, "RING02", 11, :loose)
    expect agent.send(call) fails e and e.message.contains("outdated")

    // Nor does the agent's old screen approve the request that takes its place.
    ask_for(ann, "RING01", :exchange(10))
    expect agent.send(call) fails e and e.code == "changed_elsewhere"
    agent.send(approving(ann, "RING01", "RING03"))
    expect sizes_of(ann) == [8, 10, 11]
  })
}

test "an exchange needs the serial number of a ring that's new to the desk" with scenarios {
  play(() => {
    ann = ann_waiting()
    call = approving(ann, "RING01", each(none, "ring01", "?"))
    expect signed_in("admin").send(call) fails e and e.message.contains("serial number")
    expect stage_of(ann, "RING01") is :requested(_)
  })
}

test "an exchange needs that serial number a second time" with scenarios {
  play(() => {
    ann = ann_waiting()
    again = each(none, "", "RING0", "RING022", "RING02?")
    call = Server.answers.approve("RING01", request_for(ann, "RING01"), "RING02", again)
    expect signed_in("admin").send(call) fails e and e.message.contains("don't match")
    expect sizes_of(ann) == [8]
  })
}

test "a customer is told why a request was declined, and can ask again" with scenarios {
  play(() => {
    (ann, agent) = (ann_waiting(), signed_in("admin"))
    agent.send(Server.answers.decline("RING01", request_for(ann, "RING01"), "No such order."))
    expect stage_of(ann, "RING01") is :declined(_, reason) and reason == "No such order."
    ask_for(ann, "RING01", :exchange(11))
    agent.send(approving(ann, "RING01", "RING02"))
  })
}

test "nobody answers their own request, not even an admin" with scenarios {
  play(() => {
    owner = if each(true, false) { joined("ann") } else { signed_in("admin") }
    try_ring(owner, "RING01", 8, :tight)
    ask_for(owner, "RING01", :exchange(11))
    declining = Server.answers.decline("RING01", request_for(owner, "RING01"), "No.")
    for call in [approving(owner, "RING01", "RING02"), declining] {
      expect owner.send(call) fails e and e.kind is :forbidden
    }
  })
}
