import server/scenarios
import ./helpers { ask_for, joined, reporting, request_for, stage_of, try_ring }
import ./main { play }
import ./reports

test "a customer can ask only for the suggested size or the neighboring one" with scenarios {
  play(() => {
    ann = joined("ann")
    try_ring(ann, "RING01", 8, :tight)
    for remedy in [Remedy.refund, :exchange(7), :exchange(8), :exchange(10), :exchange(12)] {
      expect ask_for(ann, "RING01", remedy) fails e
        and e.message == "Going by all that you've told us, the size to try now is 11."
    }

    for remedy in [Remedy.exchange(11), :exchange(9)] {
      ask_for(ann, "RING01", remedy)
      expect request_for(ann, "RING01").value.remedy == remedy
      expect ask_for(ann, "RING01", remedy) fails e and e.message.contains("already asked")
    }
  })
}

test "when all of their rings together leave no size, only a refund is on offer" with scenarios {
  play(() => {
    ann = joined("ann")
    try_ring(ann, "RING01", 8, :tight)
    ask_for(ann, "RING01", :exchange(11))
    try_ring(ann, "RING02", 9, :loose)
    expect ask_for(ann, "RING01", :exchange(each(9, 11))) fails e
      and e.message == "No size is left for that finger, so an exchange can't help."
    ask_for(ann, "RING01", :refund)
    expect request_for(ann, "RING01").value.remedy == :refund
  })
}

test "nothing is on offer for a ring that fits, or after its report is taken back" with scenarios {
  play(() => {
    ann = joined("ann")
    try_ring(ann, "RING01", 8, :tight)
    ann.send(each(Server.reports.take_back(1), reporting(ann, "RING01", :left_index, :good)))
    expect ask_for(ann, "RING01", :exchange(11)) fails e and e.message.starts_with("First tell us")
  })
}

test "one customer's reports don't affect another's, even if they share a size" with scenarios {
  play(() => {
    (ann, bo) = (joined("ann"), joined("bo"))
    try_ring(ann, "RING01", 8, :tight)
    try_ring(bo, "RING02", 8, :loose)
    ask_for(ann, "RING01", :exchange(11))
    ask_for(bo, "RING02", :exchange(7))
  })
}

test "only its owner can make or withdraw a ring's request" with scenarios {
  play(() => {
    (ann, bo) = (joined("ann"), joined("bo"))
    try_ring(ann, "RING01", 8, :tight)
    expect ask_for(bo, "RING01", :exchange(11)) fails e and e.kind is :not_found

    ask_for(ann, "RING01", :exchange(11))
    withdrawing = Server.requests.withdraw("RING01", request_for(ann, "RING01"))
    expect bo.send(withdrawing) fails e and e.kind is :not_found
    ann.send(withdrawing)
    expect stage_of(ann, "RING01") is :in_use

    // The same call, arriving late, doesn't withdraw a newer request.
    scenarios.wait(1m)
    ask_for(ann, "RING01", :exchange(11))
    expect ann.send(withdrawing) fails e and e.code == "changed_elsewhere"
  })
}
