// An answer meets another answer, a customer's change or a crash.
import server/scenarios
import ./answers
import ./helpers {
  ann_waiting, approving, ask_for, invited, race, reporting, request_for, signed_in, sizes_of,
  stage_of, try_ring,
}
import ./main { play }
import ./reports
import ./requests
import ./rings

test "of four agents who answer together, exactly one gets through" with scenarios {
  play(() => {
    ann = ann_waiting()
    agents = ["mika", "aino", "eero", "sanna"].map(name => invited(name, :agent).0)
    seen = request_for(ann, "RING01")
    rivals = [
      agents[0].new_call(Server.answers.decline("RING01", seen, "No such order.")),
      agents[1].new_call(Server.answers.approve("RING01", seen, "RING11", "RING11")),
      agents[2].new_call(Server.answers.approve("RING01", seen, "RING12", "RING12")),
      agents[3].new_call(Server.answers.approve("RING01", seen, "RING13", "RING13")),
    ]

    race(rivals, replies => {
      expect replies.count(reply => reply.status() == 200) == 1
      expect sizes_of(ann).size == if replies[0].status() == 200 { 1 } else { 2 }
    })
  })
}

test "an approval that races with its customer is either made whole, or refused" with scenarios {
  play(() => {
    (ann, agent) = (ann_waiting(), signed_in("admin"))
    rival = each(
      Server.requests.withdraw("RING01", request_for(ann, "RING01")),
      reporting(ann, "RING01", :left_index, :loose),
      Server.reports.take_back(1),
    )

    approval = approving(ann, "RING01", "RING02")
    race([agent.new_call(approval), ann.new_call(rival)], replies => {
      is_approved = stage_of(ann, "RING01") is :approved(_)
      expect replies.map(it => it.status()) == if is_approved { [200, 400] } else { [400, 200] }
      expect sizes_of(ann) == if is_approved { [8, 11] } else { [8] }
    })
  })
}

test "an approval that races with a change of size sends the size that it was for" with scenarios {
  play(() => {
    (ann, agent) = (ann_waiting(), signed_in("admin"))
    approval = approving(ann, "RING01", "RING02")
    change = Server.requests.ask("RING01", :left_index, :exchange(9), "")
    race([agent.new_call(approval), ann.new_call(change)], replies => {
      expect replies.count(reply => reply.status() == 200) == 1
      if replies[0].status() == 200 {
        expect sizes_of(ann) == [8, 11]
      } else {
        expect sizes_of(ann) == [8] and request_for(ann, "RING01").value.remedy == :exchange(9)
      }
    })
  })
}

test "a serial number that three people use together goes to one ring" with scenarios {
  play(() => {
    (ann, agent) = (ann_waiting(), signed_in("admin"))
    try_ring(ann, "RING02", 8, :tight)
    ask_for(ann, "RING02", :exchange(11))
    rivals = [
      agent.new_call(approving(ann, "RING01", "RING03")),
      agent.new_call(approving(ann, "RING02", "ring03")),
      ann.new_call(Server.rings.register("Ring-03", 6, :gold)),
    ]

    race(rivals, replies => {
      expect replies.map(it => it.status()).sorted() == [200, 400, 400]
      winner = replies.find_where(it => it.status() == 200) else never
      expect ann.send(Server.rings.one("RING03")).replaces
        == [some("RING01"), "RING02", none][winner]
      expect sizes_of(ann) == if winner < 2 { [8, 8, 11] } else { [6, 8, 8] }
    })
  })
}

test "one ring is sent, even if the server crashes or its disk fails" with scenarios {
  play(() => {
    ann = ann_waiting()
    (agent, call) = (signed_in("admin"), approving(ann, "RING01", "RING02"))
    same_call = agent.with_header("idempotency-key", "approval")
    _ = simulate(() => same_call.post_call(call))
    same_call.send(call)
    expect sizes_of(ann) == [8, 11]
  })
}
