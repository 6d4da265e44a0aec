import server/scenarios { Checkpoint, checkpoint, last_as_reply, wait }
import ./account { joined, signed_in }
import ./answers { ann_waiting, approving }
import ./main { play }
import ./reports { try_ring }
import ./requests { ask_for, request_for }
import ./returns

// The lines of the one mail that Ann has been sent.
fn letter_since(since: Checkpoint) -> List<Text> {
  wait(20s)
  sent = since.outgoing_calls("MAIL ann@example.com")
  expect sent.size == 1
  last_as_reply(sent).body.lines().filter(line => not line.is_blank()).map(line => Text(line))
}

test "a customer is mailed when their request is declined, approved and closed" with scenarios {
  play(() => {
    (ann, agent) = (ann_waiting(), signed_in("admin"))
    var since = checkpoint()
    agent.send(Server.answers.decline("RING01", request_for(ann, "RING01"), "No such order."))
    expect letter_since(since)
      == ["About ring RING01: No such order.", "https://app.example/rings/RING01"]

    since = checkpoint()
    ask_for(ann, "RING01", :exchange(11))
    agent.send(approving(ann, "RING01", "RING02"))
    expect letter_since(since)[0]
      == "Your exchange is approved. Please send ring RING01 back by 2027-03-31."

    since = checkpoint()
    agent.send(Server.returns.record("RING01"))
    expect letter_since(since)[0] == "Ring RING01 has arrived. That completes your exchange."
  })
}

test "a refund that two agents approve is announced once" with scenarios {
  play(() => {
    (ann, agent) = (joined("ann"), signed_in("admin"))
    try_ring(ann, "RING01", 13, :tight)
    ask_for(ann, "RING01", :refund)
    (since, call) = (checkpoint(), approving(ann, "RING01"))
    agent.send(call)
    expect signed_in("admin").send(call) fails _
    expect letter_since(since)[0]
      == "Please send ring RING01 back by 2027-03-31. We'll refund you when it arrives."
  })
}
