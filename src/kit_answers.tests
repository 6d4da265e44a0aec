import tasks
import server/scenarios { checkpoint, wait }
import ./account { joined, signed_in }
import ./customers { customer_id }
import ./desk
import ./kit_orders { order_kit, standing_of }
import ./kit_results { lines_in_history }
import ./main { play }
import ./people { invited }

test "an answer is final, and the customer can then order again" with scenarios {
  play(() => {
    (ann, agent, id) = (joined("ann"), signed_in("admin"), customer_id("ann"))
    order = order_kit(ann)
    (sending, declining) =
      (Server.kit_answers.record_sent(id, order), Server.kit_answers.decline(id, order, "No."))
    (answer, refusal) = each(
      (copy sending, "That order has already been recorded as sent."),
      (copy declining, "That order has already been declined."),
    )

    agent.send(answer)
    _ = order_kit(ann)
    expect agent.send(sending) fails e and e.message == refusal
    expect agent.send(declining) fails e and e.message == refusal
    expect ann.send(Server.kit_orders.withdraw(order)) fails e and e.message == refusal
    expect standing_of(ann) is :waiting and lines_in_history("ann") == 3
  })
}

test "of two agents who answer together, one succeeds and the other is told why" with scenarios {
  play(() => {
    (ann, id) = (joined("ann"), customer_id("ann"))
    (mika, aino) = (invited("mika", :agent).0, invited("aino", :agent).0)
    first = order_kit(ann)
    ann.send(Server.kit_orders.withdraw(first))
    second = order_kit(ann, address: "Torikatu 2, Oulu")
    expect mika.send(Server.kit_answers.record_sent(id, first)) fails e
      and e.message == "That order has been withdrawn."

    expect mika.send(Server.desk.counts()).kits_to_send == 1
    wait(20s)
    since = checkpoint()
    simulate(only: [], () => {
      replies = tasks.map_index(2, i => {
        if i == 0 {
          return mika.post_call(Server.kit_answers.record_sent(id, second))
        }

        aino.post_call(Server.kit_answers.decline(id, second, "We've run out."))
      })

      if standing_of(ann) is :sent(_) {
        expect replies[0].status() == 200 and replies[1].contains("already been recorded as sent")
      } else {
        expect replies[1].status() == 200 and replies[0].contains("already been declined")
      }

      expect mika.send(Server.desk.counts()).kits_to_send == 0
      wait(20s)
      expect lines_in_history("ann") == 4 and since.outgoing_calls("MAIL ann@example.com").size == 1
    })
  })
}

test "an order is either sent or withdrawn, if both are tried together" with scenarios {
  play(() => {
    (ann, agent, id) = (joined("ann"), signed_in("admin"), customer_id("ann"))
    order = order_kit(ann)
    simulate(only: [], () => {
      replies = tasks.map_index(2, i => {
        if i == 0 {
          return agent.post_call(Server.kit_answers.record_sent(id, order))
        }

        ann.post_call(Server.kit_orders.withdraw(order))
      })

      is_sent = standing_of(ann) is :sent(_)
      expect replies.map(it => it.status()) == if is_sent { [200, 400] } else { [400, 200] }
    })
  })
}

test "an order is answered once, even if the server crashes or its disk fails" with scenarios {
  play(() => {
    ann = joined("ann")
    sending = Server.kit_answers.record_sent(customer_id("ann"), order_kit(ann))
    same_call = signed_in("admin").with_header("idempotency-key", "kit")
    _ = simulate(() => same_call.post_call(sending))
    same_call.send(sending)
    expect standing_of(ann) is :sent(_) and lines_in_history("ann") == 2
  })
}

test "only another agent answers an order" with scenarios {
  play(() => {
    ((mika, id), ann) = (invited("mika", :agent), joined("ann"))
    order = order_kit(mika)
    answer =
      each(Server.kit_answers.record_sent(id, order), Server.kit_answers.decline(id, order, "No."))
    for caller in [mika, ann] { expect caller.send(answer) fails e and e.kind is :forbidden }

    signed_in("admin").send(answer)
  })
}
