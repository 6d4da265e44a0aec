import calls { Edit, ExportCall, Seen }
import server/scenarios { checkpoint }
import ../share/advice { Remedy }
import ./answers
import ./helpers {
  Mail, ann_waiting, approving, ask_for, customer_id, joined, mail_since, order_kit, request_for,
  signed_in, try_ring,
}
import ./kit_answers
import ./main { play }
import ./notes
import ./payments
import ./returns

fn letter_to_ann(subject: Str, text: Str, page: Str = "rings/RING01") -> Mail {
  Mail { to: "ann@example.com", subject, text: "{text}\n\nhttps://app.example/{page}\n" }
}

// Expects the call to send Ann this letter, and nothing else to anyone.
fn expect_letter(call: ExportCall<()>, subject: Str, text: Str, page: Str = "rings/RING01") {
  since = checkpoint()
  signed_in("admin").send(call)
  expect mail_since(since) == [letter_to_ann(subject, text, page: page)]
}

test "each letter is word for word the same, with a note or without" with scenarios {
  (has_note, is_refund) = (each(false, true), each(false, true))
  play(() => {
    ann = joined("ann")
    remedy: Remedy = if is_refund { :refund } else { :exchange(11) }
    try_ring(ann, "RING01", if is_refund { 13 } else { 8 }, :tight)
    ask_for(ann, "RING01", remedy)
    if has_note {
      signed_in("admin").send(Server.notes.add(customer_id("ann"), "Has asked before."))
    }

    expect_letter(
      Server.answers.decline("RING01", request_for(ann, "RING01"), "No such order."),
      "We couldn't approve your request",
      "About ring RING01: No such order.",
    )

    since = checkpoint()
    ask_for(ann, "RING01", remedy)
    expect mail_since(since) == []

    send_back = "Please send ring RING01 back by 2027-03-31."
    (subject, approved, closing): (Text, Text, Text) = if is_refund {
      (
        "Your refund is approved",
        "{send_back} We'll refund you when it arrives.",
        "Your refund goes to the way that you paid.",
      )
    } else {
      (
        "Your size 11 is on its way",
        "Your exchange is approved. {send_back}",
        "That completes your exchange.",
      )
    }

    expect_letter(approving(ann, "RING01", "RING02"), subject, approved)
    expect_letter(
      Server.returns.record("RING01"),
      "We have your old ring",
      "Ring RING01 has arrived. {closing}",
    )

    if is_refund {
      expect_letter(
        Server.payments.record("RING01"),
        "Your refund has been paid",
        "We've paid your refund for ring RING01.",
      )
    }
  })
}

test "so is each letter about a kit order" with scenarios {
  has_note = each(false, true)
  play(() => {
    (ann, id) = (joined("ann"), customer_id("ann"))
    if has_note {
      signed_in("admin").send(Server.notes.add(id, "Has asked before."))
    }

    expect_letter(
      Server.kit_answers.decline(id, order_kit(ann), "That address has no town."),
      "We couldn't send your sizing kit",
      "About your order: That address has no town.",
      page: "kit",
    )

    expect_letter(
      Server.kit_answers.record_sent(id, order_kit(ann)),
      "Your sizing kit is on its way",
      "We've posted your sizing kit, which is yours to keep. Tell us what you find with it.",
      page: "kit",
    )
  })
}

test "a refund that two agents approve is announced once" with scenarios {
  play(() => {
    (ann, agent) = (joined("ann"), signed_in("admin"))
    try_ring(ann, "RING01", 13, :tight)
    ask_for(ann, "RING01", :refund)
    (since, call) = (checkpoint(), approving(ann, "RING01"))
    agent.send(call)
    expect signed_in("admin").send(call) fails _
    text = "Please send ring RING01 back by 2027-03-31. We'll refund you when it arrives."
    expect mail_since(since) == [letter_to_ann("Your refund is approved", text)]
  })
}

test "writing, changing or deleting a note mails nobody" with scenarios {
  play(() => {
    (_, agent, id) = (ann_waiting(), signed_in("admin"), customer_id("ann"))
    since = checkpoint()
    agent.send(Server.notes.add(id, "Has asked before."))
    expect mail_since(since) == []
    _ = agent.send(Server.notes.update(id, 1, Edit.of("Has asked before.", "Has asked twice.")))
    expect mail_since(since) == []
    agent.send(Server.notes.delete(id, Seen.of(agent.send(Server.notes.list(id))[0])))
    expect mail_since(since) == []
  })
}
