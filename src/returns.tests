import test_tabs { css }
import server/scenarios { wait }
import ../share/fingers { Finger }
import ./helpers {
  ann_waiting, approving, ask_for, invited, joined, report_fit, signed_in, stage_of, try_ring,
}
import ./main { play }
import ./requests
import ./rings

test "a return is recorded once, and only after an approval" with scenarios {
  play(() => {
    (ann, agent, recording) = (ann_waiting(), signed_in("admin"), Server.returns.record("RING01"))
    expect agent.send(recording) fails e and e.message.contains("no approved exchange or refund")
    approval = approving(ann, "RING01", "RING02")
    agent.send(approval)
    expect ann.send(recording) fails e and e.kind is :forbidden

    agent.send(recording)
    expect stage_of(ann, "RING01") is :returned(_, _)
    expect agent.send(recording) fails e and e.message.contains("already been recorded")
    expect agent.send(approval) fails e and e.message == "That ring has already been exchanged."
    expect ask_for(ann, "RING01", :exchange(11)) fails _
  })
}

test "an agent can't record their own return" with scenarios {
  play(() => {
    (mika, _) = invited("mika", :agent)
    try_ring(mika, "RING01", 8, :both)
    ask_for(mika, "RING01", :refund)
    signed_in("admin").send(approving(mika, "RING01"))
    expect mika.send(Server.returns.record("RING01")) fails e and e.kind is :forbidden
  })
}

test "a customer follows their exchange to its end" with scenarios, test_tabs {
  play(() => {
    ann = ann_waiting()
    wait(24h)
    signed_in("admin").send(approving(ann, "RING01", "RING02"))
    tab = ann.open_tab("/")
    expect tab.texts(css(".badge")) == ["No fit reported yet", "Due back by Apr 1, 2027"]
    expect tab.texts(css(".next-step")) == ["Tell us how it fits", "Send it back"]
    tab.click("Silver, size 8")
    expect tab.is_visible("Please send this ring back by April 1, 2027.")
    expect tab.count(css(".hands")) == 0

    // The new ring opens on the finger that it was ordered for.
    tab.click("Go to your new ring")
    expect tab.texts(css("h1, .finger-panel h2")) == ["Silver, size 11", "Left index finger"]

    // The old ring's report is still on record, but is no longer hers to cross out.
    tab.click("My fingers")
    expect tab.is_visible("Size 8 was tight") and tab.count(css(".finger-record button")) == 0

    tab.close()
    wait(48h)
    signed_in("admin").send(Server.returns.record("RING01"))
    expect ann.open_tab("/rings/RING01").texts(css(".steps small"))
      == ["Mar 1, 2027", "Mar 2, 2027", "Mar 4, 2027"]
  })
}

test "a new ring opens on the finger that it was sent for, whatever else the old one was tried on"
    with scenarios, test_tabs {
  play(() => {
    ann = ann_waiting()
    report_fit(ann, "RING01", :right_little, :loose)
    signed_in("admin").send(approving(ann, "RING01", "RING02"))
    expect ann.open_tab("/rings/RING02").texts(css(".finger-panel h2")) == ["Left index finger"]
  })
}

test "a ring opens on the finger that it was last tried on, or else the one that it was sent for"
    with scenarios, test_tabs {
  (sent_for, last_on_old_ring) =
    (each(Finger.left_index, :right_ring), each(Finger.left_index, :right_ring))
  (on_new_ring, is_returned): (Finger?, Bool) = (each(none, :left_thumb), each(false, true))
  play(() => {
    (ann, agent) = (joined("ann"), signed_in("admin"))
    _ = ann.send(Server.rings.register("RING01", 8, :silver))
    for finger in [sent_for, last_on_old_ring] { report_fit(ann, "RING01", finger, :tight) }

    ann.send(Server.requests.ask("RING01", sent_for, :exchange(11), ""))
    agent.send(approving(ann, "RING01", "RING02"))
    if is_returned { agent.send(Server.returns.record("RING01")) }
    if on_new_ring is some(finger) { report_fit(ann, "RING02", finger, :good) }

    expected = on_new_ring else sent_for
    expect ann.open_tab("/rings/RING02").texts(css(".finger-panel h2")) == [expected.title()]
  })
}
