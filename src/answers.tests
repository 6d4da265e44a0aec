import test_tabs { BrowserTab, css }
import extra/data_table { Query }
import server/scenarios { TestClient, becomes_true, checkpoint, kill, start, wait }
import ../share/advice { Remedy }
import ../share/catalog { RingSize }
import ../share/fingers { Finger }
import ./desk
import ./helpers {
  ann_waiting, approving, ask_for, choices_on, invited, joined, mail_since, open_file, race,
  report_fit, reporting, request_for, signed_in, stage_of, try_kit, try_ring, type_serials,
}
import ./main { play }

fn sizes_of(customer: TestClient) -> List<Int> {
  customer.send(Server.rings.mine()).map(ring => Int(ring.size)).sorted()
}

test "exchanges close in on the size, and end in a refund when none is left" with scenarios {
  play(() => {
    (ann, agent) = (ann_waiting(), signed_in("admin"))
    agent.send(approving(ann, "RING01", "ring-02"))
    for (serial, size, next) in [("RING02", 10, "RING03"), ("RING03", 9, "RING04")] {
      report_fit(ann, serial, :left_index, :loose)
      ask_for(ann, serial, :exchange(size))
      agent.send(approving(ann, serial, next))
    }

    report_fit(ann, "RING04", :left_index, :loose)
    ask_for(ann, "RING04", :refund)
    agent.send(approving(ann, "RING04"))
    expect sizes_of(ann) == [8, 9, 10, 11]
    expect ann.send(Server.rings.mine()).all(ring => ring.stage is :approved(_))
  })
}

test "a replacement has the old ring's finish" with scenarios {
  play(() => {
    ann = joined("ann")
    _ = ann.send(Server.rings.register("RING01", 8, :copper))
    report_fit(ann, "RING01", :left_index, :tight)
    ask_for(ann, "RING01", :exchange(11))
    signed_in("admin").send(approving(ann, "RING01", "RING02"))
    expect ann.send(Server.rings.one("RING02")).finish is :copper
  })
}

test "of four agents who answer together, exactly one gets through" with scenarios {
  play(() => {
    ann = ann_waiting()
    agents = ["mika", "aino", "eero", "sanna"].map(name => invited(name, :agent).0)
    seen = request_for(ann, "RING01")
    rivals = [
      agents[0].new_call(Server.answers.decline("RING01", seen, "No such order.")),
      agents[1].new_call(Server.answers.approve("RING01", seen, "RING11", "RING11")),
      agents[2].new_call(Server.answers.approve("RING01", seen, "RING12", "RING12")),
      agents[3].new_call(Server.answers.approve("RING01", seen, "RING13", "RING13")),
    ]

    race(rivals, replies => {
      expect replies.count(reply => reply.status() == 200) == 1
      expect sizes_of(ann).size == if replies[0].status() == 200 { 1 } else { 2 }
    })
  })
}

test "an approval that races with its customer is either made whole, or refused" with scenarios {
  play(() => {
    (ann, agent) = (ann_waiting(), signed_in("admin"))
    rival = each(
      Server.requests.withdraw("RING01", request_for(ann, "RING01")),
      reporting(ann, "RING01", :left_index, :loose),
      Server.reports.take_back(1),
    )

    approval = approving(ann, "RING01", "RING02")
    race([agent.new_call(approval), ann.new_call(rival)], replies => {
      is_approved = stage_of(ann, "RING01") is :approved(_)
      expect replies.map(it => it.status()) == if is_approved { [200, 400] } else { [400, 200] }
      expect sizes_of(ann) == if is_approved { [8, 11] } else { [8] }
    })
  })
}

test "a serial number that three people use together goes to one ring" with scenarios {
  play(() => {
    (ann, agent) = (ann_waiting(), signed_in("admin"))
    try_ring(ann, "RING02", 8, :tight)
    ask_for(ann, "RING02", :exchange(11))
    rivals = [
      agent.new_call(approving(ann, "RING01", "RING03")),
      agent.new_call(approving(ann, "RING02", "ring03")),
      ann.new_call(Server.rings.register("Ring-03", 6, :gold)),
    ]

    race(rivals, replies => {
      expect replies.map(it => it.status()).sorted() == [200, 400, 400]
      winner = replies.find_where(it => it.status() == 200) else never
      expect ann.send(Server.rings.one("RING03")).replaces
        == [some("RING01"), "RING02", none][winner]
      expect sizes_of(ann) == if winner < 2 { [8, 8, 11] } else { [6, 8, 8] }
    })
  })
}

test "one ring is sent, even if the server crashes or its disk fails" with scenarios {
  play(() => {
    ann = ann_waiting()
    (agent, call) = (signed_in("admin"), approving(ann, "RING01", "RING02"))
    same_call = agent.with_header("idempotency-key", "approval")
    _ = simulate(() => same_call.post_call(call))
    same_call.send(call)
    expect sizes_of(ann) == [8, 11]
  })
}

test "a ring that's been exchanged can't lead to anything more" with scenarios {
  play(() => {
    (ann, agent) = (ann_waiting(), signed_in("admin"))
    seen = request_for(ann, "RING01")
    agent.send(approving(ann, "RING01", "RING02"))
    for (caller, call) in [
      (copy agent, Server.answers.approve("RING01", seen, "RING03", "RING03")),
      (copy agent, Server.answers.decline("RING01", seen, "No.")),
      (copy ann, Server.requests.withdraw("RING01", seen)),
      (copy ann, Server.requests.ask("RING01", :left_index, :exchange(11), "")),
      (copy ann, reporting(ann, "RING01", :left_index, :both)),
      (copy ann, Server.reports.take_back(1)),
    ] {
      expect caller.send(call) fails e and e.message == "That ring has already been exchanged."
    }

    expect ann.send(Server.rings.register(each("RING01", "RING02"), 8, :gold)) fails _
  })
}

test "a request isn't approved once a later report shows that it can't help" with scenarios {
  play(() => {
    (ann, agent) = (ann_waiting(), signed_in("admin"))
    call = approving(ann, "RING01", "RING03")
    try_ring(ann, "RING02", 11, :loose)
    expect agent.send(call) fails e and e.message.contains("outdated")

    // Nor does the agent's old screen approve the request that takes its place.
    ask_for(ann, "RING01", :exchange(10))
    expect agent.send(call) fails e and e.code == "changed_elsewhere"
    agent.send(approving(ann, "RING01", "RING03"))
    expect sizes_of(ann) == [8, 10, 11]
  })
}

fn statuses(agent: TestClient) -> List<desk.Status> {
  agent.send(Server.desk.cases(:to_answer, Query {})).rows.map(it => it.status)
}

test "a request for the neighboring size replaces the one that an agent has on screen"
    with scenarios {
  play(() => {
    (bo, agent) = (joined("bo"), signed_in("admin"))
    try_ring(bo, "RING01", 12, :loose)
    expect ask_for(bo, "RING01", :exchange(13)) fails e and e.message.ends_with("is 9.")
    ask_for(bo, "RING01", :exchange(9))
    stale = approving(bo, "RING01", "RING02")
    ask_for(bo, "RING01", :exchange(11))
    expect agent.send(stale) fails e and e.code == "changed_elsewhere"
    agent.send(approving(bo, "RING01", "RING02"))
    expect sizes_of(bo) == [11, 12]
  })
}

test "a request for the neighboring size outlasts a move of the suggestion" with scenarios {
  play(() => {
    (ann, bo, agent) = (joined("ann"), joined("bo"), signed_in("admin"))
    try_ring(ann, "RING01", 8, :tight)
    try_ring(bo, "RING02", 8, :tight)
    ask_for(ann, "RING01", :exchange(9))
    ask_for(bo, "RING02", :exchange(11))
    for customer in [copy ann, copy bo] { _ = try_kit(customer, [(12, :loose)]) }

    expect statuses(agent) == [:ready, :outdated]
    expect agent.send(approving(bo, "RING02", "RING03")) fails e and e.message.contains("outdated")
    agent.send(approving(ann, "RING01", "RING03"))
    expect sizes_of(ann) == [8, 9]
  })
}

test "a request for the neighboring size is outdated while it couldn't be made afresh"
    with scenarios {
  play(() => {
    (ann, agent) = (joined("ann"), signed_in("admin"))
    try_ring(ann, "RING01", 8, :tight)
    ask_for(ann, "RING01", :exchange(9))
    match each("it fits", "the 9 is ruled out", "no size is left") {
      "it fits" => report_fit(ann, "RING01", :left_index, :good)
      "the 9 is ruled out" => _ = try_kit(ann, [(9, :tight)])
      else => _ = try_kit(ann, [(9, :loose)])
    }

    call = approving(ann, "RING01", "RING02")
    expect statuses(agent) == [:outdated]
    expect agent.send(call) fails e and e.message.contains("outdated")

    ann.send(Server.reports.take_back(2))
    expect statuses(agent) == [:ready]
    agent.send(call)
    expect sizes_of(ann) == [8, 9]
  })
}

test "an approval that races with a change of size sends the size that it was for" with scenarios {
  play(() => {
    (ann, agent) = (ann_waiting(), signed_in("admin"))
    approval = approving(ann, "RING01", "RING02")
    change = Server.requests.ask("RING01", :left_index, :exchange(9), "")
    race([agent.new_call(approval), ann.new_call(change)], replies => {
      expect replies.count(reply => reply.status() == 200) == 1
      if replies[0].status() == 200 {
        expect sizes_of(ann) == [8, 11]
      } else {
        expect sizes_of(ann) == [8] and request_for(ann, "RING01").value.remedy == :exchange(9)
      }
    })
  })
}

test "an exchange needs the serial number of a ring that's new to the desk" with scenarios {
  play(() => {
    ann = ann_waiting()
    call = approving(ann, "RING01", each(none, "ring01", "?"))
    expect signed_in("admin").send(call) fails e and e.message.contains("serial number")
    expect stage_of(ann, "RING01") is :requested(_)
  })
}

test "an exchange needs that serial number a second time" with scenarios {
  play(() => {
    ann = ann_waiting()
    again = each(none, "", "RING0", "RING022", "RING02?")
    call = Server.answers.approve("RING01", request_for(ann, "RING01"), "RING02", again)
    expect signed_in("admin").send(call) fails e and e.message.contains("don't match")
    expect sizes_of(ann) == [8]
  })
}

test "a customer is told why a request was declined, and can ask again" with scenarios {
  play(() => {
    (ann, agent) = (ann_waiting(), signed_in("admin"))
    agent.send(Server.answers.decline("RING01", request_for(ann, "RING01"), "No such order."))
    expect stage_of(ann, "RING01") is :declined(_, reason) and reason == "No such order."
    ask_for(ann, "RING01", :exchange(11))
    agent.send(approving(ann, "RING01", "RING02"))
  })
}

test "nobody answers their own request, not even an admin" with scenarios {
  play(() => {
    owner = if each(true, false) { joined("ann") } else { signed_in("admin") }
    try_ring(owner, "RING01", 8, :tight)
    ask_for(owner, "RING01", :exchange(11))
    declining = Server.answers.decline("RING01", request_for(owner, "RING01"), "No.")
    for call in [approving(owner, "RING01", "RING02"), declining] {
      expect owner.send(call) fails e and e.kind is :forbidden
    }
  })
}

// ## Through the page

test "an agent approves an exchange, and the customer's open page shows it"
    with scenarios, test_tabs {
  play(() => {
    hers = ann_waiting().open_tab("/rings/RING01")
    desk = open_file(signed_in("admin"), "ann")
    expect desk.texts(css(".task h2")) == ["Exchange size 8 for 11"]
    expect desk.texts(css(".task .possible b")) == ["9", "10", "11", "12", "13"]
    expect desk.texts(css(".task .suggested b")) == ["11"]
    type_serials(desk, 11, "RING01")
    desk.click("Approve the exchange")
    expect desk.is_visible("A ring with that serial number is already registered.")

    type_serials(desk, 11, "RING02")
    desk.click("Approve the exchange")
    expect desk.texts(css(".task h2")) == ["Waiting for RING01 to come back"]
    expect becomes_true(15s, () => hers.is_visible("Your exchange for size 11 is approved"))
  })
}

test "an exchange for the neighboring size gives that size everywhere, through a restart"
    with scenarios, test_tabs {
  play(() => {
    (ann, agent) = (joined("ann"), signed_in("admin"))
    _ = ann.send(Server.rings.register("RING01", 8, :copper))
    report_fit(ann, "RING01", :left_index, :tight)
    ask_for(ann, "RING01", :exchange(9))
    kill()
    start([])

    tab = agent.open_tab("/desk")
    expect tab.is_visible("Exchange size 8 for 9") and tab.is_visible("Ready")
    tab.click("ann")
    expect tab.texts(css(".task h2")) == ["Exchange size 8 for 9"]
    expect tab.texts(css(".task .alert"))
      == ["They asked for size 9, which isn't the suggested size. Size 11 is suggested."]

    since = checkpoint()
    type_serials(tab, 9, "RING02")
    tab.click("Approve the exchange")
    expect tab.texts(css(".timeline p"))[..2]
      == ["Admin approved an exchange for size 9", "ann asked for size 9"]
    sent = ann.send(Server.rings.one("RING02"))
    expect sent.size == 9 and sent.finish is :copper
    expect mail_since(since).map(it => (it.to, it.subject))
      == [("ann@example.com", "Your size 9 is on its way")]

    hers = ann.open_tab("/rings/RING01")
    expect hers.is_visible("Your exchange for size 9 is approved")
    report_fit(ann, "RING02", :left_index, :tight)
    hers.visit("/rings/RING02")
    expect choices_on(hers) == ["Ask for size 12", "Ask for size 10"]
  })
}

test "what an agent is told beside a request for the neighboring size follows the reports"
    with scenarios, test_tabs {
  play(() => {
    (ann, agent) = (joined("ann"), signed_in("admin"))
    try_ring(ann, "RING01", 8, :tight)
    ask_for(ann, "RING01", :exchange(9))
    _ = try_kit(ann, [(12, :loose)])
    tab = open_file(agent, "ann")
    expect tab.texts(css(".task .alert"))
      == ["They asked for size 9, which isn't the suggested size. Size 10 is suggested."]
    expect tab.is_enabled("Approve the exchange")

    report_fit(ann, "RING01", :left_index, :good)
    tab.reload()
    expect tab.texts(css(".task .alert")) is [only] and only.contains("can't be approved")
    expect tab.texts(css(".task button")) == ["Decline…"]
    expect ann.open_tab("/").texts(css(".badge")) == ["Request outdated"]

    ann.send(Server.reports.take_back(3))
    tab.reload()
    tab.click("Decline…")
    tab.type("Reason", "We're out of nines.")
    tab.click("Decline")
    expect ann.open_tab("/rings/RING01").is_visible("We couldn't approve your request for size 9")
  })
}

test "an agent is told of no other size beside a request for what's suggested"
    with scenarios, test_tabs {
  play(() => {
    (size, remedy): (RingSize, Remedy) =
      each((8, :exchange(11)), (12, :exchange(13)), (13, :refund))
    ann = joined("ann")
    try_ring(ann, "RING01", size, :tight)
    ask_for(ann, "RING01", remedy)
    tab = open_file(signed_in("admin"), "ann")
    expect tab.count(css(".task")) == 1 and tab.count(css(".task .alert")) == 0
  })
}

test "one slip in a replacement's serial number approves nothing" with scenarios, test_tabs {
  play(() => {
    ann = ann_waiting()
    desk = open_file(signed_in("admin"), "ann")
    since = checkpoint()
    type_serials(desk, 11, "RING02", again: "RING20")
    desk.click("Approve the exchange")
    expect desk.is_visible("The two serial numbers don't match. Check both against the ring.")
    expect mail_since(since) == [] and stage_of(ann, "RING01") is :requested(_)

    if each(true, false) {
      for serial in ["RING02", "RING20"] { _ = ann.send(Server.rings.register(serial, 8, :gold)) }
    } else {
      type_serials(desk, 11, "RING02", again: "ring-02")
      desk.click("Approve the exchange")
      expect stage_of(ann, "RING01") is :approved(outcome) and outcome.replacement == "RING02"
    }
  })
}

test "of two agents with the same request open, the slower is told what happened"
    with scenarios, test_tabs {
  play(() => {
    ann = joined("ann")
    try_ring(ann, "RING01", 8, :both)
    ask_for(ann, "RING01", :refund)
    mika = open_file(invited("mika", :agent).0, "ann")
    aino = open_file(invited("aino", :agent).0, "ann")
    aino.set_network(:late_request(2s))
    aino.click("Approve the refund")
    mika.click("Approve the refund")
    expect mika.is_visible("Approved")
    expect becomes_true(10s, () => aino.is_visible("That ring's refund has already been approved."))
    expect not aino.is_visible("Approved")
  })
}

test "an outdated request can only be declined, and the customer reads why"
    with scenarios, test_tabs {
  play(() => {
    ann = ann_waiting()
    try_ring(ann, "RING02", 11, :loose)
    desk = open_file(signed_in("admin"), "ann")
    expect desk.texts(css(".task button")) == ["Decline…"]
    desk.click("Decline…")
    desk.type("Reason", "You've found an 11 loose.")
    desk.click("Decline")
    expect desk.count(css(".task")) == 0
    expect ann.open_tab("/rings/RING01").texts(css("blockquote")) == ["You've found an 11 loose."]
  })
}

test "an agent is warned that an earlier ring hasn't come back" with scenarios, test_tabs {
  play(() => {
    (ann, agent) = (ann_waiting(), signed_in("admin"))
    agent.send(approving(ann, "RING01", "RING02"))
    report_fit(ann, "RING02", :left_index, :tight)
    ask_for(ann, "RING02", :exchange(13))
    desk = open_file(agent, "ann")
    expect desk.texts(css(".alert")) == ["They haven't sent back RING01 yet."]

    desk.click("Record the return of RING01")
    desk.click("It's here")
    expect desk.count(css(".alert")) == 0 and stage_of(ann, "RING01") is :returned(_, _)
  })
}

// ## When the request changes under the agent

fn typed_serials(desk: BrowserTab, size: RingSize) -> List<Text> {
  [desk.value("Serial number of the new size {size}"), desk.value("The same serial number again")]
}

test "a serial number that was typed for an 11 isn't recorded as a 9" with scenarios, test_tabs {
  play(() => {
    ann = ann_waiting()
    desk = open_file(signed_in("admin"), "ann")
    type_serials(desk, 11, "RING02")
    if each(false, true) {
      desk.set_network(:late_request(2s))
      desk.click("Approve the exchange")
      desk.set_network(:ok)
    }

    ask_for(ann, "RING01", :exchange(9))
    wait(5s)
    expect typed_serials(desk, 9) == ["", ""]
    expect desk.has_text(css(".task .alert"), "was for size 11, and is now for size 9.")
    for _ in 0..2 {
      desk.click("Approve the exchange")
      wait(1s)
    }

    expect stage_of(ann, "RING01") is :requested(_)
    type_serials(desk, 9, "RING03")
    desk.click("Approve the exchange")
    expect ann.send(Server.rings.one("RING03")).size == 9
    _ = ann.send(Server.rings.register("RING02", 11, :silver))
  })
}

test "an agent is told of each change between a size and a refund, but not of another finger"
    with scenarios, test_tabs {
  play(() => {
    ann = ann_waiting()
    report_fit(ann, "RING01", :left_ring, :tight)
    report_fit(ann, "RING01", :left_thumb, :both)
    desk = open_file(signed_in("admin"), "ann")
    type_serials(desk, 11, "RING02")
    ann.send(Server.requests.ask("RING01", :left_ring, :exchange(11), ""))
    wait(5s)
    expect typed_serials(desk, 11) == ["RING02", "RING02"] and desk.count(css(".task .alert")) == 0

    ann.send(Server.requests.ask("RING01", :left_thumb, :refund, ""))
    wait(5s)
    expect desk.texts(css(".task .alert"))
      == ["This request has changed. It was for size 11, and is now for a refund."]

    ask_for(ann, "RING01", :exchange(11))
    wait(5s)
    expect typed_serials(desk, 11) == ["", ""]
    expect desk.texts(css(".task .alert"))
      == ["This request has changed. It was for a refund, and is now for size 11."]
  })
}

table Wish          | finger: Finger | remedy: Remedy {
  a_9               | :left_index    | :exchange(9)
  an_11             | :left_index    | :exchange(11)
  an_11_for_another | :left_ring     | :exchange(11)
  a_refund          | :left_thumb    | :refund
}

// How the agent's screen learns of a change.
type CatchingUp = by_waiting | by_approving | by_reloading | by_going_back

// The agent may pack a ring, and then Ann changes her request.
data Round { skips_packing: Bool, wish: Wish, catching_up: CatchingUp }
type Rounds = List<Round> where 1 <= it.size <= 4

// The size that the card asks the agent to pack, if it asks for one.
fn size_to_pack(desk: BrowserTab) -> RingSize? {
  sizes: List<RingSize> = [9, 11]
  copy try sizes.first_where(size => desk.is_visible("Serial number of the new size {size}"))
}

// The number that's typed says which size was on screen then.
fn pack(desk: BrowserTab) {
  size = size_to_pack(desk) else return
  type_serials(desk, size, "PACKED{size}")
}

fn approve_any_exchange(desk: BrowserTab) {
  if desk.is_visible("Approve the exchange") { desk.click("Approve the exchange") }
  wait(2s)
}

test "a serial number is only shown, and saved, for the size that it was typed for" (rounds: Rounds)
    with scenarios, test_tabs {
  set_time_limit(5m)
  play(() => {
    ann = ann_waiting()
    report_fit(ann, "RING01", :left_ring, :tight)
    report_fit(ann, "RING01", :left_thumb, :both)
    desk = open_file(signed_in("admin"), "ann")
    for Round { skips_packing, wish, catching_up } in rounds {
      if not skips_packing { pack(desk) }
      if catching_up is :by_going_back { desk.click("People") }
      _ = ann.post_call(Server.requests.ask("RING01", wish.finger, wish.remedy, ""))
      match catching_up {
        :by_waiting => {}
        :by_approving => approve_any_exchange(desk)
        :by_reloading => desk.reload()
        :by_going_back => desk.back()
      }

      wait(2s)
      if size_to_pack(desk) is some(size) {
        expect typed_serials(desk, size).all(typed => typed == "" or typed == "PACKED{size}")
      }
    }

    // The agent presses on, and then packs what's asked for.
    for _ in 0..2 { approve_any_exchange(desk) }
    pack(desk)
    for _ in 0..2 { approve_any_exchange(desk) }
    match stage_of(ann, "RING01") {
      :approved(outcome) => {
        serial = outcome.replacement else panic("only an exchange is approved")
        expect serial == "PACKED{ann.send(Server.rings.one(serial)).size}"
      }
      else => expect request_for(ann, "RING01").value.remedy is :refund
    }
  })
}
