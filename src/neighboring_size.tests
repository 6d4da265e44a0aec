// A customer asks for one size up or down, in place of the size that's suggested.
import test_tabs { css }
import extra/data_table { Query }
import server/scenarios { TestClient, checkpoint, kill, start }
import ../share/advice { Remedy }
import ../share/catalog { RingSize }
import ../share/fingers { Finger }
import ./desk { Status }
import ./helpers {
  approving, ask_for, choices_on, joined, mail_since, open_file, report_fit, request_for, signed_in,
  sizes_of, stage_of, try_kit, try_ring, type_serials,
}
import ./main { play }
import ./reports
import ./requests
import ./rings

// ## Asking

// Asks for every size and then a refund, and gives those that the server takes.
fn all_that_is_taken(
  customer: TestClient,
  serial: Str,
  finger: Finger = :left_index,
) -> List<Remedy> {
  sizes: List<RingSize> = [6, 7, 8, 9, 10, 11, 12, 13]
  (sizes.map(size => Remedy.exchange(size)) + [Remedy.refund]).filter(remedy => {
    customer.post_call(Server.requests.ask(serial, finger, remedy, "")).status() == 200
  })
}

test "each finger has its own neighboring size" with scenarios {
  play(() => {
    ann = joined("ann")
    try_ring(ann, "RING01", 10, :tight)
    report_fit(ann, "RING01", :left_little, :loose)
    expect all_that_is_taken(ann, "RING01") == [:exchange(11), :exchange(12)]
    expect all_that_is_taken(ann, "RING01", finger: :left_little) == [:exchange(8), :exchange(9)]
  })
}

test "the kit alone doesn't let a customer ask for the neighboring size" with scenarios, test_tabs {
  play(() => {
    bo = joined("bo")
    _ = bo.send(Server.rings.register("RING01", 8, :silver))
    _ = try_kit(bo, [(8, :tight), (10, :good)])
    expect all_that_is_taken(bo, "RING01").is_empty()
    report_fit(bo, "RING01", :left_index, :tight)
    expect choices_on(bo.open_tab("/rings/RING01")) == ["Ask for size 10", "Ask for size 9"]
    expect all_that_is_taken(bo, "RING01") == [:exchange(9), :exchange(10)]
  })
}

test "a customer asks for the neighboring size, changes their mind, and withdraws"
    with scenarios, test_tabs {
  play(() => {
    ann = joined("ann")
    try_ring(ann, "RING01", 8, :tight)
    tab = ann.open_tab("/rings/RING01")
    expect choices_on(tab) == ["Ask for size 11", "Ask for size 9"]
    expect tab.is_visible("Only a little tight? You can go just one size up.")
    tab.type("Anything to add? (optional)", "It's very close.")
    tab.click("Ask for size 9")
    expect request_for(ann, "RING01").value.message == "It's very close."
    expect tab.is_visible("You asked for size 9, for your left index finger")
    expect tab.is_visible("You've asked for size 9.") and tab.count(css(".alert")) == 0
    expect tab.is_visible("Your next size is 11") and tab.is_visible("Order the kit")
    expect ann.open_tab("/").texts(css(".badge")) == ["Asked for size 9"]

    expect choices_on(tab) == ["Ask for size 11"]
    expect tab.is_visible("This replaces your request for size 9.")
    tab.click("Ask for size 11")
    expect request_for(ann, "RING01").value.message == "It's very close."
    expect choices_on(tab) == ["Ask for size 9"]
    expect tab.is_visible("This replaces your request for size 11.")

    tab.click("Ask for size 9")
    tab.click("Withdraw")
    expect stage_of(ann, "RING01") is :in_use
    expect choices_on(tab) == ["Ask for size 11", "Ask for size 9"]
  })
}

// ## Answering

fn statuses(agent: TestClient) -> List<Status> {
  agent.send(Server.desk.cases(:to_answer, Query {})).rows.map(it => it.status)
}

test "a request for the neighboring size replaces the one that an agent has on screen"
    with scenarios {
  play(() => {
    (bo, agent) = (joined("bo"), signed_in("admin"))
    try_ring(bo, "RING01", 12, :loose)
    expect ask_for(bo, "RING01", :exchange(13)) fails e and e.message.ends_with("is 9.")
    ask_for(bo, "RING01", :exchange(9))
    stale = approving(bo, "RING01", "RING02")
    ask_for(bo, "RING01", :exchange(11))
    expect agent.send(stale) fails e and e.code == "changed_elsewhere"
    agent.send(approving(bo, "RING01", "RING02"))
    expect sizes_of(bo) == [11, 12]
  })
}

test "a request for the neighboring size outlasts a move of the suggestion" with scenarios {
  play(() => {
    (ann, bo, agent) = (joined("ann"), joined("bo"), signed_in("admin"))
    try_ring(ann, "RING01", 8, :tight)
    try_ring(bo, "RING02", 8, :tight)
    ask_for(ann, "RING01", :exchange(9))
    ask_for(bo, "RING02", :exchange(11))
    for customer in [copy ann, copy bo] { _ = try_kit(customer, [(12, :loose)]) }

    expect statuses(agent) == [:ready, :outdated]
    expect agent.send(approving(bo, "RING02", "RING03")) fails e and e.message.contains("outdated")
    agent.send(approving(ann, "RING01", "RING03"))
    expect sizes_of(ann) == [8, 9]
  })
}

test "a request for the neighboring size is outdated while it couldn't be made afresh"
    with scenarios {
  play(() => {
    (ann, agent) = (joined("ann"), signed_in("admin"))
    try_ring(ann, "RING01", 8, :tight)
    ask_for(ann, "RING01", :exchange(9))
    match each("it fits", "the 9 is ruled out", "no size is left") {
      "it fits" => report_fit(ann, "RING01", :left_index, :good)
      "the 9 is ruled out" => _ = try_kit(ann, [(9, :tight)])
      else => _ = try_kit(ann, [(9, :loose)])
    }

    call = approving(ann, "RING01", "RING02")
    expect statuses(agent) == [:outdated]
    expect agent.send(call) fails e and e.message.contains("outdated")

    ann.send(Server.reports.take_back(2))
    expect statuses(agent) == [:ready]
    agent.send(call)
    expect sizes_of(ann) == [8, 9]
  })
}

test "an exchange for the neighboring size gives that size everywhere, through a restart"
    with scenarios, test_tabs {
  play(() => {
    (ann, agent) = (joined("ann"), signed_in("admin"))
    _ = ann.send(Server.rings.register("RING01", 8, :copper))
    report_fit(ann, "RING01", :left_index, :tight)
    ask_for(ann, "RING01", :exchange(9))
    kill()
    start([])

    tab = agent.open_tab("/desk")
    expect tab.is_visible("Exchange size 8 for 9") and tab.is_visible("Ready")
    tab.click("ann")
    expect tab.texts(css(".task h2")) == ["Exchange size 8 for 9"]
    expect tab.texts(css(".task .alert"))
      == ["They asked for size 9, which isn't the suggested size. Size 11 is suggested."]

    since = checkpoint()
    type_serials(tab, 9, "RING02")
    tab.click("Approve the exchange")
    expect tab.texts(css(".timeline p"))[..2]
      == ["Admin approved an exchange for size 9", "ann asked for size 9"]
    sent = ann.send(Server.rings.one("RING02"))
    expect sent.size == 9 and sent.finish is :copper
    expect mail_since(since).map(it => (it.to, it.subject))
      == [("ann@example.com", "Your size 9 is on its way")]

    hers = ann.open_tab("/rings/RING01")
    expect hers.is_visible("Your exchange for size 9 is approved")
    report_fit(ann, "RING02", :left_index, :tight)
    hers.visit("/rings/RING02")
    expect choices_on(hers) == ["Ask for size 12", "Ask for size 10"]
  })
}

test "what an agent is told beside a request for the neighboring size follows the reports"
    with scenarios, test_tabs {
  play(() => {
    (ann, agent) = (joined("ann"), signed_in("admin"))
    try_ring(ann, "RING01", 8, :tight)
    ask_for(ann, "RING01", :exchange(9))
    _ = try_kit(ann, [(12, :loose)])
    tab = open_file(agent, "ann")
    expect tab.texts(css(".task .alert"))
      == ["They asked for size 9, which isn't the suggested size. Size 10 is suggested."]
    expect tab.is_enabled("Approve the exchange")

    report_fit(ann, "RING01", :left_index, :good)
    tab.reload()
    expect tab.texts(css(".task .alert")) is [only] and only.contains("can't be approved")
    expect tab.texts(css(".task button")) == ["Decline…"]
    expect ann.open_tab("/").texts(css(".badge")) == ["Request outdated"]

    ann.send(Server.reports.take_back(3))
    tab.reload()
    tab.click("Decline…")
    tab.type("Reason", "We're out of nines.")
    tab.click("Decline")
    expect ann.open_tab("/rings/RING01").is_visible("We couldn't approve your request for size 9")
  })
}

test "an agent is told of no other size beside a request for what's suggested"
    with scenarios, test_tabs {
  play(() => {
    (size, remedy): (RingSize, Remedy) =
      each((8, :exchange(11)), (12, :exchange(13)), (13, :refund))
    ann = joined("ann")
    try_ring(ann, "RING01", size, :tight)
    ask_for(ann, "RING01", remedy)
    tab = open_file(signed_in("admin"), "ann")
    expect tab.count(css(".task")) == 1 and tab.count(css(".task .alert")) == 0
  })
}
