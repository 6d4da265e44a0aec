import test_tabs { css }
import server/scenarios { TestClient, kill, start }
import ../share/catalog { RingSize }
import ./helpers {
  ann_waiting, approving, joined, open_file, report_fit, reporting, signed_in, try_kit, try_ring,
}
import ./main { play }

test "every size that's been tried is remembered, through a restart" with scenarios {
  play(() => {
    ann = joined("ann")
    try_ring(ann, "RING01", 8, :tight)
    try_ring(ann, "RING02", 11, :loose)
    report_fit(ann, "RING01", :right_ring, :good)
    kill()
    start([])
    expect ann.send(Server.reports.mine()).map(it => it.trial) == [
      Trial { finger: :left_index, size: 8, fit: :tight },
      Trial { finger: :left_index, size: 11, fit: :loose },
      Trial { finger: :right_ring, size: 8, fit: :good },
    ]
  })
}

test "a repeat adds nothing, and a report that's taken back stays on record" with scenarios {
  play(() => {
    ann = joined("ann")
    try_ring(ann, "RING01", 8, :tight)
    report_fit(ann, "RING01", :left_index, :tight)
    expect ann.send(Server.reports.mine()).size == 1

    ann.send(Server.reports.take_back(1))
    report_fit(ann, "RING01", :left_index, :tight)
    expect ann.send(Server.reports.mine()).map(it => it.is_crossed_out) == [true, false]
  })
}

test "nobody reports on someone else's ring, or takes back their report" with scenarios {
  play(() => {
    (ann, bo) = (joined("ann"), joined("bo"))
    try_ring(ann, "RING01", 8, :tight)
    expect bo.send(reporting(ann, "RING01", :left_index, :loose)) fails e and e.kind is :not_found
    expect bo.send(Server.reports.take_back(1)) fails e and e.kind is :not_found
    expect bo.send(Server.reports.mine()).is_empty()
  })
}

// ## Through the page

test "a customer says how a ring fits, and sees the sizes that remain" with scenarios, test_tabs {
  play(() => {
    ann = joined("ann")
    try_ring(ann, "RING01", 12, :loose)
    _ = ann.send(Server.rings.register("RING02", 7, :gold))
    tab = ann.open_tab("/")
    tab.click("Gold, size 7")
    tab.click("Left index finger")
    tab.click("Too tight")
    tab.click("Save and see what's next")
    expect tab.texts(css(".scale .possible b")) == ["8", "9", "10", "11"]
    expect tab.texts(css(".scale .suggested b")) == ["10"]
    expect tab.texts(css(".scale small")) == ["Tight", "Next", "Loose"]
    expect tab.is_visible("Sizes 8 to 11 are still possible")
    expect tab.texts(css(".hand.left .index .band")) == ["10"] and tab.count(css(".band")) == 1

    tab.click("It has felt different since")
    tab.click("Too loose")
    tab.click("Save and see what's next")
    expect tab.count(css(".scale .possible")) == 0 and tab.is_visible("No size is left")
    expect tab.texts(css(".scale small")) == ["Both", "Loose"]
    expect tab.texts(css(".band")) == ["×"]

    tab.click("I reported something by mistake")
    expect tab.is_enabled("Cross out: Size 7 was loose")
  })
}

test "a report is saved once, whatever the network does" with scenarios, test_tabs {
  play(() => {
    ann = joined("ann")
    _ = ann.send(Server.rings.register("RING01", 7, :gold))
    tab = ann.open_tab("/rings/RING01")
    tab.click("Right thumb")
    tab.click("Just right")
    tab.set_network(each(:lost_request(1), :lost_reply(1), :repeat(5s)))
    tab.click("Save and see what's next")
    scenarios.wait(45s)
    expect ann.send(Server.reports.mine()).map(it => it.trial)
      == [Trial { finger: :right_thumb, size: 7, fit: :good }]
    expect tab.texts(css(".hand.right .thumb .band.fits")) == ["7"]
      and tab.is_visible("Size 7 fits")
  })
}

test "each finger has its own record, in which a mistake can be crossed out"
    with scenarios, test_tabs {
  play(() => {
    ann = joined("ann")
    tab = ann.open_tab("/fingers")
    expect tab.is_visible("When you tell us how a ring fits, it will be recorded here.")

    try_ring(ann, "RING01", 8, :tight)
    try_ring(ann, "RING02", 9, :loose)
    report_fit(ann, "RING02", :right_ring, :loose)
    tab.reload()
    expect tab.texts(css(".finger-record h2")) == ["Right ring finger", "Left index finger"]
    expect tab.texts(css(".scale figcaption"))
      == ["Sizes 6 to 8 are still possible", "No size is left"]

    tab.click(css(".hand.left .index"))
    expect tab.texts(css(".list span")) == ["Size 8 was tight", "Size 9 was loose"]
    tab.click("Cross out: Size 9 was loose")
    tab.click("Cross out")
    expect tab.texts(css("del")) == ["Size 9 was loose"]
    expect tab.texts(css(".scale figcaption")) == ["Sizes 9 to 13 are still possible"]
  })
}

// ## When the reports disagree

test "a ring that was both, and then fitted well, isn't called a keeper" with scenarios, test_tabs {
  play(() => {
    ann = joined("ann")
    try_ring(ann, "RING01", 8, :both)
    report_fit(ann, "RING01", :left_index, :good)
    tab = ann.open_tab("/rings/RING01")
    expect tab.is_visible("No size is left")
    expect tab.texts(css(".offer h3")) == ["Your reports disagree"]
    expect ann.open_tab("/").texts(css(".badge")) == ["Reports disagree on the left index finger"]
    expect tab.texts(css(".offer li span")) == ["Size 8 was both tight and loose"]
    expect not tab.screen().lower_ascii().contains("fits")
    expect tab.count(css(".offer form, .offer .alert")) == 0

    if each(true, false) {
      tab.click("Cross out: Size 8 was both tight and loose")
      tab.click("Cross out")
      expect tab.is_visible("This one's a keeper")
    } else {
      tab.click("It has felt different since")
      tab.click("Both, at different times")
      tab.click("Save and see what's next")
      expect tab.is_enabled("Ask for a refund")
    }
  })
}

test "a report on an exchanged ring can disagree too, and crossing it out takes an agent"
    with scenarios, test_tabs {
  play(() => {
    (ann, agent) = (ann_waiting(), signed_in("admin"))
    agent.send(approving(ann, "RING01", "RING02"))
    report_fit(ann, "RING02", :left_index, :good)
    expect ann.open_tab("/rings/RING02").is_visible("This one's a keeper")

    try_ring(ann, "RING03", 7, :good)
    tab = ann.open_tab("/rings/RING03")
    expect tab.is_visible("Your reports disagree")
    expect tab.texts(css(".offer li span")) == ["Size 8 was tight"]
    expect tab.has_text(css(".offer .alert"), "Crossing out a report on RING01 takes an agent")
    expect tab.count(css(".offer button")) == 0
    expect tab.texts(css(".scale small")) == ["Disagree", "Tight", "Fits"]

    file = open_file(agent, "ann")
    expect file.texts(css(".ring-rows .badge"))[0] == "Reports disagree on the left index finger"
    file.click("Cross out: Size 8 was tight")
    file.click("Cross out")
    expect scenarios.becomes_true(15s, () => tab.is_visible("This one's a keeper"))
  })
}

// This is a report on RING00 and the left index finger if `is_own`, and otherwise on a new ring
// or the kit.
data Wearing {
  is_own: Bool,
  is_kit: Bool,
  size: RingSize,
  fit: Fit,
  is_elsewhere: Bool,
  is_mistake: Bool,
}

type Wearings = List<Wearing> where it.size <= 3

fn report_all(customer: TestClient, wearings: [Wearing]) {
  for i, worn in wearings {
    serial: Text = if worn.is_own { "RING00" } else { "OTHER{i}" }
    is_kit = worn.is_kit and not worn.is_own
    if not worn.is_own and not is_kit {
      _ = customer.send(Server.rings.register(serial, worn.size, :silver))
    }

    finger: Finger = if worn.is_elsewhere and not worn.is_own { :right_index } else { :left_index }
    number = customer.send(Server.reports.mine()).size + 1
    if is_kit {
      _ = try_kit(customer, [(worn.size, worn.fit)], on: finger)
    } else {
      report_fit(customer, serial, finger, worn.fit)
    }

    is_saved = customer.send(Server.reports.mine()).size == number
    if worn.is_mistake and is_saved { customer.send(Server.reports.take_back(number)) }
  }
}

// As NOTES.md words it. This shares no code with share/.
table plainly_rules_out(fit: Fit, is_smaller: Bool, is_larger: Bool) -> Bool {
  :both  | _     | _     => true
  :tight | false | _     => true
  :loose | _     | false => true
  _      | _     | _     => false
}

test "a ring is said to fit only if no report rules out its size, or else those are named" (
  size: RingSize,
  earlier: Wearings,
  later: Wearings,
) with scenarios, test_tabs {
  set_time_limit(5m)
  fitting = Wearing {
    is_own: true,
    is_kit: false,
    size,
    fit: :good,
    is_elsewhere: false,
    is_mistake: false,
  }

  play(() => {
    ann = joined("ann")
    _ = ann.send(Server.rings.register("RING00", size, :gold))
    report_all(ann, earlier + [fitting] + later)
    counted = ann.send(Server.reports.mine())
      .filter(it => not it.is_crossed_out and it.trial.finger is :left_index)
    against = counted.filter(it => {
      plainly_rules_out(it.trial.fit, it.trial.size < size, it.trial.size > size)
    })

    has_offer = counted.last_where(it => it.serial == "RING00")?.trial.fit != :good
      and counted.last_where(it => it.serial is not none and it.trial.size == size)?.trial.fit
        != :good
    disagrees = not has_offer and not against.is_empty()

    tab = ann.open_tab("/")
    badge = tab.texts(css(".ring-card:has(.finish-gold) .badge"))
    expect (badge == ["Fits the left index finger"]) == against.is_empty()
    expect (badge == ["Reports disagree on the left index finger"]) == disagrees

    tab.click("Gold, size {size}")
    expect tab.screen().contains("keeper") == against.is_empty()
    expect tab.screen().contains("Size {size} fits") == against.is_empty()
    expect not tab.texts(css(".scale li:not(.possible) small")).has("Fits")
    expect tab.is_visible("Your reports disagree") == disagrees
    expect (tab.count(css(".offer form")) == 1) == has_offer

    named = tab.texts(css(".offer li small")).map(it => Text(it.cut_text(" · ").1 else ""))
    expect named
      == if disagrees { against.map(it => Text(it.serial else "Sizing kit")) } else { [] }
  })
}
