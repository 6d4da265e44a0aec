import test_tabs { css }
import server/scenarios { TestClient, kill, start }
import ./customers
import ./helpers {
  ann_waiting, approving, ask_for, customer_id, history_of, joined, open_file, race, report_fit,
  request_for, signed_in, try_kit, try_ring,
}
import ./main { play }
import ./reports
import ./rings

fn found_by(customer: TestClient) -> List<(RingSize, Fit)> {
  customer.send(Server.reports.mine()).map(it => (it.trial.size, it.trial.fit))
}

test "each mark is a report from the kit, smallest size first, through a restart" with scenarios {
  play(() => {
    ann = joined("ann")
    try_ring(ann, "RING01", 8, :tight)
    expect try_kit(ann, [(10, :loose), (9, :good)]) == 2
    kill()
    start([])
    expect try_kit(ann, [(9, :good), (10, :loose)]) == 0 and history_of("ann").size == 4
    expect ann.send(Server.reports.mine()).map(it => (it.serial, it.trial)) == [
      (some("RING01"), Trial { finger: :left_index, size: 8, fit: :tight, source: :ring }),
      (none, Trial { finger: :left_index, size: 9, fit: :good, source: :kit }),
      (none, Trial { finger: :left_index, size: 10, fit: :loose, source: :kit }),
    ]

    ask_for(ann, "RING01", :exchange(9))
  })
}

test "a mark is skipped only if it repeats its size's latest kit report that counts on that finger"
    with scenarios {
  play(() => {
    ann = joined("ann")
    try_ring(ann, "RING01", 8, :tight)
    expect try_kit(ann, [(8, :tight)]) == 1
    expect try_kit(ann, [(8, :tight)], on: :right_index) == 1
    expect try_kit(ann, [(8, :good)]) == 1
    expect try_kit(ann, [(8, :tight)]) == 1

    report_fit(ann, "RING01", :left_index, :good)
    expect try_kit(ann, [(7, :tight), (8, :tight)]) == 1

    ann.send(Server.reports.take_back(5))
    expect try_kit(ann, [(8, :good)]) == 0
    expect try_kit(ann, [(8, :tight)]) == 1
  })
}

test "going back to an earlier size that fitted moves the suggestion only once the later is crossed out"
    with scenarios, test_tabs {
  play(() => {
    bo = joined("bo")
    try_ring(bo, "RING01", 8, :tight)
    expect [RingSize(10), 11, 10].map(size => try_kit(bo, [(size, :good)])) == [1, 1, 0]
    expect bo.open_tab("/rings/RING01").is_visible("Your next size is 11")
    expect ask_for(bo, "RING01", :exchange(10)) fails e and e.message.ends_with("is 11.")

    bo.send(Server.reports.take_back(3))
    expect bo.open_tab("/rings/RING01").is_visible("Your next size is 10")
    ask_for(bo, "RING01", :exchange(10))
    expect ask_for(bo, "RING01", :exchange(11)) fails e and e.message.ends_with("is 10.")
  })
}

test "an entry that's empty, out of order, out of range or marks a size twice is refused whole"
    with scenarios {
  play(() => {
    ann = joined("ann")
    expect try_kit(ann, [(8, :loose), (10, :tight)]) fails e
      and e.message.starts_with("Sizes 8 and 10 clash.")
    expect try_kit(ann, [(6, :tight), (10, :tight), (9, :good)]) fails e
      and e.message.starts_with("Sizes 9 and 10 clash.")
    expect try_kit(ann, [(9, :both), (10, :good), (13, :loose)]) fails e
      and e.message.starts_with("Sizes 9 and 10 clash.")
    expect try_kit(ann, []) fails e and e.message == "Mark at least one size."

    entry = `{"finger":"left_index","marks":[[8,"tight"],[SIZE,"loose"]]}`
    for size in ["14", "5", "8"] {
      expect ann.post("/_calls/kit_results/enter", entry.replace("SIZE", size)).status() == 400
    }

    expect found_by(ann) == [] and history_of("ann").size == 0
    expect ann.post("/_calls/kit_results/enter", entry.replace("SIZE", "13")).status() == 200
  })
}

// As NOTES.md words it, by reading along the row of sizes.
fn plainly_runs_in_order(take fits: List<Fit>) -> Bool {
  while fits.first() == :tight { _ = fits.remove(0) }
  while fits.last() == :loose { _ = fits.pop() }
  fits.all(it => it is :good) or fits.all(it => it is :both)
}

test "marks clash exactly when they don't run tight, then fitting well or both, then loose" {
  choices: List<Fit?> = [none, :tight, :good, :both, :loose]
  for code in 0..choices.size.pow(5) {
    var marks = Marks(), fits = List<Fit>()
    for at, size in [RingSize(6), 7, 9, 12, 13] {
      fit = choices[code / choices.size.pow(at) % choices.size] else continue
      marks[size] = fit
      fits.push(fit)
    }

    expect (clash(marks) is none) == plainly_runs_in_order(fits)
  }
}

test "the kit alone gets no ring exchanged or refunded" with scenarios {
  play(() => {
    bo = joined("bo")
    (fit, remedy): (Fit, advice.Remedy) = each((:tight, :exchange(10)), (:both, :refund))
    _ = try_kit(bo, [(7, fit), (12, :loose)])
    _ = bo.send(Server.rings.register("RING02", 7, :silver))
    expect ask_for(bo, "RING02", remedy) fails e and e.message.starts_with("First tell us")

    report_fit(bo, "RING02", :left_index, :tight)
    ask_for(bo, "RING02", remedy)
  })
}

test "a kit report outdates a request only if it changes the offer" with scenarios {
  play(() => {
    (ann, agent) = (ann_waiting(), signed_in("admin"))
    (asked, approval) = (request_for(ann, "RING01").value, approving(ann, "RING01", "RING02"))
    _ = try_kit(ann, [(8, :good)])
    _ = try_kit(ann, [(9, :loose)])
    expect agent.send(approval) fails e and e.message.contains("outdated")
    expect request_for(ann, "RING01").value == asked

    ann.send(Server.reports.take_back(3))
    agent.send(approval)
    expect ann.send(Server.rings.one("RING02")).size == 11
  })
}

test "a kit report can be taken back until the next approval for its finger" with scenarios {
  play(() => {
    (ann, agent) = (joined("ann"), signed_in("admin"))
    try_ring(ann, "RING01", 8, :tight)
    _ = try_kit(ann, [(9, :good), (10, :loose)])
    _ = try_kit(ann, [(7, :tight)], on: :right_index)
    ask_for(ann, "RING01", :exchange(9))
    agent.send(approving(ann, "RING01", "RING02"))
    _ = try_kit(ann, [(12, :loose)])
    kill()
    start([])
    expect ann.send(Server.reports.mine()).map(it => it.is_settled)
      == [true, true, true, false, false]
    for number in [2, 3] {
      expect ann.send(Server.reports.take_back(number)) fails e
        and e.message.contains("takes an agent")
    }

    ann.send(Server.reports.take_back(5))
    report_fit(ann, "RING02", :left_index, :tight)
    ask_for(ann, "RING02", :refund)
    if each(true, false) {
      agent.send(Server.customers.cross_out(customer_id("ann"), 3))
      ask_for(ann, "RING02", :exchange(12))
    } else {
      _ = try_kit(ann, [(13, :loose)])
      agent.send(approving(ann, "RING02"))
      expect ann.send(Server.reports.take_back(7)) fails e and e.message.contains("takes an agent")
    }

    ann.send(Server.reports.take_back(4))
  })
}

test "another customer's approval settles no kit report" with scenarios {
  play(() => {
    bo = joined("bo")
    _ = try_kit(bo, [(9, :good)])
    signed_in("admin").send(approving(ann_waiting(), "RING01", "RING02"))
    bo.send(Server.reports.take_back(1))
  })
}

test "a kit report is either taken back or counted by an approval, and never both" with scenarios {
  play(() => {
    (ann, agent) = (joined("ann"), signed_in("admin"))
    try_ring(ann, "RING01", 8, :tight)
    _ = try_kit(ann, [(9, :loose)])
    ask_for(ann, "RING01", :refund)
    (approval, taking_back) = (approving(ann, "RING01"), Server.reports.take_back(2))
    race([agent.new_call(approval), ann.new_call(taking_back)], replies => {
      is_taken_back = ann.send(Server.reports.mine())[1].is_crossed_out
      expect replies.map(it => it.status()) == if is_taken_back { [400, 200] } else { [200, 400] }
    })
  })
}

test "an entry is saved whole and once, even if the server crashes or its disk fails"
    with scenarios {
  play(() => {
    ann = joined("ann")
    marks: List<(RingSize, Fit)> = [(8, :tight), (9, :good), (10, :good), (11, :loose)]
    entry = Server.kit_results.enter(:left_index, Map.of(marks, it => it))
    _ = simulate(() => ann.post_call(entry))
    expect try_kit(ann, marks) is 0 | 4
    expect found_by(ann) == marks and history_of("ann").size == 4
  })
}

// ## Through the page

test "a customer and an agent both see which reports are the kit's" with scenarios, test_tabs {
  play(() => {
    ann = joined("ann")
    try_ring(ann, "RING01", 8, :tight)
    _ = try_kit(ann, [(9, :good), (10, :loose)])
    kill()
    start([])
    file = open_file(signed_in("admin"), "ann")
    fingers = ann.open_tab("/fingers")
    for tab in [copy file, copy fingers] {
      expect tab.texts(css(".finger-record .list span"))
        == ["Size 8 was tight", "Kit size 9 fitted well", "Kit size 10 was loose"]
      expect tab.texts(css(".scale small")) == ["Tight", "Fits", "Loose"]
      expect tab.texts(css(".scale li:has(.source) b")) == ["9", "10"]
      expect tab.is_visible("Only size 9 is left. The kit's 9 fitted well.")
    }

    expect file.texts(css(".timeline p"))[..3] == [
      "ann reported that kit size 10 was loose on the left index finger",
      "ann reported that kit size 9 fitted well on the left index finger",
      "ann reported that size 8 was tight on the left index finger",
    ]

    expect fingers.texts(css(".band")) == ["9"] and fingers.count(css(".band.fits")) == 0
    fingers.click("Right index finger")
    expect fingers.is_visible("Sizes 6 to 13 are still possible")

    fingers.visit("/rings/RING01")
    expect fingers.is_enabled("Ask for size 9")
    expect fingers.has_text(css(".offer"), "the sizing kit's size 9 fitted this finger well")
  })
}

test "a size that fits in the kit doesn't make a tight ring fit" with scenarios, test_tabs {
  play(() => {
    ann = ann_waiting()
    _ = try_kit(ann, [(8, :good)])
    tab = ann.open_tab("/")
    expect tab.texts(css(".badge")) == ["Asked for size 11"]
    tab.click("Silver, size 8")
    expect tab.texts(css(".offer h3")) == ["Your next size is 11"] and tab.count(css(".alert")) == 0
    expect not tab.screen().lower_ascii().contains("fits") and tab.count(css(".source")) == 0

    _ = try_kit(ann, [(9, :loose)])
    tab.reload()
    expect tab.is_visible("No size is left") and tab.is_enabled("Ask for a refund")
    expect tab.has_text(css(".alert"), "we can't approve this")

    tab.click("I reported something by mistake")
    tab.click("Cross out: Kit size 9 was loose")
    tab.click("Cross out")
    signed_in("admin").send(approving(ann, "RING01", "RING02"))
  })
}

test "a ring that fitted is suggested ahead of the kit, until the kit disagrees with it"
    with scenarios, test_tabs {
  play(() => {
    ann = joined("ann")
    try_ring(ann, "RING03", 10, :good)
    try_ring(ann, "RING01", 8, :tight)
    _ = try_kit(ann, [(9, :good)])
    expect ann.open_tab("/rings/RING01").is_enabled("Ask for size 10")

    _ = try_kit(ann, [(8, :tight), (10, :loose)])
    expect ann.open_tab("/rings/RING01").is_enabled("Ask for size 9")
    tab = ann.open_tab("/rings/RING03")
    expect tab.texts(css(".offer h3")) == ["Your reports disagree"]
    expect tab.texts(css(".offer li span")) == ["Kit size 10 was loose"]
    expect tab.texts(css(".source")) == ["ring and kit", "kit", "kit"]
    expect tab.is_enabled("Cross out: Kit size 10 was loose") and tab.count(css(".alert")) == 0

    ask_for(ann, "RING01", :exchange(9))
    signed_in("admin").send(approving(ann, "RING01", "RING02"))
    tab.reload()
    expect tab.count(css(".offer button")) == 0
    expect tab.has_text(css(".offer .alert"), "a report on the sizing kit takes an agent")
  })
}

test "only an agent is offered to cross out a kit report that's settled" with scenarios, test_tabs {
  play(() => {
    (ann, agent) = (joined("ann"), signed_in("admin"))
    try_ring(ann, "RING01", 8, :tight)
    _ = try_kit(ann, [(9, :good), (10, :loose)])
    _ = try_kit(ann, [(7, :tight)], on: :right_index)
    ask_for(ann, "RING01", :exchange(9))
    agent.send(approving(ann, "RING01", "RING02"))
    _ = try_kit(ann, [(12, :loose)])
    tab = ann.open_tab("/fingers")
    expect tab.texts(css(".list li:has(button) span"))
      == ["Kit size 12 was loose", "Kit size 7 was tight"]
    tab.click("Cross out: Kit size 12 was loose")
    tab.click("Cross out")
    report_fit(ann, "RING02", :left_index, :tight)
    expect ann.open_tab("/rings/RING02").is_enabled("Ask for a refund")

    file = open_file(agent, "ann")
    file.click("Cross out: Kit size 10 was loose")
    file.click("Cross out")
    expect file.texts(css(".timeline p"))[0]
      == "Admin crossed out that kit size 10 was loose on the left index finger"
    tab.visit("/rings/RING02")
    expect tab.is_visible("Sizes 10 to 13 are still possible") and tab.is_enabled("Ask for size 12")
  })
}

test "someone with no ring enters results, and is suggested a size" with scenarios, test_tabs {
  play(() => {
    bo = joined("bo")
    tab = bo.open_tab("/")
    tab.click("Sizing kit")
    tab.click("Left index finger")
    for label in ["Size 12: Loose", "Size 9: Both", "Size 9: No mark", "Size 7: Tight"] {
      tab.click(label)
    }

    tab.set_network(each(:ok, :lost_reply(1)))
    tab.click("Save these results")
    expect scenarios.becomes_true(30s, () => tab.is_visible("Saved 2 new results"))
    expect found_by(bo) == [(7, :tight), (12, :loose)] and tab.is_checked("Size 7: No mark")
    expect tab.is_visible("Sizes 8 to 11 are still possible")
    expect tab.texts(css(".scale .suggested b")) == ["10"]

    tab.click("Size 7: Tight")
    tab.click("Save these results")
    expect tab.is_visible("You've told us that already, so there was nothing to save.")

    _ = bo.send(Server.rings.register("RING02", 7, :silver))
    tab.visit("/rings/RING02?finger=left_index")
    expect tab.count(css(".offer")) == 0
    tab.click("Too tight")
    tab.click("Save and see what's next")
    expect tab.is_enabled("Ask for size 10")
  })
}

test "a refused entry says why, and keeps its marks to be put right" with scenarios, test_tabs {
  play(() => {
    ann = joined("ann")
    tab = ann.open_tab("/kit?finger=left_index")
    tab.click("Save these results")
    expect tab.is_visible("Mark at least one size.")

    for label in ["Size 8: Tight", "Size 9: Both", "Size 10: Fits", "Size 11: Loose"] {
      tab.click(label)
    }

    tab.click("Save these results")
    expect tab.has_text(css(".marks .form-error"), "Sizes 9 and 10 clash.") and found_by(ann) == []

    tab.click("Size 9: Fits")
    tab.click("Save these results")
    expect found_by(ann) == [(8, :tight), (9, :good), (10, :good), (11, :loose)]
    expect tab.texts(css(".scale .suggested b")) == ["10"]

    // One finger's marks aren't carried over to another.
    tab.click("Size 6: Tight")
    tab.click("Right thumb")
    expect tab.is_checked("Size 6: No mark")
  })
}

test "a ring's page recommends the kit, until what's found with it settles the size"
    with scenarios, test_tabs {
  play(() => {
    ann = joined("ann")
    try_ring(ann, "RING01", 8, :tight)
    tab = ann.open_tab("/rings/RING01")
    expect tab.is_enabled("Ask for size 11")
    tab.click("Order the kit")
    expect tab.is_enabled("Order a kit")

    tab.back()
    tab.click("Enter what I found with it")
    for label in ["Size 9: Fits", "Size 10: Loose", "Save these results"] { tab.click(label) }
    tab.back()
    expect tab.is_enabled("Ask for size 9") and tab.count(css(".kit-tip")) == 0
  })
}
