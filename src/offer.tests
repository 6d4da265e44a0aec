// What a ring's page offers, and how a customer asks for it there.
import test_tabs { css }
import server/scenarios { becomes_true }
import ../share/advice { Remedy }
import ../share/catalog { RingSize }
import ../share/fingers { Finger }
import ../share/sizing { Fit }
import ./helpers {
  approving, ask_for, button_for, choices_on, joined, registration_of, report_fit, request_for,
  signed_in, stage_of, try_kit, try_ring,
}
import ./main { play }
import ./reports
import ./rings

test "a customer asks for the suggested size, and withdraws that" with scenarios, test_tabs {
  play(() => {
    ann = joined("ann")
    try_ring(ann, "RING01", 10, :loose)
    tab = ann.open_tab("/")
    expect tab.texts(css(".badge")) == ["Size 8 suggested, not yet requested"]
    tab.click("Silver, size 10")
    expect tab.is_visible("Your next size is 8")
    tab.type("Anything to add? (optional)", "It came off in the lake.")
    tab.click("Ask for size 8")
    expect tab.is_visible("You asked for size 8, for your left index finger")
    expect tab.texts(css(".steps small")) == ["Mar 1, 2027", "Not yet", "Not yet"]
    expect request_for(ann, "RING01").value.message == "It came off in the lake."

    tab.click("Withdraw")
    expect stage_of(ann, "RING01") is :in_use and tab.is_enabled("Ask for size 8")
  })
}

test "a request for another finger leaves both choices open" with scenarios, test_tabs {
  play(() => {
    ann = joined("ann")
    try_ring(ann, "RING01", 8, :tight)
    report_fit(ann, "RING01", :right_index, :tight)
    ask_for(ann, "RING01", :exchange(9))
    tab = ann.open_tab("/rings/RING01?finger=right_index")
    expect choices_on(tab) == ["Ask for size 11", "Ask for size 9"]
    tab.click("Ask for size 9")
    expect tab.is_visible("You asked for size 9, for your right index finger")
  })
}

test "the page shows one choice if the neighboring size is suggested, or isn't made"
    with scenarios, test_tabs {
  play(() => {
    (size, wanted): (RingSize, Str) = each((12, "size 13"), (13, "a refund"))
    ann = joined("ann")
    try_ring(ann, "RING01", size, :tight)
    tab = ann.open_tab("/rings/RING01")
    expect choices_on(tab) == ["Ask for {wanted}"] and tab.count(css(".second-choice")) == 0
    tab.click("Ask for {wanted}")
    expect tab.is_visible("You've asked for {wanted}.") and tab.count(css(".offer form")) == 0
  })
}

test "with no size left, the page proposes other fingers and a refund" with scenarios, test_tabs {
  play(() => {
    ann = joined("ann")
    try_ring(ann, "RING01", 9, :both)
    tab = ann.open_tab("/rings/RING01")
    expect tab.texts(css(".alternatives strong")) == [
      "Try your right index finger",
      "Try your left middle finger",
      "Try your right middle finger",
    ]

    if each(true, false) {
      tab.click("Ask for a refund")
      expect request_for(ann, "RING01").value.remedy == :refund
    } else {
      tab.click(css(".alternatives strong", text: "Try your right index finger"))
      tab.click("Just right")
      tab.click("Save and see what's next")
      expect tab.is_visible("Size 9 fits your right index finger, so there's nothing to exchange.")
      tab.click("All my rings")
      expect tab.texts(css(".badge")) == ["Fits the right index finger"]
    }
  })
}

test "a customer is told when a report has outdated their request" with scenarios, test_tabs {
  play(() => {
    ann = joined("ann")
    try_ring(ann, "RING01", 8, :tight)
    ask_for(ann, "RING01", :exchange(11))
    try_ring(ann, "RING02", 10, :loose)
    tab = ann.open_tab("/")
    expect tab.texts(css(".badge")) == ["Size 9 suggested, not yet requested", "Request outdated"]
    tab.click("Silver, size 8")
    expect tab.has_text(css(".alert"), "we can't approve this")
    expect tab.is_visible("This replaces your request for size 11.")
    tab.click("Ask for size 9")
    expect tab.count(css(".alert")) == 0 and request_for(ann, "RING01").value.remedy == :exchange(9)
  })
}

test "a size that has stopped being on offer isn't requested from a slow tab"
    with scenarios, test_tabs {
  play(() => {
    ann = joined("ann")
    try_ring(ann, "RING01", 8, :tight)
    tab = ann.open_tab("/rings/RING01")
    tab.set_network(:late_request(2s))
    tab.click("Ask for size 11")
    report_fit(ann, "RING01", :left_index, :loose)
    expect becomes_true(10s, () => {
      tab.is_visible("No size is left for that finger, so an exchange can't help.")
    })

    expect stage_of(ann, "RING01") is :in_use
  })
}

test "the page says why a size is suggested" with scenarios, test_tabs {
  play(() => {
    (size, fit, reason): (RingSize, Fit, Str) = each(
      (12, :loose, "It's in the middle"),
      (10, :loose, "It's the last size that could fit."),
      (9, :good, "You've told us that size 9 fits"),
    )

    ann = joined("ann")
    try_ring(ann, "RING01", size, fit)
    try_ring(ann, "RING02", 8, :tight)
    expect ann.open_tab("/rings/RING02").has_text(css(".offer"), reason)
  })
}

test "a ring needs a report of its own, so that the size is remembered once it's exchanged"
    with scenarios, test_tabs {
  play(() => {
    // Ann mistypes her ring's serial number, reports on it, and then registers it properly.
    ann = joined("ann")
    try_ring(ann, "TYPO01", 8, :tight)
    _ = ann.send(Server.rings.register("RING01", 8, :silver))
    expect ask_for(ann, "RING01", :exchange(11)) fails e and e.message.starts_with("First tell us")

    tab = ann.open_tab("/rings/RING01?finger=left_index")
    tab.click("Too tight")
    tab.click("Save and see what's next")
    tab.click("Ask for size 11")
    signed_in("admin").send(approving(ann, "RING01", "RING02"))

    ann.send(Server.reports.take_back(1))
    ann.send(Server.rings.remove(registration_of(ann, "TYPO01")))
    report_fit(ann, "RING02", :left_index, :loose)
    tab.visit("/rings/RING02")
    expect tab.is_visible("Your next size is 10")
  })
}

// ## Against a plain model

// These are all on the left index finger, unless `is_elsewhere`.
data Attempt { size: RingSize, fit: Fit, is_kit: Bool, is_elsewhere: Bool, is_mistake: Bool }

type Attempts = List<Attempt> where it.size <= 5

// The choices for the last attempt's ring, as SPEC.md and README.md word them, and whether the kit
// is recommended beside them. This shares no code with share/.
fn plain_offer(attempts: [Attempt]) -> (List<Remedy>, Bool) {
  var sizes: List<RingSize> = [6, 7, 8, 9, 10, 11, 12, 13]
  counted = attempts.filter(it => not it.is_elsewhere and not it.is_mistake)
  for attempt in counted {
    if attempt.fit is :tight | :both { sizes.retain(size => size > attempt.size) }
    if attempt.fit is :loose | :both { sizes.retain(size => size < attempt.size) }
  }

  latest = attempts.last() else panic("the ring has been tried")
  neighbors = sizes.filter(size => size - latest.size == if latest.fit is :tight { 1 } else { -1 })
  for is_kit in [false, true] {
    for attempt in reverse counted {
      if attempt.is_kit == is_kit and attempt.fit is :good and sizes.has(attempt.size) {
        return (exchanges(attempt.size, neighbors), false)
      }
    }
  }

  if sizes.is_empty() {
    ([:refund], false)
  } else {
    (exchanges(sizes[sizes.size / 2], neighbors), sizes.size > 1)
  }
}

fn exchanges(suggested: RingSize, others: [RingSize]) -> List<Remedy> {
  ([suggested] + others.filter(size => size != suggested)).map(size => Remedy.exchange(size))
}

// The proofs stop at the server's functions, and the page works out the offer again from what it's
// sent. So this goes from the reports to the ring that arrives, by way of the page's button.
test "what the page offers, and an agent then approves, is what a plain model gives" (
  earlier: Attempts,
  size: RingSize,
  was_tight: Bool,
  takes_the_last: Bool,
) with scenarios, test_tabs {
  set_time_limit(5m)
  fit: Fit = if was_tight { :tight } else { :loose }
  attempts =
    earlier + [Attempt { size, fit, is_kit: false, is_elsewhere: false, is_mistake: false }]
  play(() => {
    ann = joined("ann")
    var saved = List<Attempt>()
    for i, attempt in attempts {
      finger: Finger = if attempt.is_elsewhere { :right_index } else { :left_index }
      number = ann.send(Server.reports.mine()).size + 1
      if attempt.is_kit {
        latest = saved.last_where(
          it => it.is_kit
            and not it.is_mistake
            and it.size == attempt.size
            and it.is_elsewhere == attempt.is_elsewhere
        )
        is_repeat = latest?.fit == attempt.fit
        expect try_kit(ann, [(attempt.size, attempt.fit)], on: finger)
          == if is_repeat { 0 } else { 1 }
        if is_repeat { continue }
      } else {
        _ = ann.send(Server.rings.register("RING0{i}", attempt.size, :silver))
        report_fit(ann, "RING0{i}", finger, attempt.fit)
      }

      if attempt.is_mistake { ann.send(Server.reports.take_back(number)) }
      saved.push(attempt)
    }

    (serial, (choices, is_kit_recommended)) = ("RING0{earlier.size}", plain_offer(saved))
    tab = ann.open_tab("/rings/{serial}")
    expect tab.is_visible("Order the kit") == is_kit_recommended
    expect choices_on(tab) == choices.map(button_for)
    expected = choices[if takes_the_last { choices.size - 1 } else { 0 }]
    tab.click(button_for(expected))

    signed_in("admin").send(approving(ann, serial, "RING99"))
    sent = ann.send(Server.rings.mine()).first_where(ring => ring.replaces == serial)
    expect expected == if sent is some(ring) { :exchange(ring.size) } else { :refund }
  })
}
