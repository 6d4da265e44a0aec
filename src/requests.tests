import test_tabs { css }
import server/scenarios { TestClient, wait }
import ../share/catalog
import ./helpers {
  approving, ask_for, choices_on, history_of, joined, open_file, registration_of, report_fit,
  reporting, request_for, signed_in, stage_of, try_kit, try_ring,
}
import ./main { play }
import ./reports

test "a customer can ask only for the suggested size or the neighboring one" with scenarios {
  play(() => {
    ann = joined("ann")
    try_ring(ann, "RING01", 8, :tight)
    for remedy in [Remedy.refund, :exchange(7), :exchange(8), :exchange(10), :exchange(12)] {
      expect ask_for(ann, "RING01", remedy) fails e
        and e.message == "Going by all that you've told us, the size to try now is 11."
    }

    for remedy in [Remedy.exchange(11), :exchange(9)] {
      ask_for(ann, "RING01", remedy)
      expect request_for(ann, "RING01").value.remedy == remedy
      expect ask_for(ann, "RING01", remedy) fails e and e.message.contains("already asked")
    }
  })
}

// Asks for every size and then a refund, and gives those that the server takes.
fn all_that_is_taken(
  customer: TestClient,
  serial: Str,
  finger: Finger = :left_index,
) -> List<Remedy> {
  sizes: List<catalog.RingSize> = [6, 7, 8, 9, 10, 11, 12, 13]
  (sizes.map(size => Remedy.exchange(size)) + [Remedy.refund]).filter(remedy => {
    customer.post_call(Server.requests.ask(serial, finger, remedy, "")).status() == 200
  })
}

test "each finger has its own neighboring size" with scenarios {
  play(() => {
    ann = joined("ann")
    try_ring(ann, "RING01", 10, :tight)
    report_fit(ann, "RING01", :left_little, :loose)
    expect all_that_is_taken(ann, "RING01") == [:exchange(11), :exchange(12)]
    expect all_that_is_taken(ann, "RING01", finger: :left_little) == [:exchange(8), :exchange(9)]
  })
}

test "the kit alone doesn't let a customer ask for the neighboring size" with scenarios, test_tabs {
  play(() => {
    bo = joined("bo")
    _ = bo.send(Server.rings.register("RING01", 8, :silver))
    _ = try_kit(bo, [(8, :tight), (10, :good)])
    expect all_that_is_taken(bo, "RING01").is_empty()
    report_fit(bo, "RING01", :left_index, :tight)
    expect choices_on(bo.open_tab("/rings/RING01")) == ["Ask for size 10", "Ask for size 9"]
    expect all_that_is_taken(bo, "RING01") == [:exchange(9), :exchange(10)]
  })
}

test "when all of their rings together leave no size, only a refund is on offer" with scenarios {
  play(() => {
    ann = joined("ann")
    try_ring(ann, "RING01", 8, :tight)
    ask_for(ann, "RING01", :exchange(11))
    try_ring(ann, "RING02", 9, :loose)
    expect ask_for(ann, "RING01", :exchange(each(9, 11))) fails e
      and e.message == "No size is left for that finger, so an exchange can't help."
    ask_for(ann, "RING01", :refund)
    expect request_for(ann, "RING01").value.remedy == :refund
  })
}

test "nothing is on offer for a ring that fits, or after its report is taken back" with scenarios {
  play(() => {
    ann = joined("ann")
    try_ring(ann, "RING01", 8, :tight)
    ann.send(each(Server.reports.take_back(1), reporting(ann, "RING01", :left_index, :good)))
    expect ask_for(ann, "RING01", :exchange(11)) fails e and e.message.starts_with("First tell us")
  })
}

test "one customer's reports don't affect another's, even if they share a size" with scenarios {
  play(() => {
    (ann, bo) = (joined("ann"), joined("bo"))
    try_ring(ann, "RING01", 8, :tight)
    try_ring(bo, "RING02", 8, :loose)
    ask_for(ann, "RING01", :exchange(11))
    ask_for(bo, "RING02", :exchange(7))
  })
}

test "only its owner can make or withdraw a ring's request" with scenarios {
  play(() => {
    (ann, bo) = (joined("ann"), joined("bo"))
    try_ring(ann, "RING01", 8, :tight)
    expect ask_for(bo, "RING01", :exchange(11)) fails e and e.kind is :not_found

    ask_for(ann, "RING01", :exchange(11))
    withdrawing = Server.requests.withdraw("RING01", request_for(ann, "RING01"))
    expect bo.send(withdrawing) fails e and e.kind is :not_found
    ann.send(withdrawing)
    expect stage_of(ann, "RING01") is :in_use

    // The same call, arriving late, doesn't withdraw a newer request.
    scenarios.wait(1m)
    ask_for(ann, "RING01", :exchange(11))
    expect ann.send(withdrawing) fails e and e.code == "changed_elsewhere"
  })
}

// ## Through the page

test "a customer asks for the suggested size, and withdraws that" with scenarios, test_tabs {
  play(() => {
    ann = joined("ann")
    try_ring(ann, "RING01", 10, :loose)
    tab = ann.open_tab("/")
    expect tab.texts(css(".badge")) == ["Size 8 suggested, not yet requested"]
    tab.click("Silver, size 10")
    expect tab.is_visible("Your next size is 8")
    tab.type("Anything to add? (optional)", "It came off in the lake.")
    tab.click("Ask for size 8")
    expect tab.is_visible("You asked for size 8, for your left index finger")
    expect tab.texts(css(".steps small")) == ["Mar 1, 2027", "Not yet", "Not yet"]
    expect request_for(ann, "RING01").value.message == "It came off in the lake."

    tab.click("Withdraw")
    expect stage_of(ann, "RING01") is :in_use and tab.is_enabled("Ask for size 8")
  })
}

test "a customer asks for the neighboring size, changes their mind, and withdraws"
    with scenarios, test_tabs {
  play(() => {
    ann = joined("ann")
    try_ring(ann, "RING01", 8, :tight)
    tab = ann.open_tab("/rings/RING01")
    expect choices_on(tab) == ["Ask for size 11", "Ask for size 9"]
    expect tab.is_visible("Only a little tight? You can go just one size up.")
    tab.type("Anything to add? (optional)", "It's very close.")
    tab.click("Ask for size 9")
    expect request_for(ann, "RING01").value.message == "It's very close."
    expect tab.is_visible("You asked for size 9, for your left index finger")
    expect tab.is_visible("You've asked for size 9.") and tab.count(css(".alert")) == 0
    expect tab.is_visible("Your next size is 11") and tab.is_visible("Order the kit")
    expect ann.open_tab("/").texts(css(".badge")) == ["Asked for size 9"]

    expect choices_on(tab) == ["Ask for size 11"]
    expect tab.is_visible("This replaces your request for size 9.")
    tab.click("Ask for size 11")
    expect request_for(ann, "RING01").value.message == "It's very close."
    expect choices_on(tab) == ["Ask for size 9"]
    expect tab.is_visible("This replaces your request for size 11.")

    tab.click("Ask for size 9")
    tab.click("Withdraw")
    expect stage_of(ann, "RING01") is :in_use
    expect choices_on(tab) == ["Ask for size 11", "Ask for size 9"]
  })
}

test "Enter in the message asks for the suggested size" with scenarios, test_tabs {
  play(() => {
    bo = joined("bo")
    try_ring(bo, "RING01", 12, :loose)
    tab = bo.open_tab("/rings/RING01")
    expect choices_on(tab) == ["Ask for size 9", "Ask for size 11"]
    expect tab.is_visible("Only a little loose? You can go just one size down.")
    tab.press_in("Anything to add? (optional)", "enter")
    expect request_for(bo, "RING01").value.remedy == :exchange(9)
  })
}

test "a request for another finger leaves both choices open" with scenarios, test_tabs {
  play(() => {
    ann = joined("ann")
    try_ring(ann, "RING01", 8, :tight)
    report_fit(ann, "RING01", :right_index, :tight)
    ask_for(ann, "RING01", :exchange(9))
    tab = ann.open_tab("/rings/RING01?finger=right_index")
    expect choices_on(tab) == ["Ask for size 11", "Ask for size 9"]
    tab.click("Ask for size 9")
    expect tab.is_visible("You asked for size 9, for your right index finger")
  })
}

test "the page shows one choice if the neighboring size is suggested, or isn't made"
    with scenarios, test_tabs {
  play(() => {
    (size, wanted): (catalog.RingSize, Str) = each((12, "size 13"), (13, "a refund"))
    ann = joined("ann")
    try_ring(ann, "RING01", size, :tight)
    tab = ann.open_tab("/rings/RING01")
    expect choices_on(tab) == ["Ask for {wanted}"] and tab.count(css(".second-choice")) == 0
    tab.click("Ask for {wanted}")
    expect tab.is_visible("You've asked for {wanted}.") and tab.count(css(".offer form")) == 0
  })
}

test "with no size left, the page proposes other fingers and a refund" with scenarios, test_tabs {
  play(() => {
    ann = joined("ann")
    try_ring(ann, "RING01", 9, :both)
    tab = ann.open_tab("/rings/RING01")
    expect tab.texts(css(".alternatives strong")) == [
      "Try your right index finger",
      "Try your left middle finger",
      "Try your right middle finger",
    ]

    if each(true, false) {
      tab.click("Ask for a refund")
      expect request_for(ann, "RING01").value.remedy == :refund
    } else {
      tab.click(css(".alternatives strong", text: "Try your right index finger"))
      tab.click("Just right")
      tab.click("Save and see what's next")
      expect tab.is_visible("Size 9 fits your right index finger, so there's nothing to exchange.")
      tab.click("All my rings")
      expect tab.texts(css(".badge")) == ["Fits the right index finger"]
    }
  })
}

test "a customer is told when a report has outdated their request" with scenarios, test_tabs {
  play(() => {
    ann = joined("ann")
    try_ring(ann, "RING01", 8, :tight)
    ask_for(ann, "RING01", :exchange(11))
    try_ring(ann, "RING02", 10, :loose)
    tab = ann.open_tab("/")
    expect tab.texts(css(".badge")) == ["Size 9 suggested, not yet requested", "Request outdated"]
    tab.click("Silver, size 8")
    expect tab.has_text(css(".alert"), "we can't approve this")
    expect tab.is_visible("This replaces your request for size 11.")
    tab.click("Ask for size 9")
    expect tab.count(css(".alert")) == 0 and request_for(ann, "RING01").value.remedy == :exchange(9)
  })
}

test "a size that has stopped being on offer isn't requested from a slow tab"
    with scenarios, test_tabs {
  play(() => {
    ann = joined("ann")
    try_ring(ann, "RING01", 8, :tight)
    tab = ann.open_tab("/rings/RING01")
    tab.set_network(:late_request(2s))
    tab.click("Ask for size 11")
    report_fit(ann, "RING01", :left_index, :loose)
    expect scenarios.becomes_true(10s, () => {
      tab.is_visible("No size is left for that finger, so an exchange can't help.")
    })

    expect stage_of(ann, "RING01") is :in_use
  })
}

test "the page says why a size is suggested" with scenarios, test_tabs {
  play(() => {
    (size, fit, reason): (catalog.RingSize, sizing.Fit, Str) = each(
      (12, :loose, "It's in the middle"),
      (10, :loose, "It's the last size that could fit."),
      (9, :good, "You've told us that size 9 fits"),
    )

    ann = joined("ann")
    try_ring(ann, "RING01", size, fit)
    try_ring(ann, "RING02", 8, :tight)
    expect ann.open_tab("/rings/RING02").has_text(css(".offer"), reason)
  })
}

test "a ring needs a report of its own, so that the size is remembered once it's exchanged"
    with scenarios, test_tabs {
  play(() => {
    // Ann mistypes her ring's serial number, reports on it, and then registers it properly.
    ann = joined("ann")
    try_ring(ann, "TYPO01", 8, :tight)
    _ = ann.send(Server.rings.register("RING01", 8, :silver))
    expect ask_for(ann, "RING01", :exchange(11)) fails e and e.message.starts_with("First tell us")

    tab = ann.open_tab("/rings/RING01?finger=left_index")
    tab.click("Too tight")
    tab.click("Save and see what's next")
    tab.click("Ask for size 11")
    signed_in("admin").send(approving(ann, "RING01", "RING02"))

    ann.send(Server.reports.take_back(1))
    ann.send(Server.rings.remove(registration_of(ann, "TYPO01")))
    report_fit(ann, "RING02", :left_index, :loose)
    tab.visit("/rings/RING02")
    expect tab.is_visible("Your next size is 10")
  })
}

// ## Against a plain model

// These are all on the left index finger, unless `is_elsewhere`.
data Attempt {
  size: catalog.RingSize,
  fit: sizing.Fit,
  is_kit: Bool,
  is_elsewhere: Bool,
  is_mistake: Bool,
}

type Attempts = List<Attempt> where it.size <= 5

// The choices for the last attempt's ring, as SPEC.md and NOTES.md word them, and whether the kit
// is recommended beside them. This shares no code with share/.
fn plain_offer(attempts: [Attempt]) -> (List<Remedy>, Bool) {
  var sizes: List<catalog.RingSize> = [6, 7, 8, 9, 10, 11, 12, 13]
  counted = attempts.filter(it => not it.is_elsewhere and not it.is_mistake)
  for attempt in counted {
    if attempt.fit is :tight | :both { sizes.retain(size => size > attempt.size) }
    if attempt.fit is :loose | :both { sizes.retain(size => size < attempt.size) }
  }

  latest = attempts.last() else panic("the ring has been tried")
  neighbors = sizes.filter(size => size - latest.size == if latest.fit is :tight { 1 } else { -1 })
  for is_kit in [false, true] {
    for attempt in reverse counted {
      if attempt.is_kit == is_kit and attempt.fit is :good and sizes.has(attempt.size) {
        return (exchanges(attempt.size, neighbors), false)
      }
    }
  }

  if sizes.is_empty() {
    ([:refund], false)
  } else {
    (exchanges(sizes[sizes.size / 2], neighbors), sizes.size > 1)
  }
}

fn exchanges(suggested: catalog.RingSize, others: [catalog.RingSize]) -> List<Remedy> {
  ([suggested] + others.filter(size => size != suggested)).map(size => Remedy.exchange(size))
}

fn button_for(remedy: Remedy) -> Text {
  match remedy {
    :exchange(size) => "Ask for size {size}"
    :refund => "Ask for a refund"
  }
}

// The proofs stop at the server's functions, and the page works out the offer again from what it's
// sent. So this goes from the reports to the ring that arrives, by way of the page's button.
test "what the page offers, and an agent then approves, is what a plain model gives" (
  earlier: Attempts,
  size: catalog.RingSize,
  was_tight: Bool,
  takes_the_last: Bool,
) with scenarios, test_tabs {
  set_time_limit(5m)
  fit: sizing.Fit = if was_tight { :tight } else { :loose }
  attempts =
    earlier + [Attempt { size, fit, is_kit: false, is_elsewhere: false, is_mistake: false }]
  play(() => {
    ann = joined("ann")
    var saved = List<Attempt>()
    for i, attempt in attempts {
      finger: Finger = if attempt.is_elsewhere { :right_index } else { :left_index }
      number = ann.send(Server.reports.mine()).size + 1
      if attempt.is_kit {
        latest = saved.last_where(
          it => it.is_kit
            and not it.is_mistake
            and it.size == attempt.size
            and it.is_elsewhere == attempt.is_elsewhere
        )
        is_repeat = latest?.fit == attempt.fit
        expect try_kit(ann, [(attempt.size, attempt.fit)], on: finger)
          == if is_repeat { 0 } else { 1 }
        if is_repeat { continue }
      } else {
        _ = ann.send(Server.rings.register("RING0{i}", attempt.size, :silver))
        report_fit(ann, "RING0{i}", finger, attempt.fit)
      }

      if attempt.is_mistake { ann.send(Server.reports.take_back(number)) }
      saved.push(attempt)
    }

    (serial, (choices, is_kit_recommended)) = ("RING0{earlier.size}", plain_offer(saved))
    tab = ann.open_tab("/rings/{serial}")
    expect tab.is_visible("Order the kit") == is_kit_recommended
    expect choices_on(tab) == choices.map(button_for)
    expected = choices[if takes_the_last { choices.size - 1 } else { 0 }]
    tab.click(button_for(expected))

    signed_in("admin").send(approving(ann, serial, "RING99"))
    sent = ann.send(Server.rings.mine()).first_where(ring => ring.replaces == serial)
    expect expected == if sent is some(ring) { :exchange(ring.size) } else { :refund }
  })
}

// ## The message field

const message_field = "Anything to add? (optional)"

const not_sent =
  "That wasn't sent. A message goes only with a new request, and you have one waiting."

test "Enter in the message doesn't change the size that's waiting" with scenarios, test_tabs {
  play(() => {
    ann = joined("ann")
    try_ring(ann, "RING01", 8, :tight)
    tab = ann.open_tab("/rings/RING01")
    tab.type(message_field, "Thanks")
    tab.press("enter")
    (first, lines) = (request_for(ann, "RING01").value, history_of("ann"))
    expect first.remedy == :exchange(11) and first.message == "Thanks"

    wait(1s)
    tab.type(message_field, "Please hurry")
    tab.press("enter")
    expect request_for(ann, "RING01").value == first and history_of("ann") == lines
    expect tab.value(message_field) == "Please hurry" and tab.is_visible(not_sent)

    tab.press("tab")
    expect tab.is_focused("Ask for size 9")
    tab.press("enter")
    second = request_for(ann, "RING01").value
    expect second.remedy == :exchange(9) and second.message == "Please hurry"
    expect not tab.is_visible(not_sent)

    wait(1s)
    tab.press_in(message_field, "enter")
    expect request_for(ann, "RING01").value == second and tab.is_visible(not_sent)
  })
}

test "nor does an Enter that's overtaken by a request from another tab" with scenarios, test_tabs {
  play(() => {
    ann = joined("ann")
    try_ring(ann, "RING01", 8, :tight)
    tab = ann.open_tab("/rings/RING01")
    tab.type(message_field, "Please hurry")
    tab.set_network(:late_request(2s))
    tab.press("enter")
    ask_for(ann, "RING01", :exchange(9))
    wait(5s)
    expect request_for(ann, "RING01").value.remedy == :exchange(9)
    expect tab.value(message_field) == "Please hurry" and tab.is_visible(not_sent)
  })
}

test "a message stays with a change of size, even of an outdated request"
    with scenarios, test_tabs {
  play(() => {
    (ann, address) = (joined("ann"), "Send to my new address, Katu 5")
    try_ring(ann, "RING01", 8, :tight)
    tab = ann.open_tab("/rings/RING01")
    tab.type(message_field, address)
    tab.click("Ask for size 11")
    tab.click("Ask for size 9")
    desk = open_file(signed_in("admin"), "ann")
    expect desk.texts(css(".task h2, .task blockquote")) == ["Exchange size 8 for 9", address]

    _ = try_kit(ann, [(9, :tight)])
    tab.reload()
    expect tab.has_text(css(".alert"), "we can't approve this")
    expect choices_on(tab) == ["Ask for size 12"]
    tab.click("Ask for size 12")
    request = request_for(ann, "RING01").value
    expect request.remedy == :exchange(12) and request.message == address
  })
}

test "a message shows on another finger, where it can be cleared" with scenarios, test_tabs {
  play(() => {
    bo = joined("bo")
    try_ring(bo, "RING01", 10, :tight)
    report_fit(bo, "RING01", :left_little, :loose)
    tab = bo.open_tab("/rings/RING01?finger=left_index")
    tab.type(message_field, "Katu 5")
    tab.click("Ask for size 12")
    tab.click(css(".hand.left .little"))
    expect tab.value(message_field) == "Katu 5"
    tab.press_in(message_field, "enter")
    expect request_for(bo, "RING01").value.remedy == :exchange(12)

    tab.type(message_field, "")
    tab.click("Ask for size 8")
    expect request_for(bo, "RING01").value.message == "" and tab.value(message_field) == ""
    expect history_of("bo")[..2] == [:asked(:exchange(8), ""), :asked(:exchange(12), "Katu 5")]
  })
}

// Ann's size 10 has two choices on each of these fingers.
table Worn | finger: Finger | first_choice: Remedy | second_choice: Remedy {
  index    | :left_index    | :exchange(12)        | :exchange(11)
  little   | :left_little   | :exchange(8)         | :exchange(9)
}

fn ann_with_choices() -> TestClient {
  ann = joined("ann")
  try_ring(ann, "RING01", 10, :tight)
  report_fit(ann, "RING01", :left_little, :loose)
  ann
}

fn waiting_for(customer: TestClient) -> Request? {
  if stage_of(customer, "RING01") is :requested(request) { request } else { none }
}

// When a request is made from another device, if one is.
type Elsewhere = just_before | not_at_all | before_opening | while_open
type Press = enter | shift_enter | last_button

// Ann opens a finger's page, types a message, and presses something.
data Visit { worn: Worn, elsewhere: Elsewhere, other: Worn, press: Press }
type Visits = List<Visit> where 1 <= it.size <= 3

test "only a choice's own button replaces a waiting request" (visits: Visits)
    with scenarios, test_tabs {
  set_time_limit(5m)
  play(() => {
    ann = ann_with_choices()
    for i, Visit { worn, elsewhere, other, press } in visits {
      asking = Server.requests.ask("RING01", other.finger, other.second_choice, "Katu {i}")
      if elsewhere is :before_opening { _ = ann.post_call(asking) }
      tab = ann.open_tab("/rings/RING01?finger={worn.finger.name}")
      tab.type(message_field, "Visit {i}")
      if elsewhere is :while_open | :just_before { _ = ann.post_call(asking) }
      if elsewhere is :while_open { wait(3s) }

      (before, pressed) = (waiting_for(ann), copy choices_on(tab).last() else "")
      match press {
        :enter => tab.press("enter")
        :shift_enter => tab.press("shift+enter")
        :last_button => tab.click(pressed)
      }

      wait(3s)
      after = waiting_for(ann) else panic("something has been asked for")
      if press is :last_button {
        expect after.finger == worn.finger and button_for(after.remedy) == pressed
        expect after == before or after.message == "Visit {i}"
      } else if before is none {
        expect (after.finger, after.remedy) == (worn.finger, worn.first_choice)
        expect after.message == "Visit {i}"
      } else {
        expect after == before
        expect tab.value(message_field) == "Visit {i}" and tab.is_visible(not_sent)
      }

      tab.close()
    }
  })
}

// What happens before Ann changes her request, and what she then does with the field.
type Meanwhile = nothing | reload | another_device_asks | she_withdraws
type Typing = leaves_it | changes_it | clears_it

data Rethink { meanwhile: Meanwhile, worn: Worn, typing: Typing }
type Rethinks = List<Rethink> where 1 <= it.size <= 4

test "the field starts with the waiting request's message, and what's in it is sent" (
  rethinks: Rethinks,
) with scenarios, test_tabs {
  set_time_limit(5m)
  play(() => {
    ann = ann_with_choices()
    ann.send(Server.requests.ask("RING01", :left_index, :exchange(12), "Katu 5"))
    tab = ann.open_tab("/rings/RING01?finger=left_index")
    for i, Rethink { meanwhile, worn, typing } in rethinks {
      match meanwhile {
        :nothing => {}
        :reload => tab.reload()
        :another_device_asks =>
          _ = ann.post_call(Server.requests.ask("RING01", :left_little, :exchange(8), "Tie {i}"))
        :she_withdraws => tab.click("Withdraw")
      }

      wait(3s)
      tab.click(css(".hand.left .{worn.name}"))
      var expected: Text = waiting_for(ann)?.message else ""
      expect tab.value(message_field) == expected
      if typing is not :leaves_it {
        expected = if typing is :changes_it { " Kuja {i} " } else { "" }
        tab.type(message_field, expected)
      }

      tab.click(choices_on(tab)[0])
      expect waiting_for(ann)?.message == expected and tab.value(message_field) == expected
    }
  })
}
