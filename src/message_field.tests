// The message that goes with a request, and what Enter does in its field.
import test_tabs { css }
import server/scenarios { TestClient, wait }
import ../share/advice { Remedy }
import ../share/fingers { Finger }
import ./helpers {
  ask_for, button_for, choices_on, history_of, joined, open_file, report_fit, request_for,
  signed_in, stage_of, try_kit, try_ring,
}
import ./main { play }
import ./records { Request }
import ./requests

const message_field = "Anything to add? (optional)"

const not_sent =
  "That wasn't sent. A message goes only with a new request, and you have one waiting."

test "Enter in the message asks for the suggested size" with scenarios, test_tabs {
  play(() => {
    bo = joined("bo")
    try_ring(bo, "RING01", 12, :loose)
    tab = bo.open_tab("/rings/RING01")
    expect choices_on(tab) == ["Ask for size 9", "Ask for size 11"]
    expect tab.is_visible("Only a little loose? You can go just one size down.")
    tab.press_in(message_field, "enter")
    expect request_for(bo, "RING01").value.remedy == :exchange(9)
  })
}

test "Enter in the message doesn't change the size that's waiting" with scenarios, test_tabs {
  play(() => {
    ann = joined("ann")
    try_ring(ann, "RING01", 8, :tight)
    tab = ann.open_tab("/rings/RING01")
    tab.type(message_field, "Thanks")
    tab.press("enter")
    (first, lines) = (request_for(ann, "RING01").value, history_of("ann"))
    expect first.remedy == :exchange(11) and first.message == "Thanks"

    wait(1s)
    tab.type(message_field, "Please hurry")
    tab.press("enter")
    expect request_for(ann, "RING01").value == first and history_of("ann") == lines
    expect tab.value(message_field) == "Please hurry" and tab.is_visible(not_sent)

    tab.press("tab")
    expect tab.is_focused("Ask for size 9")
    tab.press("enter")
    second = request_for(ann, "RING01").value
    expect second.remedy == :exchange(9) and second.message == "Please hurry"
    expect not tab.is_visible(not_sent)

    wait(1s)
    tab.press_in(message_field, "enter")
    expect request_for(ann, "RING01").value == second and tab.is_visible(not_sent)
  })
}

test "nor does an Enter that's overtaken by a request from another tab" with scenarios, test_tabs {
  play(() => {
    ann = joined("ann")
    try_ring(ann, "RING01", 8, :tight)
    tab = ann.open_tab("/rings/RING01")
    tab.type(message_field, "Please hurry")
    tab.set_network(:late_request(2s))
    tab.press("enter")
    ask_for(ann, "RING01", :exchange(9))
    wait(5s)
    expect request_for(ann, "RING01").value.remedy == :exchange(9)
    expect tab.value(message_field) == "Please hurry" and tab.is_visible(not_sent)
  })
}

test "a message stays with a change of size, even of an outdated request"
    with scenarios, test_tabs {
  play(() => {
    (ann, address) = (joined("ann"), "Send to my new address, Katu 5")
    try_ring(ann, "RING01", 8, :tight)
    tab = ann.open_tab("/rings/RING01")
    tab.type(message_field, address)
    tab.click("Ask for size 11")
    tab.click("Ask for size 9")
    desk = open_file(signed_in("admin"), "ann")
    expect desk.texts(css(".task h2, .task blockquote")) == ["Exchange size 8 for 9", address]

    _ = try_kit(ann, [(9, :tight)])
    tab.reload()
    expect tab.has_text(css(".alert"), "we can't approve this")
    expect choices_on(tab) == ["Ask for size 12"]
    tab.click("Ask for size 12")
    request = request_for(ann, "RING01").value
    expect request.remedy == :exchange(12) and request.message == address
  })
}

test "a message shows on another finger, where it can be cleared" with scenarios, test_tabs {
  play(() => {
    bo = joined("bo")
    try_ring(bo, "RING01", 10, :tight)
    report_fit(bo, "RING01", :left_little, :loose)
    tab = bo.open_tab("/rings/RING01?finger=left_index")
    tab.type(message_field, "Katu 5")
    tab.click("Ask for size 12")
    tab.click(css(".hand.left .little"))
    expect tab.value(message_field) == "Katu 5"
    tab.press_in(message_field, "enter")
    expect request_for(bo, "RING01").value.remedy == :exchange(12)

    tab.type(message_field, "")
    tab.click("Ask for size 8")
    expect request_for(bo, "RING01").value.message == "" and tab.value(message_field) == ""
    expect history_of("bo")[..2] == [:asked(:exchange(8), ""), :asked(:exchange(12), "Katu 5")]
  })
}

// Ann's size 10 has two choices on each of these fingers.
table Worn | finger: Finger | first_choice: Remedy | second_choice: Remedy {
  index    | :left_index    | :exchange(12)        | :exchange(11)
  little   | :left_little   | :exchange(8)         | :exchange(9)
}

fn ann_with_choices() -> TestClient {
  ann = joined("ann")
  try_ring(ann, "RING01", 10, :tight)
  report_fit(ann, "RING01", :left_little, :loose)
  ann
}

fn waiting_for(customer: TestClient) -> Request? {
  if stage_of(customer, "RING01") is :requested(request) { request } else { none }
}

// When a request is made from another device, if one is.
type Elsewhere = just_before | not_at_all | before_opening | while_open
type Press = enter | shift_enter | last_button

// Ann opens a finger's page, types a message, and presses something.
data Visit { worn: Worn, elsewhere: Elsewhere, other: Worn, press: Press }
type Visits = List<Visit> where 1 <= it.size <= 3

test "only a choice's own button replaces a waiting request" (visits: Visits)
    with scenarios, test_tabs {
  set_time_limit(5m)
  play(() => {
    ann = ann_with_choices()
    for i, Visit { worn, elsewhere, other, press } in visits {
      asking = Server.requests.ask("RING01", other.finger, other.second_choice, "Katu {i}")
      if elsewhere is :before_opening { _ = ann.post_call(asking) }
      tab = ann.open_tab("/rings/RING01?finger={worn.finger.name}")
      tab.type(message_field, "Visit {i}")
      if elsewhere is :while_open | :just_before { _ = ann.post_call(asking) }
      if elsewhere is :while_open { wait(3s) }

      (before, pressed) = (waiting_for(ann), copy choices_on(tab).last() else "")
      match press {
        :enter => tab.press("enter")
        :shift_enter => tab.press("shift+enter")
        :last_button => tab.click(pressed)
      }

      wait(3s)
      after = waiting_for(ann) else panic("something has been asked for")
      if press is :last_button {
        expect after.finger == worn.finger and button_for(after.remedy) == pressed
        expect after == before or after.message == "Visit {i}"
      } else if before is none {
        expect (after.finger, after.remedy) == (worn.finger, worn.first_choice)
        expect after.message == "Visit {i}"
      } else {
        expect after == before
        expect tab.value(message_field) == "Visit {i}" and tab.is_visible(not_sent)
      }

      tab.close()
    }
  })
}

// What happens before Ann changes her request, and what she then does with the field.
type Meanwhile = nothing | reload | another_device_asks | she_withdraws
type Typing = leaves_it | changes_it | clears_it

data Rethink { meanwhile: Meanwhile, worn: Worn, typing: Typing }
type Rethinks = List<Rethink> where 1 <= it.size <= 4

test "the field starts with the waiting request's message, and what's in it is sent" (
  rethinks: Rethinks,
) with scenarios, test_tabs {
  set_time_limit(5m)
  play(() => {
    ann = ann_with_choices()
    ann.send(Server.requests.ask("RING01", :left_index, :exchange(12), "Katu 5"))
    tab = ann.open_tab("/rings/RING01?finger=left_index")
    for i, Rethink { meanwhile, worn, typing } in rethinks {
      match meanwhile {
        :nothing => {}
        :reload => tab.reload()
        :another_device_asks =>
          _ = ann.post_call(Server.requests.ask("RING01", :left_little, :exchange(8), "Tie {i}"))
        :she_withdraws => tab.click("Withdraw")
      }

      wait(3s)
      tab.click(css(".hand.left .{worn.name}"))
      var expected: Text = waiting_for(ann)?.message else ""
      expect tab.value(message_field) == expected
      if typing is not :leaves_it {
        expected = if typing is :changes_it { " Kuja {i} " } else { "" }
        tab.type(message_field, expected)
      }

      tab.click(choices_on(tab)[0])
      expect waiting_for(ann)?.message == expected and tab.value(message_field) == expected
    }
  })
}
