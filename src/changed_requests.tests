// A customer changes their request while an agent has it on screen.
import test_tabs { BrowserTab, css }
import server/scenarios { wait }
import ../share/advice { Remedy }
import ../share/catalog { RingSize }
import ../share/fingers { Finger }
import ./helpers {
  ann_waiting, ask_for, open_file, report_fit, request_for, signed_in, stage_of, type_serials,
}
import ./main { play }
import ./requests
import ./rings

// ## While the agent is approving

fn typed_serials(desk: BrowserTab, size: RingSize) -> List<Text> {
  [desk.value("Serial number of the new size {size}"), desk.value("The same serial number again")]
}

test "a serial number that was typed for an 11 isn't recorded as a 9" with scenarios, test_tabs {
  play(() => {
    ann = ann_waiting()
    desk = open_file(signed_in("admin"), "ann")
    type_serials(desk, 11, "RING02")
    if each(false, true) {
      desk.set_network(:late_request(2s))
      desk.click("Approve the exchange")
      desk.set_network(:ok)
    }

    ask_for(ann, "RING01", :exchange(9))
    wait(5s)
    expect typed_serials(desk, 9) == ["", ""]
    expect desk.has_text(css(".task .alert"), "was for size 11, and is now for size 9.")
    for _ in 0..2 {
      desk.click("Approve the exchange")
      wait(1s)
    }

    expect stage_of(ann, "RING01") is :requested(_)
    type_serials(desk, 9, "RING03")
    desk.click("Approve the exchange")
    expect ann.send(Server.rings.one("RING03")).size == 9
    _ = ann.send(Server.rings.register("RING02", 11, :silver))
  })
}

test "an agent is told of each change between a size and a refund, but not of another finger"
    with scenarios, test_tabs {
  play(() => {
    ann = ann_waiting()
    report_fit(ann, "RING01", :left_ring, :tight)
    report_fit(ann, "RING01", :left_thumb, :both)
    desk = open_file(signed_in("admin"), "ann")
    type_serials(desk, 11, "RING02")
    ann.send(Server.requests.ask("RING01", :left_ring, :exchange(11), ""))
    wait(5s)
    expect typed_serials(desk, 11) == ["RING02", "RING02"] and desk.count(css(".task .alert")) == 0

    ann.send(Server.requests.ask("RING01", :left_thumb, :refund, ""))
    wait(5s)
    expect desk.texts(css(".task .alert"))
      == ["This request has changed. It was for size 11, and is now for a refund."]

    ask_for(ann, "RING01", :exchange(11))
    wait(5s)
    expect typed_serials(desk, 11) == ["", ""]
    expect desk.texts(css(".task .alert"))
      == ["This request has changed. It was for a refund, and is now for size 11."]
  })
}

table Wish          | finger: Finger | remedy: Remedy {
  a_9               | :left_index    | :exchange(9)
  an_11             | :left_index    | :exchange(11)
  an_11_for_another | :left_ring     | :exchange(11)
  a_refund          | :left_thumb    | :refund
}

// How the agent's screen learns of a change.
type CatchingUp = by_waiting | by_approving | by_reloading | by_going_back

// The agent may pack a ring, and then Ann changes her request.
data Round { skips_packing: Bool, wish: Wish, catching_up: CatchingUp }
type Rounds = List<Round> where 1 <= it.size <= 4

// The size that the card asks the agent to pack, if it asks for one.
fn size_to_pack(desk: BrowserTab) -> RingSize? {
  sizes: List<RingSize> = [9, 11]
  copy try sizes.first_where(size => desk.is_visible("Serial number of the new size {size}"))
}

// The number that's typed says which size was on screen then.
fn pack(desk: BrowserTab) {
  size = size_to_pack(desk) else return
  type_serials(desk, size, "PACKED{size}")
}

fn approve_any_exchange(desk: BrowserTab) {
  if desk.is_visible("Approve the exchange") { desk.click("Approve the exchange") }
  wait(2s)
}

test "a serial number is only shown, and saved, for the size that it was typed for" (rounds: Rounds)
    with scenarios, test_tabs {
  set_time_limit(5m)
  play(() => {
    ann = ann_waiting()
    report_fit(ann, "RING01", :left_ring, :tight)
    report_fit(ann, "RING01", :left_thumb, :both)
    desk = open_file(signed_in("admin"), "ann")
    for Round { skips_packing, wish, catching_up } in rounds {
      if not skips_packing { pack(desk) }
      if catching_up is :by_going_back { desk.click("People") }
      _ = ann.post_call(Server.requests.ask("RING01", wish.finger, wish.remedy, ""))
      match catching_up {
        :by_waiting => {}
        :by_approving => approve_any_exchange(desk)
        :by_reloading => desk.reload()
        :by_going_back => desk.back()
      }

      wait(2s)
      if size_to_pack(desk) is some(size) {
        expect typed_serials(desk, size).all(typed => typed == "" or typed == "PACKED{size}")
      }
    }

    // The agent presses on, and then packs what's asked for.
    for _ in 0..2 { approve_any_exchange(desk) }
    pack(desk)
    for _ in 0..2 { approve_any_exchange(desk) }
    match stage_of(ann, "RING01") {
      :approved(outcome) => {
        serial = outcome.replacement else panic("only an exchange is approved")
        expect serial == "PACKED{ann.send(Server.rings.one(serial)).size}"
      }
      else => expect request_for(ann, "RING01").value.remedy is :refund
    }
  })
}

test "the serial fields start empty on the card of a request that follows a withdrawal"
    with scenarios, test_tabs {
  play(() => {
    ann = ann_waiting()
    desk = open_file(signed_in("admin"), "ann")
    type_serials(desk, 11, "RING02")
    ann.send(Server.requests.withdraw("RING01", request_for(ann, "RING01")))
    wait(5s)
    expect desk.count(css(".task")) == 0

    ask_for(ann, "RING01", :exchange(9))
    wait(5s)
    expect typed_serials(desk, 9) == ["", ""]
  })
}

// ## While the agent is declining

fn begin_declining() -> BrowserTab {
  desk = open_file(signed_in("admin"), "ann")
  desk.click("Decline…")
  desk.type("Reason", "No elevens left.")
  desk
}

test "a reason that was typed for an 11 stays in its dialog, and a press doesn't decline the 9"
    with scenarios, test_tabs {
  play(() => {
    (ann, desk) = (ann_waiting(), begin_declining())
    ask_for(ann, "RING01", :exchange(9))
    wait(5s)
    expect desk.texts(css(".task > hgroup h2")) == ["Exchange size 8 for 9"]

    desk.click("Decline")
    expect desk.has_text(css("dialog .form-error"), "has changed")
    expect desk.value("Reason") == "No elevens left."
    expect request_for(ann, "RING01").value.remedy == :exchange(9)
  })
}

test "the dialog goes with a withdrawn request's card, and doesn't come back with the next"
    with scenarios, test_tabs {
  play(() => {
    (ann, desk) = (ann_waiting(), begin_declining())
    ann.send(Server.requests.withdraw("RING01", request_for(ann, "RING01")))
    wait(5s)
    expect desk.count(css(".task, dialog")) == 0

    ask_for(ann, "RING01", :exchange(each(9, 11)))
    wait(5s)
    expect desk.count(css(".task")) == 1 and desk.count(css("dialog")) == 0
  })
}
