// A serial number is removed and registered again, while a screen still shows the old ring.
import test_tabs { BrowserTab, css }
import server/scenarios { TestClient, wait }
import ../share/catalog { Finish, RingSize }
import ../share/sizing { Trial }
import ./helpers { history_of, joined, open_file, registration_of, signed_in }
import ./main { play }
import ./reports
import ./rings

fn register_again(owner: TestClient, size: RingSize, finish: Finish = :silver) {
  owner.send(Server.rings.remove(registration_of(owner, "RING01")))
  _ = owner.send(Server.rings.register("RING01", size, finish))
}

// When the new registration is made, if someone is about to press a button for the old one.
type Overtaking = in_flight | just_before_pressing | well_before_pressing | before_a_reload

// Each takes the place of a silver 9. The last differs only in when it was registered.
const successors: [(RingSize, Finish)] = [(8, :silver), (9, :gold), (9, :silver)]

// ## Removing

test "an agent's Remove doesn't take a ring that was registered after their screen was drawn"
    with scenarios, test_tabs {
  play(() => {
    (ann, agent) = (joined("ann"), signed_in("admin"))
    _ = ann.send(Server.rings.register("RING01", 9, :silver))
    stale = open_file(agent, "ann")
    stale.click("Remove RING01")
    stale.set_network(:late_request(2s))
    stale.click(css("dialog .danger"))
    register_again(ann, 8)
    wait(10s)
    expect ann.send(Server.rings.mine()).map(it => it.size) == [8]
    expect stale.screen().contains("That ring's registration has changed since you saw it")

    fresh = open_file(agent, "ann")
    fresh.click("Remove RING01")
    fresh.click(css("dialog .danger"))
    expect ann.send(Server.rings.mine()).is_empty()
  })
}

test "Remove takes only the registration that was on screen, whoever presses it and whenever"
    with scenarios, test_tabs {
  is_agent = each(true, false)
  overtaking = each(Overtaking.in_flight, :just_before_pressing, :well_before_pressing)
  (size, finish) = successors[each(0..successors.size)]
  play(() => {
    ann = joined("ann")
    _ = ann.send(Server.rings.register("RING01", 9, :silver))
    tab = if is_agent {
      open_file(signed_in("admin"), "ann")
    } else {
      ann.open_tab("/rings/RING01")
    }

    tab.click("Remove RING01")
    if overtaking is :in_flight {
      tab.set_network(:late_request(2s))
      tab.click(css("dialog .danger"))
    }

    register_again(ann, size, finish: finish)
    if overtaking is :well_before_pressing { wait(20s) }

    // The page drops its question if it has seen the ring go.
    if tab.is_visible(css("dialog .danger")) { tab.click(css("dialog .danger")) }
    wait(3s)
    expect ann.send(Server.rings.mine()).map(it => (it.size, it.finish)) == [(size, finish)]
    expect tab.screen().contains("changed")
  })
}

// ## Reporting

test "a report on a 9 isn't saved for the 8 that has taken its number" with scenarios, test_tabs {
  play(() => {
    ann = joined("ann")
    _ = ann.send(Server.rings.register("RING01", 9, :silver))
    stale = ann.open_tab("/rings/RING01?finger=left_index")
    stale.click("Too tight")
    register_again(ann, 8)
    expect stale.is_visible("How did size 9 feel on this finger?")
    stale.click("Save and see what's next")
    wait(3s)
    expect ann.send(Server.reports.mine()).map(it => it.trial) == []
    expect stale.screen().contains("has changed")
    expect history_of("ann") == [:registered(8), :removed, :registered(9)]

    fresh = ann.open_tab("/rings/RING01?finger=left_index")
    fresh.click("Too tight")
    fresh.click("Save and see what's next")
    expect ann.send(Server.reports.mine()).map(it => it.trial)
      == [Trial { finger: :left_index, size: 8, fit: :tight }]
    expect fresh.is_visible("Your next size is 11")
  })
}

fn press_any_save(tab: BrowserTab) {
  if tab.is_visible("Save and see what's next") { tab.click("Save and see what's next") }
  wait(3s)
}

test "an answer is saved only for the registration that it was picked for, however it's pressed"
    with scenarios, test_tabs {
  overtaking = Overtaking.all[each(0..4)]
  (size, finish) = successors[each(0..successors.size)]
  play(() => {
    ann = joined("ann")
    _ = ann.send(Server.rings.register("RING01", 9, :silver))
    tab = ann.open_tab("/rings/RING01?finger=left_index")
    tab.click("Too tight")
    if overtaking is :in_flight {
      tab.set_network(:late_request(2s))
      tab.click("Save and see what's next")
      tab.set_network(:ok)
    }

    register_again(ann, size, finish: finish)
    if overtaking is :before_a_reload { tab.reload() }
    if overtaking is not :just_before_pressing { wait(5s) }
    for _ in 0..3 {
      press_any_save(tab)
      expect ann.send(Server.reports.mine()).map(it => it.trial) == []
      expect overtaking is :before_a_reload or tab.screen().contains("has changed")
    }

    // As with Remove, the first press may be stopped if the change came while the page was open.
    expect tab.is_visible("How did size {size} feel on this finger?")
    tab.click("Too loose")
    for _ in 0..2 { press_any_save(tab) }
    expect ann.send(Server.reports.mine()).map(it => it.trial)
      == [Trial { finger: :left_index, size, fit: :loose }]
  })
}
