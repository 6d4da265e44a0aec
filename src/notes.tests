import test_tabs { css }
import extra/data_table { Query }
import server/scenarios { anonymous, checkpoint }
import server/two_worlds
import ./customers
import ./helpers {
  ann_waiting, customer_id, id_of, invited, mailed_code, open_file, pry, race, request_for,
  signed_in, try_ring,
}
import ./main { play }
import ./people
import ./requests
import ./reset
import ./roles { Role }

test "agents share their notes, and each can change only their own" with scenarios, test_tabs {
  play(() => {
    (_, (mika, _), (aino, _)) = (ann_waiting(), invited("mika", :agent), invited("aino", :agent))
    id = customer_id("ann")
    aino.send(Server.notes.add(id, "Rang about swelling."))
    tab = open_file(mika, "ann")
    tab.type("New note", "Order checked.")
    tab.click("Add the note")
    expect tab.texts(css(".note p")) == ["Order checked.", "Rang about swelling."]

    tab.click("Edit")
    tab.type("Note", "Order 1042 checked.")
    tab.click("Save")
    seen = aino.send(Server.notes.list(id))
    expect seen.map(note => (note.author, note.is_mine)) == [("mika", false), ("aino", true)]
    expect aino.send(Server.notes.delete(id, Seen.of(seen[0]))) fails e and e.kind is :forbidden
    expect aino.send(Server.notes.update(id, 2, Edit.of("Order 1042 checked.", "No."))) fails e
      and e.kind is :forbidden

    tab.click("Delete")
    tab.click("Delete it")
    expect tab.texts(css(".note p")) == ["Rang about swelling."]
  })
}

test "a customer can't tell that there's a note about them" with scenarios {
  set_time_limit(5m)
  two_worlds.run(play, worlds => {
    (ann, admin, id) = (ann_waiting(), signed_in("admin"), customer_id("ann"))
    _ = invited("bo")  // This shows two_worlds how to choose a password.
    _ = worlds.secretly(owner: admin, outsiders: [copy ann, anonymous()], () => {
      admin.post_call(Server.notes.add(id, "Has asked before."))
    })

    ann.send(Server.requests.withdraw("RING01", request_for(ann, "RING01")))
    pry(ann, "RING09")
    try_ring(ann, "RING02", 12, :loose)
  })
}

test "nor can an agent tell that there's a note about themselves" with scenarios {
  set_time_limit(5m)
  two_worlds.run(play, worlds => {
    ((mika, id), admin) = (invited("mika", :agent), signed_in("admin"))
    _ = worlds.secretly(owner: admin, outsiders: [copy mika], () => {
      admin.post_call(Server.notes.add(id, "Has asked before."))
    })

    expect mika.send(Server.notes.list(id)).is_empty()
    _ = mika.post_call(Server.notes.add(id, "Mine."))
    _ = mika.post_call(Server.notes.update(id, 1, Edit.of("Has asked before.", "Never asked.")))
    guess = ShownNote { number: 1, text: "?", author: "", at: Moment.epoch(), is_mine: true }
    _ = mika.post_call(Server.notes.delete(id, Seen.of(guess)))
    expect mika.send(Server.people.withdraw(id)) fails e and e.kind is :forbidden
    pry(mika, "RING09")
  })
}

// ## Notes about someone who hasn't accepted their invitation

const has_notes = "This invitation can't be withdrawn while their file has a note, which would be lost. You can invite them again, or disable them instead."

// Invites a customer, or invites them again, and returns their id.
fn invite(name: Str) -> Text {
  admin = signed_in("admin")
  admin.send(Server.people.invite(name, "{name}@example.com", :customer))
  id_of(admin, name)
}

test "an invitation isn't withdrawn while its file has a note" with scenarios, test_tabs {
  play(() => {
    (admin, (mika, _), id) = (signed_in("admin"), invited("mika", :agent), invite("eve"))
    admin.send(Server.notes.add(id, "Refunded by phone already"))
    for agent in [copy mika, copy admin] {
      people = agent.open_tab("/people")
      people.click("Manage eve@example.com")
      people.click("Withdraw the invitation")
      expect open_file(mika, "eve").texts(css(".note p")) == ["Refunded by phone already"]
      expect people.is_visible(has_notes)
    }

    expect invited("eve").1 == id
    tab = mika.open_tab("/people")
    tab.click("eve")
    expect tab.texts(css(".note p")) == ["Refunded by phone already"]
  })
}

test "after that refusal, the link still works, or the invitee can be disabled" with scenarios {
  play(() => {
    (admin, since) = (signed_in("admin"), checkpoint())
    id = invite("eve")
    code = mailed_code("eve", since)
    admin.send(Server.notes.add(id, "Refunded by phone already"))
    expect admin.send(Server.people.withdraw(id)) fails e and e.message == has_notes
    if each(true, false) {
      anonymous().send(Server.reset.set_password(code, "a-password"))
      expect signed_in("eve").send(Server.account.my_name()) == "eve"
    } else {
      admin.send(Server.people.set_disabled(id, true))
      expect anonymous().send(Server.reset.set_password(code, "a-password")) fails _
    }

    expect admin.send(Server.notes.list(id)).size == 1
  })
}

test "an invitation can be withdrawn once its own notes are deleted" with scenarios {
  play(() => {
    (admin, (mika, _)) = (signed_in("admin"), invited("mika", :agent))
    (dan, eve) = (invite("dan"), invite("eve"))
    for id in [copy dan, copy dan, eve] { admin.send(Server.notes.add(id, "Rang twice.")) }
    for note in admin.send(Server.notes.list(dan)) {
      expect mika.send(Server.people.withdraw(dan)) fails e and e.message == has_notes
      admin.send(Server.notes.delete(dan, Seen.of(note)))
    }

    mika.send(Server.people.withdraw(dan))
    expect mika.send(Server.customers.file(dan)) fails e and e.kind is :not_found
  })
}

test "a disabled agent's note can't be deleted, so its invitee can only be disabled"
    with scenarios {
  play(() => {
    (admin, (mika, mika_id), eve) = (signed_in("admin"), invited("mika", :agent), invite("eve"))
    mika.send(Server.notes.add(eve, "Rang twice."))
    admin.send(Server.people.set_disabled(mika_id, true))

    [note] = admin.send(Server.notes.list(eve)) else panic("she has one note")
    expect note.text == "Rang twice."
    expect admin.send(Server.notes.delete(eve, Seen.of(note))) fails e and e.kind is :forbidden
    expect admin.send(Server.people.withdraw(eve)) fails e and e.message == has_notes

    admin.send(Server.people.set_disabled(eve, true))
    expect admin.send(Server.people.list(Query { search: "eve" })).rows.map(it => it.is_disabled)
      == [true]
  })
}

test "of a note and a withdrawal that are sent together, exactly one gets through" with scenarios {
  play(() => {
    (admin, (mika, _), id) = (signed_in("admin"), invited("mika", :agent), invite("dan"))
    (writing, withdrawing) = (Server.notes.add(id, "Rang twice."), Server.people.withdraw(id))
    race([admin.new_call(writing), mika.new_call(withdrawing)], replies => {
      has_note = not admin.send(Server.notes.list(id)).is_empty()
      expect replies.map(it => it.status()) == if has_note { [200, 400] } else { [404, 200] }
      expect (admin.post_call(Server.customers.file(id)).status() == 200) == has_note
    })
  })
}

test "withdrawing one's own account is refused in the same words, note or no note" with scenarios {
  play(() => {
    ((mika, id), admin) = (invited("mika", each(Role.agent, :admin)), signed_in("admin"))
    without = mika.post_call(Server.people.withdraw(id))
    admin.send(Server.notes.add(id, "Has asked before."))
    with_note = mika.post_call(Server.people.withdraw(id))
    expect without.status() == 403 and with_note.status() == 403 and with_note.body == without.body
  })
}
