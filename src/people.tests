import test_tabs { BrowserTab, css }
import server/scenarios { anonymous, checkpoint }
import ./helpers {
  approving, ask_for, id_of, invited, joined, mailed_code, report_fit, signed_in, try_ring,
}
import ./main { play }
import ./reset
import ./rings

test "an admin invites someone as staff, demotes them, and disables them"
    with scenarios, test_tabs {
  play(() => {
    (office, since) = (signed_in("admin").open_tab("/account"), checkpoint())
    office.click("People")
    office.click("Invite someone")
    office.type("Their name", "ann")
    office.type("Their email", "ann@example.com")
    office.type("Their role", "agent")
    office.click("Invite")
    anonymous().send(Server.reset.set_password(mailed_code("ann", since), "a-password"))

    ann = signed_in("ann")
    expect ann.send(Server.people.list(Query {})).total == 2
    office.click("Manage ann@example.com")
    office.click("Make customer")
    expect ann.send(Server.people.list(Query {})) fails e and e.kind is :forbidden
    office.click("Manage ann@example.com")
    office.click("Disable")
    expect ann.send(Server.people.list(Query {})) fails e and e.kind is :signed_out
  })
}

test "staff can't give a role, or change their equals or an admin" with scenarios {
  play(() => {
    ((ann, _), _) = (invited("ann", :agent), invited("bo", :agent))
    inviting = Server.people.invite("cy", "cy@example.com", :agent)
    expect ann.send(inviting) fails e and e.kind is :forbidden
    for person in ann.send(Server.people.list(Query {})).rows {
      expect ann.send(Server.people.set_disabled(person.id, true)) fails e and e.kind is :forbidden
    }
  })
}

test "an admin can disable another, even the first, but not themselves" with scenarios {
  play(() => {
    ((ann, ann_id), first) = (invited("ann", :admin), signed_in("admin"))
    ann.send(Server.people.set_disabled(id_of(ann, "admin"), true))
    expect first.send(Server.people.list(Query {})) fails e and e.kind is :signed_out
    expect ann.send(Server.people.set_disabled(ann_id, true)) fails e and e.kind is :forbidden
  })
}

test "an agent finds a customer by name, address or serial number" with scenarios, test_tabs {
  play(() => {
    try_ring(joined("bo"), "RING02", 9, :good)
    try_ring(joined("ann"), "RING01", 8, :tight)
    tab = signed_in("admin").open_tab("/people")
    expect tab.texts(css("tbody a")) == ["Admin", "ann", "bo"]
    tab.visit("/people?filter=role:customer&sort=-name")
    expect tab.texts(css("tbody a")) == ["bo", "ann"]

    tab.type("Name, email or serial", each("ANN", "ann@ex", "ring01"))
    scenarios.wait(1s)
    expect tab.texts(css("tbody a, tbody .serial")) == ["ann", "RING01"]
    tab.click("ann")
    expect tab.is_visible("Size 8 was tight")
  })
}

test "a serial number is found on the desk and on People, with or without its hyphen"
    with scenarios, test_tabs {
  play(() => {
    (ann, admin) = (joined("Ann"), signed_in("admin"))
    _ = joined("Anna-Liisa")
    serial = ann.send(Server.rings.register("AB12-CD34", 8, :silver))
    report_fit(ann, serial, :left_index, :tight)
    ask_for(ann, serial, :exchange(11))
    (desk, everyone) = (admin.open_tab("/desk"), admin.open_tab("/people"))
    for typed in ["AB12-CD34", "ab12cd34", "ab12 cd34", "12-cd", "ann ab-12", "AB12 - CD34"] {
      expect found_on(desk, typed) == ["Ann"] and found_on(everyone, typed) == ["Ann"]
    }

    for typed in ["anna-liisa", "-"] {
      expect found_on(desk, typed) == [] and found_on(everyone, typed) == ["Anna-Liisa"]
    }

    expect found_on(everyone, "annaliisa") == [] and found_on(everyone, "a-nn") == []

    admin.send(approving(ann, serial, "RING02"))
    expect found_on(admin.open_tab("/desk?tray=to_come_back"), "AB12-CD34") == ["Ann"]
  })
}

fn found_on(tab: BrowserTab, typed: Str) -> List<Text> {
  tab.type(css("input[type=search]"), typed)
  scenarios.wait(1s)
  tab.texts(css("tbody a"))
}
