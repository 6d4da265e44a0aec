import server/access_test { Customer }
import server/scenarios { TestClient, anonymous }
import server/two_worlds
import ../share/catalog { Finish }
import ./answers
import ./helpers {
  approving, ask_for, customer_id, invited, joined, order_kit, pry, registration_of, report_fit,
  reporting, request_for, signed_in, try_kit, try_ring,
}
import ./kit_answers
import ./kit_orders
import ./kit_results
import ./main { play }
import ./people
import ./reports
import ./requests
import ./rings

// This fails if a user can see or change what's another's, or use what's only for staff. It finds
// each export by itself. If the app is meant to share
// something, list that here.
test "each route keeps users apart" with scenarios {
  set_time_limit(5m)
  access_test.run(play, set_up_users, [
    :shared("/_calls/account/join"),
    :shared("/_calls/reset/*"),
  ])
}

// The test above lets a `:shared` route send anything. This one plays a scene twice, changing only
// a secret, and fails if any route then sends an outsider something different. Copy it for each
// thing that your app hides, such as a private title or a bid.
test "only staff can tell what a member's email address is" with scenarios {
  set_time_limit(5m)
  two_worlds.run(play, worlds => {
    (admin, (bo, _)) = (signed_in("admin"), invited("bo"))
    _ = worlds.secretly_either(
      owner: admin,
      outsiders: [bo, anonymous()],
      () => admin.post_call(Server.people.invite("Ann", "ann@example.com", :customer)),
      () => admin.post_call(Server.people.invite("Ann", "amy@example.com", :customer)),
    )

    pry(bo, "RING01")
  })
}

test "only a customer and the agents can tell where their kit is to go" with scenarios {
  set_time_limit(5m)
  two_worlds.run(play, worlds => {
    (ann, (bo, _)) = (joined("ann"), invited("bo"))
    _ = worlds.secretly(owner: ann, outsiders: [copy bo, anonymous()], () => {
      ann.post_call(Server.kit_orders.place("Torikatu 2, Oulu"))
    })

    pry(bo, "RING01")
  })
}

// An exchange isn't among these, since anyone can find out that its replacement's serial number is
// taken.
type Secret = report | kit_report | crossing_out | request | refund

test "a customer can't tell what another has reported, asked for or been given" with scenarios {
  set_time_limit(5m)
  secret = each(Secret.report, :kit_report, :crossing_out, :request, :refund)
  var loose_twelve = kit_results.Marks()
  loose_twelve[12] = :loose
  two_worlds.run(play, worlds => {
    (ann, bo, admin) = (joined("ann"), invited("bo").0, signed_in("admin"))
    try_ring(ann, "RING01", 8, :tight)
    if secret is :refund {
      report_fit(ann, "RING01", :left_index, :loose)
      ask_for(ann, "RING01", :refund)
    }

    _ = worlds.secretly(owner: ann, outsiders: [copy bo, anonymous()], () => match secret {
      :report => ann.post_call(reporting(ann, "RING01", :left_index, :loose))
      :kit_report => ann.post_call(Server.kit_results.enter(:left_index, copy loose_twelve))
      :crossing_out => ann.post_call(Server.reports.take_back(1))
      :request => ann.post_call(Server.requests.ask("RING01", :left_index, :exchange(11), "Ow."))
      :refund => admin.post_call(approving(ann, "RING01"))
    })

    pry(bo, "RING01")
  })
}

// List what a lower role may use after `except`, so that a route that's added later is refused too.
const only_for_admins = """
  /_calls/people/* except /_calls/people/list /_calls/people/invite /_calls/people/withdraw
  /_calls/people/set_disabled
  """

// This is called for each of two users, on one server. If the test can't make an export work, it
// prints a line to add here, and a release waits for that.
fn set_up_users(name: Str) -> Customer {
  (user, signed_out, admin) = (joined(name), joined("old-{name}"), signed_in("admin"))
  expect signed_out.post("/_calls/sign_out", "").status() == 204
  ((clerk, _), (leaver, leaver_id)) =
    (invited("clerk-{name}", :agent), invited("left-{name}", :agent))
  id = customer_id(name)
  set_up_rings(user, admin, name.upper_ascii())
  set_up_orders(user, admin, id, name)
  Customer {
    people: [user],
    staff: [copy admin, copy clerk],  // They may see every user's data.
    staff_only: [
      "/_calls/people/*", "/_calls/answers/*", "/_calls/customers/*", "/_calls/desk/*",
      "/_calls/history/*", "/_calls/kit_answers/*", "/_calls/notes/*", "/_calls/payments/*",
      "/_calls/returns/*",
    ],
    refused: [(signed_out, "/_calls/account/my_name"), (clerk, only_for_admins)],
    leavers: [(leaver, admin.new_call(Server.people.set_disabled(leaver_id, true)))],
  }
}

// Sends one of each call whose arguments the test can't find by itself. That leaves the customer
// with an exchanged ring, a waiting request, and an untouched ring in each finish.
fn set_up_rings(customer: TestClient, agent: TestClient, prefix: Str) {
  try_ring(customer, "{prefix}1", 8, :tight)
  ask_for(customer, "{prefix}1", :exchange(11))
  agent.send(approving(customer, "{prefix}1", "{prefix}2"))
  report_fit(customer, "{prefix}2", :left_index, :loose)
  report_fit(customer, "{prefix}2", :right_ring, :good)
  customer.send(Server.reports.take_back(3))
  _ = try_kit(customer, [(6, :tight), (7, :tight)])

  ask_for(customer, "{prefix}2", :exchange(10))
  agent.send(Server.answers.decline("{prefix}2", request_for(customer, "{prefix}2"), prefix))
  ask_for(customer, "{prefix}2", :exchange(10))
  customer.send(Server.requests.withdraw("{prefix}2", request_for(customer, "{prefix}2")))
  ask_for(customer, "{prefix}2", :exchange(10))
  _ = customer.send(Server.rings.register("{prefix}3", 9, :gold))
  customer.send(Server.rings.remove(registration_of(customer, "{prefix}3")))
  for finish in Finish.all {
    _ = customer.send(Server.rings.register("{prefix}{finish.name}", 9, finish))
  }
}

// The same for kit orders, of which the last is left waiting.
fn set_up_orders(customer: TestClient, agent: TestClient, id: Str, name: Str) {
  address = records.Address.of("{name} Street 1") else panic("the name is short")
  customer.send(Server.kit_orders.withdraw(order_kit(customer, address: address)))
  agent.send(Server.kit_answers.decline(id, order_kit(customer, address: address), name))
  agent.send(Server.kit_answers.record_sent(id, order_kit(customer, address: address)))
  _ = order_kit(customer, address: address)
}
