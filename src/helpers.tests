// Every helper that the tests of several files share, apart from `play` in main.tests. One that
// only one file needs is private to that file.
import calls { ExportCall, Seen }
import tasks
import test_tabs { BrowserTab, css }
import extra/data_table { Query }
import server/scenarios {
  Call, Checkpoint, Reply, TestClient, anonymous, as_user, becomes_true, checkpoint, last_as_reply,
  wait,
}
import ../share/advice { Remedy }
import ../share/catalog { RingSize }
import ../share/fingers { Finger }
import ../share/joining { anyone_may_join }
import ../share/ring_details { Registration }
import ../share/sizing { Fit }
import ./account
import ./answers
import ./history
import ./kit_answers
import ./kit_orders { Order, ShownOrder, Standing }
import ./kit_results
import ./payments
import ./people
import ./records { Address, Deed, Request }
import ./reports
import ./requests
import ./reset
import ./returns
import ./rings { ShownStage }
import ./roles { Role }

// ## People

// `Server.FILE.NAME(…)` makes the call that the page would. A client's `send` sends it and returns
// the result, or fails as it would on the page. `post_call` returns the whole reply.
pub fn joined(name: Str) -> TestClient {
  if not anyone_may_join { return invited(name).0 }
  since = checkpoint()
  _ = post_join(name, none)
  as_user(name).with_login(post_join(name, mailed_code(name, since)))
}

pub fn post_join(name: Str, code: Text?) -> Reply {
  anonymous().post_call(Server.account.join(name, "{name}@example.com", "a-password", code))
}

// Returns the code in the newest mail to them, which starts with that or with a link that ends in
// it.
pub fn mailed_code(name: Str, since: Checkpoint) -> Text {
  to_them: Text = "MAIL {name.lower_ascii()}@example.com"
  expect becomes_true(20s, () => not since.outgoing_calls(to_them).is_empty())
  line = copy last_as_reply(since.outgoing_calls(to_them)).body.lines()[0]
  Text(line.cut('#').1 else line)
}

// The settings in `play` add an admin, who is `signed_in("admin")`.
pub fn signed_in(name: Str) -> TestClient {
  signing_in = Server.account.sign_in("{name}@example.com", "a-password")
  as_user(name).with_login(anonymous().post_call(signing_in))
}

// Returns someone whom the admin has invited, and their account's id.
pub fn invited(name: Str, role: Role = :customer) -> (TestClient, Text) {
  (admin, since) = (signed_in("admin"), checkpoint())
  admin.send(Server.people.invite(name, "{name}@example.com", role))
  anonymous().send(Server.reset.set_password(mailed_code(name, since), "a-password"))
  (signed_in(name), id_of(admin, name))
}

pub fn id_of(staff: TestClient, name: Str) -> Text {
  everyone = staff.send(Server.people.list(Query { search: name })).rows
  copy (everyone.first_where(it => it.email == "{name}@example.com") else panic("not listed")).id
}

pub fn customer_id(name: Str) -> Text { id_of(signed_in("admin"), name) }

// ## Rings and reports

pub fn registration_of(owner: TestClient, serial: Str) -> Seen<Registration> {
  Seen.of(owner.send(Server.rings.one(serial)).registration())
}

// A report on the ring as it's registered now.
pub fn reporting(owner: TestClient, serial: Str, finger: Finger, fit: Fit) -> ExportCall<()> {
  Server.reports.add(registration_of(owner, serial), finger, fit)
}

pub fn report_fit(owner: TestClient, serial: Str, finger: Finger, fit: Fit) {
  owner.send(reporting(owner, serial, finger, fit))
}

// Registers a silver ring, and reports how it fits the left index finger.
pub fn try_ring(customer: TestClient, serial: Str, size: RingSize, fit: Fit) {
  _ = customer.send(Server.rings.register(serial, size, :silver))
  report_fit(customer, serial, :left_index, fit)
}

// Returns how many reports that saved.
pub fn try_kit(customer: TestClient, marks: [(RingSize, Fit)], on: Finger = :left_index) -> Int {
  customer.send(Server.kit_results.enter(on, Map.of(marks, it => it)))
}

pub fn sizes_of(customer: TestClient) -> List<Int> {
  customer.send(Server.rings.mine()).map(ring => Int(ring.size)).sorted()
}

// ## Requests and their answers

pub fn ask_for(customer: TestClient, serial: Str, remedy: Remedy) {
  customer.send(Server.requests.ask(serial, :left_index, remedy, ""))
}

pub fn stage_of(customer: TestClient, serial: Str) -> ShownStage {
  customer.send(Server.rings.one(serial)).stage
}

pub fn request_for(customer: TestClient, serial: Str) -> Seen<Request> {
  :requested(request) = stage_of(customer, serial) else panic("nothing is waiting")
  Seen.of(request)
}

// Ann has found RING01, of size 8, too tight, and has asked for an 11.
pub fn ann_waiting() -> TestClient {
  ann = joined("ann")
  try_ring(ann, "RING01", 8, :tight)
  ask_for(ann, "RING01", :exchange(11))
  ann
}

pub fn approving(owner: TestClient, serial: Str, new_serial: Text? = none) -> ExportCall<()> {
  Server.answers.approve(serial, request_for(owner, serial), new_serial, new_serial)
}

// ## Kit orders

fn latest_of(customer: TestClient) -> ShownOrder {
  customer.send(Server.kit_orders.my_latest()) else panic("they've never ordered")
}

pub fn standing_of(customer: TestClient) -> Standing { latest_of(customer).standing }

pub fn order_of(customer: TestClient) -> Seen<Order> { Seen.of(latest_of(customer).order) }

// Returns the order, as a screen would show it.
pub fn order_kit(customer: TestClient, address: Address = "Kirkkokatu 1, Oulu") -> Seen<Order> {
  customer.send(Server.kit_orders.place(address))
  order_of(customer)
}

// ## A customer's file

pub fn open_file(agent: TestClient, name: Str) -> BrowserTab {
  agent.open_tab("/customers/{customer_id(name)}")
}

// Gives the newest first.
pub fn history_of(name: Str) -> List<Deed> {
  signed_in("admin").send(Server.history.list(customer_id(name))).map(it => it.deed)
}

// Takes their history from one number of lines to another, by registering a ring for each.
pub fn fill_file(customer: TestClient, from: Int, to: Int) {
  for line in from..to {
    _ = customer.send(Server.rings.register("FLOOD{line}", 8, :silver))
  }
}

// ## Mail

pub data Mail { to: Text, subject: Text, text: Text }

// Waits for whatever is still queued, and gives each mail that has been sent to anyone.
pub fn mail_since(since: Checkpoint) -> List<Mail> {
  wait(20s)
  since.outgoing_calls("MAIL").map(sent => {
    to = sent.header("to")
    expect sent.text.starts_with("MAIL {to} ")  // The relay is given the same address.
    Mail { to, subject: sent.header("subject"), text: sent.body }
  })
}

// ## Races

// Sends the calls together, in many different orders. `check` gets their replies, as they're
// listed.
pub fn race(rivals: [Call], check: fn([Reply])) {
  simulate(only: [], () => check(tasks.map_index(rivals.size, i => rivals[i].send())))
}

// ## On the page

pub fn sign_in_by_form(tab: BrowserTab, name: Str, password: Str) {
  tab.type("Email", "{name}@example.com")
  tab.type("Password", password)
  tab.click("Sign in")
}

pub fn choices_on(tab: BrowserTab) -> List<Text> { tab.texts(css(".offer form button")) }

pub fn button_for(remedy: Remedy) -> Text {
  match remedy {
    :exchange(size) => "Ask for size {size}"
    :refund => "Ask for a refund"
  }
}

// Types the replacement's serial number in both fields of a request's card, unless `again` differs.
pub fn type_serials(desk: BrowserTab, size: RingSize, serial: Str, again: Str? = none) {
  desk.type("Serial number of the new size {size}", serial)
  desk.type("The same serial number again", again else serial)
}

// ## Privacy

// Sends the writes that two_worlds can't find arguments for, so that their replies are compared.
// The outsider first aims them at `serial`, which isn't theirs. Then they take a ring of their own,
// of the same size and on the same finger, as far as they can.
pub fn pry(outsider: TestClient, serial: Str) {
  guess = Request { finger: :left_index, remedy: :exchange(11), message: "", at: Moment.epoch() }
  _ = outsider.post_call(Server.rings.register(serial, 8, :silver))
  end_request(outsider, serial, Seen.of(guess))
  registration = Registration { serial, size: 8, finish: :silver, added_at: Moment.epoch() }
  _ = outsider.post_call(Server.reports.add(Seen.of(registration), :left_index, :loose))
  _ = outsider.post_call(Server.rings.remove(Seen.of(registration)))

  _ = outsider.send(Server.rings.register("PRYING", 8, :silver))
  outsider.send(Server.rings.remove(registration_of(outsider, "PRYING")))
  try_ring(outsider, "PRYING", 8, :tight)
  ask_for(outsider, "PRYING", :exchange(11))
  end_request(outsider, "PRYING", request_for(outsider, "PRYING"))
  _ = try_kit(outsider, [(12, :loose)])
  order = order_kit(outsider)
  _ = outsider.post_call(Server.kit_answers.record_sent("nobody", order))
  _ = outsider.post_call(Server.kit_answers.decline("nobody", order, "No."))
  outsider.send(Server.kit_orders.withdraw(order))
  _ = outsider.post_call(Server.people.withdraw("nobody"))
}

fn end_request(outsider: TestClient, serial: Str, seen: Seen<Request>) {
  _ = outsider.post_call(Server.answers.approve(serial, seen, "PRYING2", "PRYING2"))
  _ = outsider.post_call(Server.answers.decline(serial, seen, "No."))
  _ = outsider.post_call(Server.requests.withdraw(serial, seen))
  _ = outsider.post_call(Server.returns.record(serial))
  _ = outsider.post_call(Server.payments.record(serial))
}
