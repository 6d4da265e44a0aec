// Proves that the agents' notes make no difference to the reply that a customer gets to any of the
// calls below, about their name, rings, reports, requests or kit orders. Nothing calls this code.
import calls { Seen }
import error
import server/backend { Tx, User }
import server/private_rows { Private }
import server/store
import ../share/advice { Remedy }
import ../share/catalog { Finish, RingSize }
import ../share/fingers { Finger }
import ../share/ring_details { Registration }
import ../share/sizing { Fit }
import ./account
import ./kit_orders { Order, ShownOrder }
import ./kit_results { Marks }
import ./records { Address, Message, Note, Request }
import ./reports { ShownReport }
import ./requests
import ./rings { ShownRing }
import ./state { State }

// Every export that takes a `User` and the store. Add a case for each new one.
pub type Call =
  | my_name
  | my_rings
  | one_ring(serial: Text)
  | my_reports
  | register(serial: Text, size: RingSize, finish: Finish)
  | remove(seen: Seen<Registration>)
  | report(seen: Seen<Registration>, finger: Finger, fit: Fit)
  | enter_kit_results(finger: Finger, marks: Marks)
  | take_back(number: Int)
  | ask(serial: Text, finger: Finger, remedy: Remedy, message: Message, may_replace: Bool)
  | withdraw(serial: Text, seen: Seen<Request>)
  | my_order
  | order_kit(address: Address)
  | withdraw_order(seen: Seen<Order>)

type Reply =
  | done
  | count(Int)
  | text(Text)
  | rings(List<ShownRing>)
  | ring(ShownRing)
  | reports(List<ShownReport>)
  | order(ShownOrder?)
  | refused(calls.CallError)
  | failed(error.Error)

fn send(user: User, edit db: State, edit tx: Tx, call: Call) -> Reply {
  match call {
    :my_name => return :text(account.my_name(user, db))
    :my_rings => return :rings(rings.mine(user, db))
    :one_ring(serial) => return :ring(rings.one(user, db, serial))
    :my_reports => return :reports(reports.mine(user, db))
    :register(serial, size, finish) =>
      return :text(rings.register(user, edit db, edit tx, serial, size, finish))
    :remove(seen) => rings.remove(user, edit db, edit tx, seen)
    :report(seen, finger, fit) => reports.add(user, edit db, edit tx, seen, finger, fit)
    :enter_kit_results(finger, marks) =>
      return :count(kit_results.enter(user, edit db, edit tx, finger, marks))
    :take_back(number) => reports.take_back(user, edit db, edit tx, number)
    :ask(serial, finger, remedy, message, may_replace) =>
      requests.ask(user, edit db, edit tx, serial, finger, remedy, message, may_replace)
    :withdraw(serial, seen) => requests.withdraw(user, edit db, edit tx, serial, seen)
    :my_order => return :order(kit_orders.my_latest(user, db))
    :order_kit(address) => kit_orders.place(user, edit db, edit tx, address)
    :withdraw_order(seen) => kit_orders.withdraw(user, edit db, edit tx, seen)
  }

  :done
}

fn reply_to(user: User, take db: State, take tx: Tx, call: Call) -> Reply {
  // allow(lost-edit): only the reply is wanted
  send(user, edit db, edit tx, call) catch failure {
    match failure {
      calls.CallError(refusal) => :refused(refusal)
      error.Error(fault) => :failed(fault)
    }
  }
}

// `fails nothing` makes sure that refusals are compared too.
pub fn notes_change_no_reply(
  user: User,
  db: State,
  tx: Tx,
  call: Call,
  other_notes: store.Table<(Text, Int), Private<Note>>,
) -> ProofOnly<Bool> fails nothing {
  claim result

  actual = reply_to(user, copy db, copy tx, call)
  otherwise = reply_to(user, State { ..copy db, notes: copy other_notes }, copy tx, call)

  // All of the calls together are too much for one search, so they're taken a few at a time.
  spec is_same = identical(actual, otherwise)
  prove if call is :my_name | :my_rings | :one_ring(_) | :my_reports | :my_order { is_same }
  prove if call is :register(_, _, _) | :remove(_) { is_same }
  prove if call is :report(_, _, _) | :take_back(_) { is_same }
  prove if call is :enter_kit_results(_, _) { is_same }
  prove if call is :ask(_, _, _, _, _) | :withdraw(_, _) { is_same }
  prove if call is :order_kit(_) | :withdraw_order(_) { is_same }
  proof_only(identical(actual, otherwise))
}
