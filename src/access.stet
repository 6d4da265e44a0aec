// Who may see and do what. Queries and mutations get their rows from these functions, and don't
// test the user themselves.
import calls
import server/backend { Staff, Tx, User }
import server/private_rows { Private }
import ./records { Event, KitOrder, Note, Report, Ring, Tray }
import ./state { State }

// A customer whose records the caller may see. Only this module can make one.
pub check Customer { pub readonly id: Text }

pub fn themselves(user: User) -> Customer { Customer { id: user.id } }

pub fn is_caller(customer: Customer, tx: Tx) -> Bool { customer.id == tx.user_id }

// Gives each with its serial number.
pub fn rings(db: State, customer: Customer) -> List<(Text, Ring)> {
  db.rings.all_with_key(it => it.owner, customer.id).to_list()
}

// Gives each with its number, oldest first.
pub fn reports(db: State, customer: Customer) -> List<(Int, Report)> {
  claim if succeeds {
    every (number, saved) in result { db.reports.row((customer.id, number)) == saved }
  }

  db.reports.all().under(customer.id).to_list().map(((key, saved)) => (key.1, saved))
}

// Gives each with its number, oldest first.
pub fn history(db: State, customer: Customer) -> List<(Int, Event)> {
  db.history.all().under(customer.id).map(row => (row.key().1, row.value()))
}

// Gives each with its number, oldest first.
pub fn kit_orders(db: State, customer: Customer) -> List<(Int, KitOrder)> {
  claim if succeeds {
    every (number, saved) in result { db.kit_orders.row((customer.id, number)) == saved }
  }

  db.kit_orders.all().under(customer.id).to_list().map(((key, saved)) => (key.1, saved))
}

pub fn kit_order(db: State, customer: Customer, number: Int) -> KitOrder {
  db.kit_orders.get((customer.id, number)) else fail calls.not_found("There's no such order.")
}

pub fn report(db: State, customer: Customer, number: Int) -> Report {
  db.reports.get((customer.id, number)) else fail calls.not_found("There's no such report.")
}

// The rings whose approval may settle a report: the one that it's on, or any if it's from the kit.
pub fn rings_that_may_settle(db: State, customer: Customer, saved: Report) -> List<(Text, Ring)> {
  serial = saved.serial else return rings(db, customer)
  [(serial, ring_of(db, customer.id, serial))]
}

pub fn own_ring(db: State, user: User, serial: Str) -> Ring { ring_of(db, user.id, serial) }

// Someone else's ring gets the same answer as one that doesn't exist.
fn ring_of(db: State, owner_id: Str, serial: Str) -> Ring {
  if db.rings.get(serial) is some(ring) and ring.owner_id == owner_id { return ring }
  fail calls.not_found("You have no ring with that serial number.")
}

// ## For agents
// An agent may see every customer, and act for anyone but themselves. A change goes by its `tx`,
// since that's what the rules know of the caller.

pub fn customer(db: State, _staff: Staff, id: Str) -> Customer {
  if not db.names.has(id) { fail calls.not_found("There's no such customer.") }
  Customer { id }
}

// The customer has given up their ring, and is still waiting for their money.
spec fn is_owed_a_refund(ring: Ring) -> Bool {
  ring.stage is :returned(approval, _) and approval.request.remedy is :refund
}

// The desk gets all of its rows and counts from here, and from `kits_to_send`.
pub fn rings_in(db: State, _staff: Staff, tray: Tray) -> List<(Text, Ring)> {
  claim if succeeds {
    every (_, ring) in result { is_owed_a_refund(ring) == (tray is :to_pay) }
  }

  claim if succeeds and tray is :closed {
    every (_, ring) in result {
      ring.stage is :paid(_, _, _) or ring.approval()?.request.remedy is some(:exchange(_))
    }
  }

  claim if succeeds and tray is :to_pay {
    every serial: Text {
      if db.rings.row(serial) is some(ring) and is_owed_a_refund(ring) {
        any (listed, shown) in result { listed == serial and shown == ring }
      }
    }
  }

  db.rings.all_with_key(it => it.tray, Int(tray)).to_list()
}

// Gives each with its customer's id and its number.
pub fn kits_to_send(db: State, _staff: Staff) -> List<((Text, Int), KitOrder)> {
  claim if succeeds {
    every (key, order) in result { db.kit_orders.row(key) == order and order.stage is :waiting }
  }

  claim if succeeds {
    every key: (Text, Int) {
      if db.kit_orders.row(key)?.stage == :waiting {
        any (listed, _) in result { listed == key }
      }
    }
  }

  db.kit_orders.all_with_key(it => it.waiting, true).to_list()
}

pub fn serials_of(db: State, _staff: Staff, customer_id: Str) -> List<Text> {
  db.rings.all_with_key(it => it.owner, customer_id).keys()
}

pub fn may_act_for(staff: Staff, customer_id: Str) -> Bool { staff.id != customer_id }

pub fn customer_to_handle(db: State, staff: Staff, tx: Tx, id: Str) -> Customer {
  if id == tx.user_id {
    fail calls.forbidden("Another agent has to handle your own file.")
  }

  customer(db, staff, id)
}

pub fn ring_to_handle(db: State, staff: Staff, tx: Tx, serial: Str) -> Ring {
  ring = db.rings.get(serial) else fail calls.not_found("That ring is no longer registered.")
  _ = customer_to_handle(db, staff, tx, ring.owner_id)
  ring
}

// ## Private notes

// This is the only way to a note's text (see main.stet), and it takes an agent.
pub fn read_note(staff: Staff, stored: Private<Note>) -> read Note? {
  from stored

  claim (result is none) == (stored.owner == staff.id)

  if stored.owner == staff.id { return none }
  stored.read(private_rows.read_as(stored.owner))
}

// Gives each with its number, oldest first. An agent's own file seems to have none.
pub fn notes(db: State, staff: Staff, customer_id: Str) -> List<(Int, Note)> {
  claim if succeeds {
    every (number, _) in result {
      db.notes.row((customer_id, number)) is some(stored) and stored.owner != staff.id
    }
  }

  db.notes.all()
    .under(customer_id)
    .to_list()
    .filter_map(((key, stored)) => { (key.1, copy try read_note(staff, stored)) })
}

pub fn is_author(staff: Staff, note: Note) -> Bool { note.stamp.user_id == staff.id }

// A note that the agent may change.
pub fn own_note(db: State, staff: Staff, tx: Tx, customer_id: Str, number: Int) -> Note {
  about = customer_to_handle(db, staff, tx, customer_id)
  stored = db.notes.get((about.id, number)) else fail calls.not_found("That note has been deleted.")
  if stored.owner != about.id { panic("a note is saved under the customer that it's about") }

  note = read_note(staff, stored) else panic("the note isn't about this agent")
  if note.stamp.user_id != tx.user_id { fail calls.forbidden("Only its author can change a note.") }
  note
}
