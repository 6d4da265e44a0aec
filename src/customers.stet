// A customer's file, as an agent sees it, and the corrections that an agent can make in it.
import calls { Seen }
import time
import server/backend { Now, Staff, Tx }
import ../share/ring_details { Registration }
import ./access
import ./account
import ./deadlines
import ./kit_orders { ShownOrder }
import ./reports { ShownReport }
import ./rings { ShownRing }
import ./state { database, State }

// `may_act` is false in an agent's own file.
pub data File {
  name: Text,
  email: Text,
  may_act: Bool,
  today: time.Date,
  rings: List<ShownRing>,
  reports: List<ShownReport>,
  kit_order: ShownOrder?,  // The latest.
  earlier_kits: List<Moment>,
}

// Only a query that doesn't take `db` can read the accounts, which have the email addresses.
export query file(staff: Staff, now: Now, id: Text) -> File {
  db = database.state()
  customer = access.customer(db, staff, id)
  File {
    name: account.name_of(db, id),
    email: database.members().get(id)?.name else "",
    may_act: access.may_act_for(staff, id),
    today: deadlines.today(now),
    rings: rings.shown_for(db, customer),
    reports: reports.shown_for(db, customer),
    kit_order: kit_orders.latest_for(db, customer),
    earlier_kits: kit_orders.earlier_kits_for(db, customer),
  }
}

export mutation cross_out(staff: Staff, edit db: State, edit tx: Tx, id: Text, number: Int) {
  reports.cross_out(edit db, tx, access.customer_to_handle(db, staff, tx, id), number)
}

// This also frees a serial number that the wrong person has registered. With `id`, a screen that's
// out of date can't take the ring from the right one.
export mutation remove_ring(
  staff: Staff,
  edit db: State,
  edit tx: Tx,
  id: Text,
  seen: Seen<Registration>,
) {
  claim if succeeds { rings.is_removal_of(old db, db, id, seen.value) }

  ring = access.ring_to_handle(db, staff, tx, seen.value.serial)
  if ring.owner_id != id {
    fail calls.not_found("This customer no longer has that ring.")
  }

  rings.unregister(edit db, tx, seen, ring)
}
