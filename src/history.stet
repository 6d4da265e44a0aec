// Who did what to a customer's rings, reports and kit orders, for the agents to look back on.
import calls
import server/backend { Staff, Tx }
import ./access
import ./account
import ./records { Deed, Event, Stamp }
import ./state { State }

// This keeps one account from filling the store or slowing the desk.
const most_lines = 1_000

// The calls' claims use this to check `record`, so it has its own 1,000.
pub spec fn has_room(db: State, tx: Tx, customer_id: Str) -> Bool {
  customer_id != tx.user_id or db.history.count_in(:under(customer_id)) < 1_000
}

pub fn has_room_for(db: State, customer_id: Str, lines: Size) -> Bool {
  lines == 0 or db.history.count_under(customer_id) <= most_lines - lines
}

// Call this in the change that does the deed. Agents can add to a full file, so that they can
// finish what's waiting in it.
pub fn record(edit db: State, tx: Tx, customer_id: Str, serial: Str?, deed: Deed) {
  if customer_id == tx.user_id and not has_room_for(db, customer_id, 1) {
    fail calls.invalid("Your file is full, so we can't save that. Please get in touch with us.")
  }

  record_even_if_full(edit db, tx, customer_id, serial, deed)
}

// A customer can always withdraw a request or a kit order. With a full file they can't make
// another, so that adds at most a line for each one that was waiting.
pub fn record_even_if_full(edit db: State, tx: Tx, customer_id: Str, serial: Str?, deed: Deed) {
  number = db.history.count_under(customer_id) + 1
  db.history.insert((customer_id, number), Event { serial, deed, stamp: Stamp(tx) })
}

pub data ShownEvent { key number: Int, serial: Text?, deed: Deed, who: Text, at: Moment }

// Gives the newest first.
export query list(staff: Staff, db: State, id: Text) -> List<ShownEvent> {
  events = access.history(db, access.customer(db, staff, id))
  events.reversed().map(((number, event)) => ShownEvent {
    number,
    serial: event.serial,
    deed: event.deed,
    who: account.name_of(db, event.stamp.user_id),
    at: event.stamp.at,
  })
}
