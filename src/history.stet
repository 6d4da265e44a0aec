// Who did what to a customer's rings, for the agents to look back on.
import calls
import server/backend { Staff, Tx }
import ./access
import ./account
import ./records { Deed, Event, Stamp }
import ./state { State }

// This keeps one account from filling the store or slowing the desk. Agents can add to a full file,
// so that they can finish what's waiting in it. Its customer can still withdraw a request or a
// kit order, but can't make another, so that adds at most a line for each one that was waiting.
const most_lines = 1_000

pub spec fn has_room(db: State, tx: Tx, customer_id: Str) -> Bool {
  customer_id != tx.user_id or db.history.count_in(:under(customer_id)) < 1_000
}

// For a customer who's about to add several lines, which are saved together or not at all.
pub fn check_room_for(db: State, customer_id: Str, lines: Size) {
  if lines > 0 and db.history.count_under(customer_id) > most_lines - lines {
    fail calls.invalid(
      "Your file hasn't room for all of that, so we've saved none of it. Please get in touch with us."
    )
  }
}

// Call this in the change that does the deed.
pub fn record(edit db: State, tx: Tx, customer_id: Str, serial: Str?, deed: Deed) {
  number = db.history.count_under(customer_id) + 1
  if customer_id == tx.user_id and number > most_lines and deed is not :withdrew | :withdrew_order {
    fail calls.invalid("Your file is full, so we can't save that. Please get in touch with us.")
  }

  db.history.insert((customer_id, number), Event { serial, deed, stamp: Stamp(tx) })
}

pub data ShownEvent { key number: Int, serial: Text?, deed: Deed, who: Text, at: Moment }

// Gives the newest first.
export query list(staff: Staff, db: State, id: Text) -> List<ShownEvent> {
  events = access.history(db, access.customer(db, staff, id))
  events.reversed().map(((number, event)) => ShownEvent {
    number,
    serial: event.serial,
    deed: event.deed,
    who: account.name_of(db, event.stamp.user_id),
    at: event.stamp.at,
  })
}
