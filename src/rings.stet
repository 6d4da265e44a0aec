// A customer's rings.
import calls
import server/backend { Tx, User }
import ../share/catalog { Finish, RingSize }
import ./access
import ./records { Ring }
import ./serials
import ./state { State }

pub data ShownRing { key serial: Text, size: RingSize, finish: Finish, added_at: Moment }

// Gives the newest first.
export query mine(user: User, db: State) -> List<ShownRing> {
  access.rings(db, access.themselves(user))
    .map(((serial, ring)) => ShownRing {
      serial,
      size: ring.size,
      finish: ring.finish,
      added_at: ring.added_at,
    })
    .sorted_by(ring => -ring.added_at.ms())
}

// Returns the serial number as it was saved.
export mutation register(
  user: User,
  edit db: State,
  edit tx: Tx,
  serial: Text,
  size: RingSize,
  finish: Finish,
) -> Text {
  unused = read_unused_serial(db, serial)
  db.rings.insert(unused, Ring { owner_id: user.id, size, finish, added_at: tx.now })
  unused
}

pub fn read_unused_serial(db: State, typed: Str) -> serials.Serial {
  serial = serials.read(typed)
  if db.rings.has(serial) {
    fail calls.invalid("A ring with that serial number is already registered.", field: "serial")
  }

  serial
}
