// An agent records that an old ring has come back, which closes its exchange, or leaves its refund
// to be paid.
import calls
import server/backend { Staff, Tx }
import ./access
import ./history
import ./letters
import ./records { Ring, Stage, Stamp }
import ./state { State }

// A late ring is still taken. An approval never changes, so the serial number says all that the
// agent saw.
export mutation record(staff: Staff, edit db: State, edit tx: Tx, serial: Text) {
  claim succeeds
    == (old db.rings.row(serial) is some(was)
      and was.stage is :approved(_)
      and was.owner_id != tx.user_id
      and (old db).names.has(was.owner_id))
  claim if succeeds { db.rings.row(serial)?.stage is some(:returned(_, _)) }
  claim if succeeds { letters.tells_what_is_saved(db, serial) }

  ring = access.ring_to_handle(db, staff, tx, serial)
  approval = match ring.stage {
    :approved(approval) => approval
    :returned(_, _) | :paid(_, _, _) =>
      fail calls.invalid("That ring's return has already been recorded.")
    else => fail calls.invalid("That ring has no approved exchange or refund.")
  }

  stage = Stage.returned(approval, Stamp(tx))
  db.rings.put(serial, Ring { ..ring, stage })
  history.record(edit db, tx, ring.owner_id, serial, :received)
  letters.queue(edit tx, ring.owner_id, :ring(serial, stage))
}
