// An agent records that they've paid a refund, which closes its case. They pay it elsewhere.
import calls
import server/backend { Staff, Tx }
import ./access
import ./history
import ./letters
import ./records { Ring, Stage, Stamp }
import ./state { State }

// An approval and a return never change, so the serial number says all that the agent saw.
export mutation record(staff: Staff, edit db: State, edit tx: Tx, serial: Text) {
  claim succeeds
    == (old db.rings.row(serial) is some(was)
      and was.stage is :returned(approved, _)
      and approved.request.remedy is :refund
      and was.owner_id != tx.user_id
      and (old db).names.has(was.owner_id))
  claim if succeeds {
    db.rings.row(serial)?.stage is some(:paid(_, _, payment)) and payment.at == tx.now
  }

  claim if succeeds { letters.tells_what_is_saved(db, serial) }

  ring = access.ring_to_handle(db, staff, tx, serial)
  if ring.approval()?.request.remedy != :refund {
    fail calls.invalid("That ring has no approved refund, so there's nothing to pay.")
  }

  stage = match ring.stage {
    :returned(approval, arrival) => Stage.paid(approval, arrival, Stamp(tx))
    :paid(_, _, _) => fail calls.invalid("That refund's payment has already been recorded.")
    else => fail calls.invalid("A refund isn't paid until its ring is back.")
  }

  db.rings.put(serial, Ring { ..ring, stage })
  history.record(edit db, tx, ring.owner_id, serial, :paid)
  letters.queue(edit tx, ring.owner_id, :ring(serial, stage))
}
