// An agent approves or declines a request. Each passes the request as they saw it, so that they
// can't answer one that has replaced it.
import calls { Seen }
import server/backend { Staff, Tx }
import ../share/sizing
import ./access
import ./deadlines
import ./history
import ./letters
import ./records { Approval, Reason, Request, Ring, Stamp }
import ./reports
import ./requests
import ./rings
import ./serials
import ./state { State }

// This very request is waiting, and it's from a customer other than the agent.
spec fn may_answer(db: State, agent_id: Str, serial: Str, request: Request) -> Bool {
  db.rings.row(serial) is some(ring)
    and ring.stage == :requested(request)
    and ring.owner_id != agent_id
    and db.names.has(ring.owner_id)
}

// For an exchange, `serial` is that of the new ring that the agent has packed. Recording it here
// keeps anyone from registering that ring again as one that they bought. It can't be corrected
// later, so it's typed twice.
export mutation approve(
  staff: Staff,
  edit db: State,
  edit tx: Tx,
  old_serial: Text,
  seen: Seen<Request>,
  serial: Text?,
  serial_again: Text?,
) {
  claim succeeds
    == (may_answer(old db, tx.user_id, old_serial, seen.value)
      and old db.rings.row(old_serial) is some(was)
      and (old db).choices_for(old_serial, was, seen.value.finger).has(seen.value.remedy)
      and (seen.value.remedy is :refund
        or (serials.parse(serial else "") is some(sent)
          and serials.parse(serial_again else "") == sent
          and not (old db).rings.has(sent))))
  claim if succeeds { db.rings.row(old_serial)?.approval()?.request == seen.value }
  claim if succeeds and seen.value.remedy is :exchange(_) {
    serials.parse(serial else "") is some(sent)
      and serials.parse(serial_again else "") == sent
      and db.rings.row(old_serial)?.approval()?.replacement == sent
  }

  // They're sent exactly the size that they asked for, which is suggested or is one from their own.
  claim if succeeds and seen.value.remedy is :exchange(size) {
    old db.rings.row(old_serial) is some(was)
      and db.rings.row(old_serial)?.approval()?.replacement is some(sent)
      and db.rings.row(sent)?.size == size
      and (sizing.is_next_size((old db).trials(was.owner_id), seen.value.finger, size)
        or size - was.size is 1 | -1)
  }

  claim if succeeds { letters.tells_what_is_saved(db, old_serial) }

  ring = access.ring_to_handle(db, staff, tx, old_serial)
  request = requests.waiting_request(ring)
  seen.check_unchanged(request)
  if not db.choices_for(old_serial, ring, request.finger).has(request.remedy) {
    fail calls.invalid("The customer's reports have changed since they asked, so this is outdated.")
  }

  var approval = Approval {
    request,
    stamp: Stamp(tx),
    return_due: deadlines.return_due(tx.now),
    last_report: reports.last_number(db, ring.owner_id),
  }

  if request.remedy is :exchange(size) {
    serials.check_same(serial else "", serial_again else "")
    new_serial = rings.read_unused_serial(db, serial else "")
    replacement = Ring { ..ring, size, added_at: tx.now, replaces: old_serial, stage: :in_use }
    db.rings.insert(new_serial, replacement)
    approval.replacement = new_serial
  }

  db.rings.put(old_serial, Ring { ..ring, stage: :approved(approval) })
  history.record(edit db, tx, ring.owner_id, old_serial, :approved(request.remedy))
  letters.queue(edit tx, ring.owner_id, :ring(old_serial, :approved(approval)))
}

// The customer is shown the reason, and can ask again.
export mutation decline(
  staff: Staff,
  edit db: State,
  edit tx: Tx,
  serial: Text,
  seen: Seen<Request>,
  reason: Reason,
) {
  claim succeeds == may_answer(old db, tx.user_id, serial, seen.value)
  claim if succeeds { db.rings.row(serial)?.stage == :declined(seen.value, reason) }
  claim if succeeds { letters.tells_what_is_saved(db, serial) }

  ring = access.ring_to_handle(db, staff, tx, serial)
  request = requests.waiting_request(ring)
  seen.check_unchanged(request)
  db.rings.put(serial, Ring { ..ring, stage: :declined(request, reason) })
  history.record(edit db, tx, ring.owner_id, serial, :declined(reason))
  letters.queue(edit tx, ring.owner_id, :ring(serial, :declined(request, reason)))
}
