// A customer asks for an exchange or a refund, or changes their mind.
import calls { Seen }
import server/backend { Tx, User }
import ../share/advice { Remedy }
import ../share/asking
import ../share/fingers { Finger }
import ../share/sizing
import ./access
import ./history
import ./records { Message, Request, Ring }
import ./rings
import ./state { State }

// `remedy` is one that the customer was shown. This replaces any request that's waiting, since
// a later report may have changed what's on offer. share/asking.stet explains `may_replace`.
export mutation ask(
  user: User,
  edit db: State,
  edit tx: Tx,
  serial: Text,
  finger: Finger,
  remedy: Remedy,
  message: Message,
  may_replace: Bool = true,
) {
  claim succeeds
    == (old db.rings.row(serial) is some(was)
      and was.owner_id == user.id
      and was.approval() is none
      and (old db).choices_for(serial, was, finger).has(remedy)
      and (may_replace or was.stage is not :requested(_))
      and not (was.stage is :requested(asked) and asked.finger == finger and asked.remedy == remedy)
      and history.has_room(old db, old tx, user.id))
  claim if succeeds {
    db.rings.row(serial)?.stage == :requested(Request { finger, remedy, message, at: tx.now })
  }

  // Asking never changes what's suggested, on any finger.
  claim every other: Finger {
    sizing.suggestion(db.trials(user.id), other)
      == sizing.suggestion((old db).trials(user.id), other)
  }

  ring = access.own_ring(db, user, serial)
  rings.check_unapproved(ring)
  asking.check_may_send(ring.stage is :requested(_), may_replace)
  check_on_offer(db.choices_for(serial, ring, finger), remedy)
  if ring.stage is :requested(waiting) and waiting.finger == finger and waiting.remedy == remedy {
    fail calls.invalid("You've already asked for that. An agent will answer soon.")
  }

  request = Request { finger, remedy, message, at: tx.now }
  db.rings.put(serial, Ring { ..ring, stage: :requested(request) })
  history.record(edit db, tx, user.id, serial, :asked(remedy, message))
}

fn check_on_offer(on_offer: [Remedy], wanted: Remedy) {
  claim succeeds == on_offer.has(wanted)

  if on_offer.has(wanted) { return }
  fail calls.invalid(match on_offer.first() {
    none => "First tell us that this ring is tight or loose on that finger."
    some(:exchange(size)) => "Going by all that you've told us, the size to try now is {size}."
    some(:refund) => "No size is left for that finger, so an exchange can't help."
  })
}

export mutation withdraw(
  user: User,
  edit db: State,
  edit tx: Tx,
  serial: Text,
  seen: Seen<Request>,
) {
  claim succeeds
    == (old db.rings.row(serial) is some(was)
      and was.owner_id == user.id
      and was.stage == :requested(seen.value))
  claim if succeeds { db.rings.row(serial)?.stage == :in_use }

  ring = access.own_ring(db, user, serial)
  seen.check_unchanged(waiting_request(ring))
  db.rings.put(serial, Ring { ..ring, stage: :in_use })
  history.record_even_if_full(edit db, tx, user.id, serial, :withdrew)
}

// Returns the request that's waiting for an answer, or else says what has become of it.
pub fn waiting_request(ring: Ring) -> Request {
  rings.check_unapproved(ring)
  match ring.stage {
    :requested(request) => request
    :declined(_, _) => fail calls.invalid("That request has already been declined.")
    else => fail calls.invalid("That request has been withdrawn.")
  }
}
