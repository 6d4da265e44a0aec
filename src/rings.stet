// A customer's rings.
import calls { Seen }
import time
import server/backend { Tx, User }
import ../share/catalog { Finish, RingSize }
import ../share/fingers { Finger }
import ../share/ring_details { Registration, RingDetails }
import ./access { Customer }
import ./history
import ./records { Approval, Request, Ring }
import ./serials
import ./state { State }

pub data Outcome {
  request: Request,
  approved_at: Moment,
  return_due: time.Date,
  replacement: Text?,
}

pub type ShownStage =
  | in_use
  | requested(Request)
  | declined(Request, Text)
  | approved(Outcome)
  | returned(Outcome, Moment)
  | paid(outcome: Outcome, returned_at: Moment, paid_at: Moment)

pub type ShownRing = RingDetails<ShownStage>

fn outcome_of(approval: Approval) -> Outcome {
  Approval { request, stamp, return_due, replacement, last_report: _ } = approval
  Outcome { request, approved_at: stamp.at, return_due, replacement }
}

fn shown(db: State, serial: Str, ring: Ring) -> ShownRing {
  stage: ShownStage = match ring.stage {
    :in_use => :in_use
    :requested(request) => :requested(request)
    :declined(request, reason) => :declined(request, reason)
    :approved(approval) => :approved(outcome_of(approval))
    :returned(approval, stamp) => :returned(outcome_of(approval), stamp.at)
    :paid(approval, arrival, payment) => :paid(outcome_of(approval), arrival.at, payment.at)
  }

  ShownRing {
    serial,
    size: ring.size,
    finish: ring.finish,
    added_at: ring.added_at,
    replaces: ring.replaces,
    sent_for: sent_for(db, ring),
    stage,
    is_removable: reason_to_keep(db, serial, ring) is none,
  }
}

fn sent_for(db: State, ring: Ring) -> Finger? {
  db.rings.get(try ring.replaces)?.approval()?.request.finger
}

// Gives the newest first.
pub fn shown_for(db: State, customer: Customer) -> List<ShownRing> {
  access.rings(db, customer)
    .map(((serial, ring)) => shown(db, serial, ring))
    .sorted_by(ring => -ring.added_at.ms())
}

export query mine(user: User, db: State) -> List<ShownRing> {
  claim if succeeds {
    every ring in result { db.rings.row(ring.serial)?.owner_id == user.id }
  }

  shown_for(db, access.themselves(user))
}

export query one(user: User, db: State, serial: Text) -> ShownRing {
  claim succeeds == (db.rings.row(serial)?.owner_id == user.id)

  shown(db, serial, access.own_ring(db, user, serial))
}

// Returns the serial number as it was saved.
export mutation register(
  user: User,
  edit db: State,
  edit tx: Tx,
  serial: Text,
  size: RingSize,
  finish: Finish,
) -> Text {
  claim succeeds
    == (serials.parse(serial) is some(parsed)
      and not (old db).rings.has(parsed)
      and history.has_room(old db, old tx, user.id))
  claim if succeeds {
    serials.parse(serial) == result
      and db.rings.row(result) == Ring { owner_id: user.id, size, finish, added_at: tx.now }
  }

  unused = read_unused_serial(db, serial)
  db.rings.insert(unused, Ring { owner_id: user.id, size, finish, added_at: tx.now })
  history.record(edit db, tx, user.id, unused, :registered(size))
  unused
}

// The customer has this very registration.
pub spec fn is_registered(db: State, owner_id: Str, seen: Registration) -> Bool {
  db.rings.row(seen.serial) is some(ring)
    and ring.owner_id == owner_id
    and (ring.size, ring.finish, ring.added_at) == (seen.size, seen.finish, seen.added_at)
}

// `undone` says what hasn't happened if the ring isn't the one that was seen.
pub fn check_registration(seen: Seen<Registration>, ring: Ring, undone: Str) {
  Ring { size, finish, added_at, .. } = ring
  seen.check_unchanged(
    Registration { serial: seen.value.serial, size, finish, added_at },
    message: "That ring's registration has changed since you saw it, so {undone}.",
  )
}

// This very registration of the customer's has gone, and no other ring has been touched.
pub spec fn is_removal_of(before: State, after: State, owner_id: Str, seen: Registration) -> Bool {
  is_registered(before, owner_id, seen)
    and after.rings.row(seen.serial) is none
    and after.rings.differs_only_at(before.rings, seen.serial)
}

// For a ring that was registered by mistake, as with the wrong size.
export mutation remove(user: User, edit db: State, edit tx: Tx, seen: Seen<Registration>) {
  claim if succeeds { is_removal_of(old db, db, user.id, seen.value) }

  unregister(edit db, tx, seen, access.own_ring(db, user, seen.value.serial))
}

pub fn unregister(edit db: State, tx: Tx, seen: Seen<Registration>, ring: Ring) {
  serial = seen.value.serial
  check_registration(seen, ring, "it wasn't removed")
  check_unapproved(ring)
  if reason_to_keep(db, serial, ring) is some(reason) { fail calls.invalid(reason) }
  db.rings.remove(serial)
  history.record(edit db, tx, ring.owner_id, serial, :removed)
}

// Returns why a ring can't be removed, or none if it can.
fn reason_to_keep(db: State, serial: Str, ring: Ring) -> Text? {
  if ring.replaces is not none {
    return "A ring that we sent in an exchange can't be removed."
  }

  if ring.stage is not :in_use | :declined(_, _) { return "That ring has a request." }

  reports = db.reports.all().under(ring.owner_id).values()
  if reports.any(report => report.serial == serial and report.crossed_out is none) {
    return "First cross out what's been reported about that ring."
  }

  none
}

pub fn read_unused_serial(db: State, typed: Str) -> serials.Serial {
  serial = serials.read(typed)
  if db.rings.has(serial) {
    fail calls.invalid("A ring with that serial number is already registered.", field: "serial")
  }

  serial
}

// Refuses a ring that has had its one exchange or refund.
pub fn check_unapproved(ring: Ring) {
  if ring.approval() is some(approval) { fail calls.invalid(already_approved(approval)) }
}

pub fn already_approved(approval: Approval) -> Text {
  match approval.request.remedy {
    :exchange(_) => "That ring has already been exchanged."
    :refund => "That ring's refund has already been approved."
  }
}
