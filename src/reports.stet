// What customers say about how their rings fit.
import calls { Seen }
import server/backend { Tx, User }
import ../share/fingers { Finger }
import ../share/ring_details { Registration }
import ../share/sizing { Fit, Trial }
import ./access { Customer }
import ./history
import ./records { Approval, Report, Ring, Stamp }
import ./rings
import ./state { State }

pub data ShownReport {
  key number: Int,
  serial: Text?,  // One from the sizing kit has none.
  trial: Trial,
  at: Moment,
  is_crossed_out: Bool,
  is_settled: Bool,  // Only another agent can cross it out.
}

// Returns 0 if the customer has no reports.
pub fn last_number(db: State, customer_id: Str) -> Int {
  claim if succeeds {
    every key in db.reports.all().under(customer_id).keys() { key.1 <= result }
  }

  db.reports.all().under(customer_id).keys().map(key => key.1).max() else 0
}

// Gives each with its ring's serial number.
fn approvals_in(owned: [(Text, Ring)]) -> List<(Text, Approval)> {
  owned.filter_map(((serial, ring)) => (serial, try ring.approval()))
}

// A report is settled once an approval may rest on it, and then only another agent can cross it
// out. A ring's reports are settled by its own approval, and the kit's by the next for their
// finger.
fn settled_by(approvals: [(Text, Approval)], number: Int, report: Report) -> read Approval? {
  from approvals

  approvals.first_where(((approved_serial, approval)) => match report.serial {
    some(serial) => serial == approved_serial
    none => approval.request.finger == report.trial.finger and number <= approval.last_report
  })?.1
}

// Gives the oldest first.
pub fn shown_for(db: State, customer: Customer) -> List<ShownReport> {
  approvals = approvals_in(access.rings(db, customer))
  access.reports(db, customer).map(((number, report)) => ShownReport {
    number,
    serial: report.serial,
    trial: report.trial,
    at: report.at,
    is_crossed_out: report.crossed_out is not none,
    is_settled: settled_by(approvals, number, report) is not none,
  })
}

export query mine(user: User, db: State) -> List<ShownReport> {
  claim if succeeds {
    every shown in result {
      db.reports.row((user.id, shown.number)) is some(saved)
        and shown.serial == saved.serial
        and shown.trial == saved.trial
        and shown.is_crossed_out == (saved.crossed_out is not none)
    }
  }

  shown_for(db, access.themselves(user))
}

// The size comes from the saved ring, so nobody can report on one that they haven't had. That has
// to be the ring that they saw, or they were asked about another size.
export mutation add(
  user: User,
  edit db: State,
  edit tx: Tx,
  seen: Seen<Registration>,
  finger: Finger,
  fit: Fit,
) {
  spec shown = seen.value
  spec said = Trial { finger, size: shown.size, fit }
  spec next = (user.id, old db.reports.count_in(:under(user.id)) + 1)
  spec counted = old db.reports.all().under(user.id).values().filter(it => it.crossed_out is none)
  spec is_repeat =
    counted.last() is some(last) and last.serial == shown.serial and last.trial == said
  claim succeeds
    == (rings.is_registered(old db, user.id, shown)
      and old db.rings.row(shown.serial)?.approval() is none
      and (is_repeat or history.has_room(old db, old tx, user.id)))
  claim if succeeds and not is_repeat {
    db.reports.row(next) == Report { serial: shown.serial, trial: said, at: tx.now }
  }

  serial = seen.value.serial
  ring = access.own_ring(db, user, serial)
  rings.check_registration(seen, ring, "your report wasn't saved")
  rings.check_unapproved(ring)
  trial = Trial { finger, size: ring.size, fit }
  earlier = db.reports.all().under(user.id).values()

  // Saying the same thing twice in a row adds nothing, and would have to be crossed out twice.
  latest = earlier.last_where(it => it.crossed_out is none)
  if latest is some(report) and report.serial == serial and report.trial == trial { return }

  db.reports.insert((user.id, earlier.size + 1), Report { serial, trial, at: tx.now })
  history.record(edit db, tx, user.id, serial, :reported(trial))
}

// Crosses out one of the customer's own reports, which they made by mistake.
export mutation take_back(user: User, edit db: State, edit tx: Tx, number: Int) {
  cross_out(edit db, tx, access.themselves(user), number)
}

pub fn cross_out(edit db: State, tx: Tx, customer: Customer, number: Int) {
  report = access.report(db, customer, number)
  if report.crossed_out is not none { return }
  if access.is_caller(customer, tx) { check_unsettled(db, customer, number, report) }

  db.reports.put((customer.id, number), Report { ..report, crossed_out: Stamp(tx) })
  history.record(edit db, tx, customer.id, report.serial, :crossed_out(report.trial))
}

fn check_unsettled(db: State, customer: Customer, number: Int, report: Report) {
  approvals = approvals_in(access.rings_that_may_settle(db, customer, report))
  approval = settled_by(approvals, number, report) else return
  fail calls.invalid(match report.serial {
    some(_) => rings.already_approved(approval)
    none => "An exchange or a refund has been approved for that finger since, so crossing this out takes an agent."
  })
}
