// What the page reads from a customer's reports.
import ../../share/advice { Remedy, Verdict }
import ../../share/fingers { Finger }
import ../../share/sizing { Trial }
import ../../src/records { Request }
import ../../src/reports { ShownReport }
import ../../src/rings { ShownRing }

pub fn trials(all: [ShownReport]) -> List<Trial> {
  all.filter(report => not report.is_crossed_out).map(report => report.trial)
}

fn ring_trials(all: [ShownReport], ring: ShownRing) -> List<Trial> {
  trials(all.filter(report => report.serial == ring.serial))
}

// Whether this very ring has been tried on the finger.
pub fn is_tried(all: [ShownReport], ring: ShownRing, finger: Finger) -> Bool {
  ring_trials(all, ring).any(trial => trial.finger == finger)
}

// What to say about a ring. Any offer is the one that the server will work out.
pub fn verdict(all: [ShownReport], ring: ShownRing, finger: Finger) -> Verdict {
  advice.verdict(trials(all), ring_trials(all, ring), finger, ring.size)
}

// All that the server will let them ask for in place of a ring. The first is suggested.
pub fn choices(all: [ShownReport], ring: ShownRing, finger: Finger) -> List<Remedy> {
  advice.choices(trials(all), ring_trials(all, ring), finger, ring.size)
}

// The reports that count, and that rule out this ring's size on the finger.
pub fn against(all: [ShownReport], ring: ShownRing, finger: Finger) -> List<ShownReport> {
  all.filter(it => not it.is_crossed_out and sizing.rules_out(it.trial, finger, ring.size))
}

// The finger that a ring was last reported on.
pub fn last_finger(all: [ShownReport], serial: Str) -> Finger? {
  all.last_where(report => report.serial == serial and not report.is_crossed_out)?.trial.finger
}

// Each finger that has a report, with the latest first.
pub fn fingers_tried(all: [ShownReport]) -> List<Finger> {
  var fingers = List<Finger>()
  for report in reverse all {
    if not fingers.has(report.trial.finger) { fingers.push(report.trial.finger) }
  }

  fingers
}

// Whether the reports have changed so that a waiting request can no longer be approved.
pub fn is_outdated(request: Request, ring: ShownRing, all: [ShownReport]) -> Bool {
  not choices(all, ring, request.finger).has(request.remedy)
}
