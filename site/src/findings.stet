// What the page reads from a customer's reports.
import ../../share/fingers { Finger }
import ../../share/sizing { Trial }
import ../../src/reports { ShownReport }

pub fn trials(all: [ShownReport]) -> List<Trial> {
  all.filter(report => not report.is_crossed_out).map(report => report.trial)
}

// The finger that a ring was last reported on.
pub fn last_finger(all: [ShownReport], serial: Str) -> Finger? {
  all.last_where(report => report.serial == serial and not report.is_crossed_out)?.trial.finger
}
