// Names the reports that rule out a size that was said to fit, and says how to settle that.
import locale
import ../../share/fingers { Finger }
import ../../src/reports { ShownReport }
import ../../src/rings { ShownRing }
import ./finger_record { ReportRow }
import ./findings

pub view Disagreement(ring: ShownRing, my_reports: List<ShownReport>, finger: Finger) {
  live against = findings.against(my_reports, ring, finger)
  live settled = settled_subjects(@against)

  <h3>"Your reports disagree"</h3>
  <p>
    "You've told us that size {ring.size} fitted your {finger.label()} well, but "
    if @against.size == 1 { "this report rules it out:" } else { "these reports rule it out:" }
  </p>
  <ul class="list">
    for report in @against {
      <ReportRow
        report={report}
        correctable={:unsettled}
        on.cross_out={await Server.reports.take_back(report.number)}
      />
    }
  </ul>
  <p>
    "To settle it, cross out whatever was a mistake. "
    "Or if this ring is tight or loose after all, report again with “It has felt different since”."
  </p>
  if not @settled.is_empty() {
    <p class="alert">
      "Crossing out a report on {locale.list(@settled)} takes an agent, since an exchange or a refund "
      "has been approved. Please get in touch with us."
    </p>
  }
}

// What the reports that only an agent can cross out were made with, each named once.
fn settled_subjects(reports: [ShownReport]) -> List<Text> {
  var subjects = List<Text>()
  for report in reports {
    subject: Text = report.serial else "the sizing kit"
    if report.is_settled and not subjects.has(subject) { subjects.push(subject) }
  }

  subjects
}
