// Names the reports that rule out a size that was said to fit, and says how to settle that.
import locale
import ../../share/fingers { Finger }
import ../../src/reports { ShownReport }
import ../../src/rings { ShownRing }
import ./finger_record { ReportRow }
import ./findings

pub view Disagreement(ring: ShownRing, my_reports: List<ShownReport>, finger: Finger) {
  live my_rings = Server.rings.mine()
  live against = findings.against(my_reports, ring, finger)
  live reported =
    (@my_rings else []).filter(it => @against.any(report => report.serial == it.serial))
  live correctable = @reported.filter(it => not findings.is_settled(it)).map(it => it.serial)
  live settled = @reported.filter(it => findings.is_settled(it)).map(it => it.serial)

  <h3>"Your reports disagree"</h3>
  <p>
    "You've told us that size {ring.size} fitted your {finger.label()} well, but "
    if @against.size == 1 { "this report rules it out:" } else { "these reports rule it out:" }
  </p>
  <ul class="list">
    for report in @against {
      <ReportRow
        report={report}
        may_cross_out={@correctable.any(it => it == report.serial)}
        on.cross_out={await Server.reports.take_back(report.number)}
      />
    }
  </ul>
  <p>
    "To settle it, cross out whatever was a mistake. "
    "Or if this ring is tight or loose after all, report again with “It has felt different since”."
  </p>
  if not @settled.is_empty() {
    <p class="alert">
      "Crossing out a report on {locale.list(@settled)} takes an agent, since an exchange or a refund "
      "has been approved. Please get in touch with us."
    </p>
  }
}
