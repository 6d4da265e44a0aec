// A ring's state in a few words, for its customer or an agent.
import locale
import ../../src/reports { ShownReport }
import ../../src/rings { ShownRing }
import ./findings
import ./words

pub view RingStatus(ring: ShownRing, all_reports: List<ShownReport>) {
  match ring.stage {
    :in_use => {
      if findings.last_finger(all_reports, ring.serial) is some(finger) {
        match findings.verdict(all_reports, ring, finger) {
          :untried => {}
          :keeper => <span class="badge success">"Fits the {finger.label()}"</span>
          :disputed => <span class="badge warning">"Reports disagree on the {finger.label()}"</span>
          :offer(:exchange(size)) => <span class="badge warning">
            "Size {size} suggested, not yet requested"
          </span>
          :offer(:refund) => <span class="badge warning">
            "No size left for the {finger.label()}"
          </span>
        }
      } else {
        <span class="badge">"No fit reported yet"</span>
      }
    }
    :requested(request) => {
      if findings.is_outdated(request, ring, all_reports) {
        <span class="badge warning">"Request outdated"</span>
      } else {
        <span class="badge primary">"Asked for {words.remedy(request.remedy)}"</span>
      }
    }
    :declined(_, _) => <span class="badge danger">"Request declined"</span>
    :approved(outcome) => <span class="badge warning">
      "Due back by {locale.date(outcome.return_due)}"
    </span>
    :returned(outcome, _) => <span class="badge">
      if outcome.request.remedy is :refund {
        "Returned, refund not paid yet"
      } else {
        "Exchanged and returned"
      }
    </span>
    :paid(_, _, at) => <span class="badge">"Refund paid on {locale.moment_date(at)}"</span>
  }
}
