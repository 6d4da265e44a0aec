// All that a customer has tried on one finger.
import locale
import widgets/dialog
import ../../share/fingers { Finger }
import ../../src/reports { ShownReport }
import ./findings
import ./size_scale { SizeScale }
import ./words

// Which reports the person who's looking can cross out.
pub type Correctable = every_report | unsettled | nothing

pub view FingerRecord(
  finger: Finger,
  all_reports: List<ShownReport>,
  correctable: Correctable,
  on.cross_out: Int,
) {
  <article class="card stack finger-record" aria-label={finger.title()}>
    <h2>{finger.title()}</h2>
    <SizeScale trials={findings.trials(all_reports)} finger={finger}/>
    <ul class="list">
      for report in all_reports if report.trial.finger == finger {
        <ReportRow
          report={report}
          correctable={correctable}
          on.cross_out={await on.cross_out(report.number)}
        />
      }
    </ul>
  </article>
}

pub view ReportRow(report: ShownReport, correctable: Correctable, on.cross_out) {
  live finding = words.finding_title(report.trial)
  live may_cross_out =
    correctable is :every_report or (correctable is :unsettled and not report.is_settled)

  <li tabindex="-1">
    <div>
      if report.is_crossed_out { <del>{@finding}</del> } else { <span>{@finding}</span> }
      <small>
        "{locale.moment_date(report.at)} · {words.subject(report.serial)}"
        if report.is_crossed_out { " · crossed out" }
      </small>
    </div>
    if @may_cross_out and not report.is_crossed_out {
      <button
        class="ghost small"
        aria-label="Cross out: {@finding}"
        on.click={
          is_sure = await dialog.confirm(
            "Cross out “{@finding}”?",
            detail: "Only do this if the report was a mistake. It stays on record, but stops counting.",
            accept: "Cross out",
            is_destructive: true,
          )
          if is_sure { await on.cross_out() }
        }
      >
        "Cross out"
      </button>
    }
  </li>
}
