// Every size that a customer has tried, finger by finger.
import ../../share/fingers { Finger }
import ../../src/reports
import ./finger_record { FingerRecord }
import ./findings
import ./hands { Hands }
import ./layout { Shell }

view FingersScreen(edit finger: Finger? = none) at "/fingers" in Shell {
  live my_reports = await Server.reports.mine()
  live shown_fingers: List<Finger> = if @finger is some(chosen) {
    [chosen]
  } else {
    findings.fingers_tried(@my_reports)
  }

  <title>"My fingers"</title>
  <header>
    <hgroup>
      <h1>"My fingers"</h1>
      <p>"We remember every size that you've tried, so you're never sent one that can't fit."</p>
    </hgroup>
  </header>
  <div class="fitting">
    <div class="card stack">
      <Hands
        trials={findings.trials(@my_reports)}
        chosen={@finger}
        on.choose={@finger = if @finger == value { none } else { value }}
      />
      <p class="muted">
        "A gold band shows the size to try next, a green one a ring that fits, and a red one that no size is left."
      </p>
    </div>
    <div class="stack">
      for shown in @shown_fingers {
        <FingerRecord
          finger={shown}
          all_reports={@my_reports}
          correctable={:unsettled}
          on.cross_out={await Server.reports.take_back(value)}
        />
      }
      if @finger is not none {
        <button class="link" on.click={@finger = none}>"Show every finger that I've tried"</button>
      } else if @my_reports.is_empty() {
        <p class="empty">"When you tell us how a ring fits, it will be recorded here."</p>
      }
    </div>
  </div>
}
