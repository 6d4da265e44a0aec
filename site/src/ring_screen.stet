// One of a customer's rings, where they say how it fits and see what's on offer.
import icons { Icon }
import ../../share/advice
import ../../share/fingers { Finger }
import ../../share/sizing { Trial }
import ../../src/reports
import ../../src/rings { ShownRing }
import ./findings
import ./fit_form { FitForm }
import ./hands { Hands }
import ./layout { Shell }
import ./ring_picture { RingPicture }
import ./size_scale { SizeScale }

view RingScreen(serial: Text, edit finger: Finger? = none) at "/rings/{serial}" in Shell {
  live ring = await Server.rings.one(serial)
  live my_reports = await Server.reports.mine()
  live trials = findings.trials(@my_reports)
  live chosen = if @finger is none { findings.last_finger(@my_reports, serial) } else { @finger }

  <title>"{@ring.finish.label}, size {@ring.size}"</title>
  <a class="back" href="/"><Icon name={icons.arrow_left}/>"All my rings"</a>
  <header class="ring-heading">
    <RingPicture size={@ring.size} finish={@ring.finish}/>
    <hgroup>
      <h1>"{@ring.finish.label}, size {@ring.size}"</h1>
      <p class="serial">{serial}</p>
    </hgroup>
  </header>
  <div class="fitting">
    <div class="card stack">
      <h2>"Which finger did you wear it on?"</h2>
      <Hands trials={@trials} chosen={@chosen} on.choose={@finger = value}/>
    </div>
    if @chosen is some(worn_on) {
      <FingerPanel key={worn_on} ring={@ring} trials={@trials} finger={worn_on}/>
    } else {
      <p class="empty">
        "Choose a finger. Wear the ring on it for a day and a night first, since fingers swell and shrink."
      </p>
    }
  </div>
}

view FingerPanel(ring: ShownRing, trials: List<Trial>, finger: Finger) {
  live is_tried = advice.latest_fit(trials, finger, ring.size) is not none
  var is_reporting_again = false

  <div class="card stack finger-panel">
    <h2>{finger.title()}</h2>
    if trials.any(trial => trial.finger == finger) { <SizeScale trials={trials} finger={finger}/> }
    if not @is_tried or @is_reporting_again {
      <FitForm ring={ring} finger={finger} on.save={@is_reporting_again = false}/>
    }
    if @is_tried {
      <button class="link" on.click={@is_reporting_again = not @is_reporting_again}>
        if @is_reporting_again { "Cancel" } else { "It has felt different since" }
      </button>
    }
  </div>
}
