// One of a customer's rings, where they say how it fits and see what's on offer.
import icons { Icon }
import router
import ../../share/fingers { Finger }
import ../../src/reports { ShownReport }
import ../../src/rings { ShownRing }
import ./findings
import ./fit_form { FitForm }
import ./hands { Hands }
import ./layout { Shell }
import ./offer { Offer }
import ./progress { Progress }
import ./remove_ring { RemoveRingButton }
import ./ring_picture { RingPicture }
import ./size_scale { SizeScale }

view RingScreen(serial: Text, edit finger: Finger? = none) at "/rings/{serial}" in Shell {
  live ring = await Server.rings.one(serial)
  live my_reports = await Server.reports.mine()
  live chosen = if @finger is none { likely_finger(@ring, @my_reports) } else { @finger }

  <title>"{@ring.finish.label}, size {@ring.size}"</title>
  <a class="back" href="/rings"><Icon name={icons.arrow_left}/>"All my rings"</a>
  <header class="ring-heading">
    <RingPicture size={@ring.size} finish={@ring.finish}/>
    <hgroup>
      <h1>"{@ring.finish.label}, size {@ring.size}"</h1>
      <p class="serial">{serial}</p>
    </hgroup>
    if @ring.is_removable {
      <RemoveRingButton
        ring={@ring}
        on.remove={
          await Server.rings.remove(value)
          router.replace("/rings")
        }
      />
    }
  </header>
  <Progress ring={@ring} my_reports={@my_reports}/>
  if not is_approved(@ring) {
    <Fitting ring={@ring} my_reports={@my_reports} chosen={@chosen} on.choose={@finger = value}/>
  }
}

fn is_approved(ring: ShownRing) -> Bool {
  ring.stage is :approved(_) | :returned(_, _) | :paid(_, _, _)
}

// The finger to show until the customer chooses one.
fn likely_finger(ring: ShownRing, my_reports: [ShownReport]) -> Finger? {
  if ring.stage is :requested(request) { return request.finger }
  findings.last_finger(my_reports, ring.serial) else try ring.sent_for
}

view Fitting(ring: ShownRing, my_reports: List<ShownReport>, chosen: Finger?, on.choose: Finger) {
  <div class="fitting">
    <div class="card stack">
      <h2>"Which finger did you wear it on?"</h2>
      <Hands trials={findings.trials(my_reports)} chosen={chosen} on.choose={on.choose(value)}/>
    </div>
    if chosen is some(worn_on) {
      <FingerPanel
        key={worn_on}
        ring={ring}
        my_reports={my_reports}
        finger={worn_on}
        on.choose={on.choose(value)}
      />
    } else {
      <p class="empty">
        "Choose a finger. Wear the ring on it for a day and a night first, since fingers swell and shrink."
      </p>
    }
  </div>
}

view FingerPanel(
  ring: ShownRing,
  my_reports: List<ShownReport>,
  finger: Finger,
  on.choose: Finger,
) {
  live trials = findings.trials(my_reports)
  live is_tried = findings.is_tried(my_reports, ring, finger)
  var is_reporting_again = false

  <div class="card stack finger-panel">
    <h2>{finger.title()}</h2>
    if @trials.any(trial => trial.finger == finger) {
      <SizeScale trials={@trials} finger={finger}/>
    }
    if not @is_tried or @is_reporting_again {
      <FitForm ring={ring} finger={finger} on.save={@is_reporting_again = false}/>
    } else {
      <Offer ring={ring} my_reports={my_reports} finger={finger} on.choose={on.choose(value)}/>
    }
    if @is_tried {
      <div class="row">
        <button class="link" on.click={@is_reporting_again = not @is_reporting_again}>
          if @is_reporting_again { "Cancel" } else { "It has felt different since" }
        </button>
        <a href="/fingers?finger={finger.name}">"I reported something by mistake"</a>
      </div>
    }
  </div>
}
