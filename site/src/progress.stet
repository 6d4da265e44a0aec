// Tells a customer how far their request has got.
import calls
import locale
import ../../share/advice { Remedy }
import ../../src/records { Request }
import ../../src/reports { ShownReport }
import ../../src/requests
import ../../src/rings { Outcome, ShownRing }
import ./findings
import ./words

pub view Progress(ring: ShownRing, my_reports: List<ShownReport>) {
  match ring.stage {
    :in_use => {}
    :requested(request) => <Waiting ring={ring} request={request} my_reports={my_reports}/>
    :declined(request, reason) => {
      <div class="card stack progress">
        <h2>"We couldn't approve your request for {words.remedy(request.remedy)}"</h2>
        <blockquote>{reason}</blockquote>
        <p class="muted">"Once that's sorted out, you can ask again below."</p>
      </div>
    }
    :approved(outcome) => <Approved outcome={outcome}/>
    :returned(outcome, at) => <Approved outcome={outcome} returned_at={at}/>
    :paid(outcome, returned_at, paid_at) => <Approved
      outcome={outcome}
      returned_at={returned_at}
      paid_at={paid_at}
    />
  }
}

view Waiting(ring: ShownRing, request: Request, my_reports: List<ShownReport>) {
  live decision = calls.deciding_on(request)

  <div class="card stack progress">
    <header>
      <h2>"You asked for {words.remedy(request.remedy)}, for your {request.finger.label()}"</h2>
      <button on.click={await Server.requests.withdraw(ring.serial, @decision.seen)}>
        "Withdraw"
      </button>
    </header>
    if findings.is_outdated(request, ring, my_reports) {
      <p class="alert warning">
        "Your reports have changed since you asked, so we can't approve this. See below for what we'd suggest now."
      </p>
    } else {
      <Steps remedy={request.remedy} times={[request.at]}/>
    }
  </div>
}

view Approved(outcome: Outcome, returned_at: Moment? = none, paid_at: Moment? = none) {
  live is_refund = outcome.request.remedy is :refund
  live times =
    [some(outcome.request.at), outcome.approved_at, returned_at, paid_at].filter_map(at => at)

  <div class="card stack progress">
    <h2>
      match outcome.request.remedy {
        :exchange(size) => "Your exchange for size {size} is approved"
        :refund => if paid_at is none { "Your refund is approved" } else { "Your refund is paid" }
      }
    </h2>
    <Steps remedy={outcome.request.remedy} times={@times}/>
    if paid_at is some(at) {
      <p>"We paid your refund on " <strong>{locale.moment_date(at)}</strong> "."</p>
    } else if returned_at is not none {
      <p>
        "We have this ring back. "
        if @is_refund {
          "Your refund isn't paid yet. It will go to the way that you paid."
        } else {
          "Thank you!"
        }
      </p>
    } else {
      <p>
        "Please send this ring back by "
        <strong>{locale.date(outcome.return_due, :long)}</strong>
        if @is_refund { ". We'll refund you when it arrives." } else { "." }
      </p>
    }
    if outcome.replacement is some(serial) {
      <div><a class="button primary" href="/rings/{serial}">"Go to your new ring"</a></div>
    }
  </div>
}

// `times` says when each of the first steps was done.
view Steps(remedy: Remedy, times: List<Moment>) {
  <ol class="steps">
    for i, step in step_names(remedy) key i {
      <li class.done={i < times.size} aria-current={if i == times.size { "step" }}>
        <strong>{step}</strong>
        <small>
          if times.get(i) is some(at) { {locale.moment_date(at)} } else { "Not yet" }
        </small>
      </li>
    }
  </ol>
}

table step_names(remedy: Remedy) -> List<Text> {
  :exchange(_) => ["Requested", "Approved", "Ring received"]
  :refund      => ["Requested", "Approved", "Ring received", "Refund paid"]
}
