// A request that's waiting, with what an agent needs in order to answer it.
import calls
import widgets/relative_time { RelativeTime }
import widgets/toasts
import ../../share/sizing
import ../../src/answers
import ../../src/customers { File }
import ../../src/records { Request }
import ../../src/rings { ShownRing }
import ./answer_dialogs { DeclineDialog }
import ./changes
import ./findings
import ./layout { Field }
import ./size_scale { SizeScale }
import ./unreturned { UnreturnedWarning }
import ./words

pub view RequestCard(file: File, ring: ShownRing, request: Request) {
  live decision = calls.deciding_on(request)
  live trials = findings.trials(file.reports)
  live is_outdated = findings.is_outdated(request, ring, file.reports)
  live earlier = changes.previous(request.remedy)
  var is_declining = false

  <article class="card stack task" aria-label="Request for {ring.serial}">
    <hgroup>
      <h2>{words.deal(ring.size, request.remedy)}</h2>
      <p>
        "{request.finger.title()} · {ring.finish.label} · {ring.serial} · asked "
        <RelativeTime at={request.at} is_past={true}/>
      </p>
    </hgroup>
    if not request.message.is_blank() { <blockquote>{request.message}</blockquote> }
    <SizeScale trials={@trials} finger={request.finger}/>
    if @is_outdated {
      <p class="alert warning">
        "Their reports have changed since they asked, so this can't be approved. They can replace it, or you can decline it."
      </p>
    } else {
      if sizing.suggestion(@trials, request.finger) is some(size)
          and request.remedy != :exchange(size) {
        <p class="alert">
          "They asked for {words.remedy(request.remedy)}, which isn't the suggested size. Size {size} is suggested."
        </p>
      }
      <UnreturnedWarning file={file}/>
    }
    if @earlier.value is some(was) {
      <p class="alert warning" role="alert">
        "This request has changed. It was for {words.remedy(was)}, and is now for {words.remedy(request.remedy)}."
      </p>
    }
    if file.may_act {
      // A serial number is typed for one size, so the form starts over for another.
      <AnswerForm
        key={request.remedy}
        serial={ring.serial}
        request={request}
        is_outdated={@is_outdated}
        on.decline={@is_declining = true}
      />
    }
    // If the request changes, the dialog follows it and keeps its reason, but the next press is
    // stopped to say so. If it stops waiting, as once it's declined, the dialog goes with this
    // card.
    if @is_declining {
      <DeclineDialog
        title="Decline this request"
        consequence="The customer will read your reason, and can ask again."
        on.decline={
          await Server.answers.decline(ring.serial, @decision.seen, value)
          toasts.show("Declined")
        }
        on.close={@is_declining = false}
      />
    }
  </article>
}

// This has its own decision, so that an agent who has typed a number for the new size isn't stopped
// for the change that emptied the fields.
view AnswerForm(serial: Text, request: Request, is_outdated: Bool, on.decline) {
  live decision = calls.deciding_on(request)

  <form
    on.submit={
      await Server.answers.approve(serial, @decision.seen, form)
      toasts.show("Approved", kind: :success)
    }
  >
    if request.remedy is :exchange(size) and not is_outdated {
      <Field
        label="Serial number of the new size {size}"
        name="serial"
        required
        autocomplete="off"
      />
      <Field label="The same serial number again" name="serial_again" required autocomplete="off"/>
    }
    <div class="row">
      if not is_outdated {
        <button class="primary">
          if request.remedy is :refund { "Approve the refund" } else { "Approve the exchange" }
        </button>
      }
      <button type="button" on.click={on.decline()}>"Decline…"</button>
    </div>
  </form>
}
