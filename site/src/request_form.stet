// The form in which a customer asks for one of the choices that are on offer.
import ../../share/advice { Remedy }
import ../../share/asking { Sending }
import ../../share/catalog { RingSize }
import ../../share/fingers { Finger }
import ../../src/records { Message, Request }
import ../../src/requests
import ../../src/rings { ShownRing }
import ./words

// `choices` has the one that's suggested, and then any neighboring size. They share one form, so
// that a message goes with whichever is pressed.
pub view RequestForm(ring: ShownRing, finger: Finger, choices: List<Remedy>) {
  live waiting = waiting_request(ring)

  fn ask(remedy: Remedy, sending: Sending, message: Message) {
    may_replace = sending.may_replace
    asking.check_may_send(@waiting is not none, may_replace)
    await Server.requests.ask(ring.serial, finger, remedy, message, may_replace: may_replace)
  }

  if choices is [only] and is_for(@waiting, finger, only) {
    <Asked remedy={only}/>
  } else {
    // No choice is a submit button, so `on.submit` hears only Enter in the field.
    // allow(unchecked-edit): this makes a new request, and the history keeps the old message
    <form
      on.submit={
        await ask(choices[0], :by_enter, form)
        form.reset()
      }
    >
      <label>
        "Anything to add? (optional)"
        <input name="message" value={@waiting?.message else ""} autocomplete="off"/>
      </label>
      for remedy in choices key remedy {
        is_suggested = remedy == choices.first()
        if not is_suggested and remedy is :exchange(size) {
          <NeighborHint ring_size={ring.size} size={size}/>
        }
        if is_for(@waiting, finger, remedy) {
          <Asked remedy={remedy}/>
        } else {
          <AskButton
            remedy={remedy}
            is_suggested={is_suggested}
            replaces={@waiting?.remedy}
            on.click={
              await ask(remedy, :by_button, form)
              form.reset()
            }
          />
        }
      }
    </form>
  }
}

// It may be for any finger.
fn waiting_request(ring: ShownRing) -> Request? {
  if ring.stage is :requested(request) { request } else { none }
}

fn is_for(request: Request?, finger: Finger, remedy: Remedy) -> Bool {
  request?.finger == finger and request?.remedy == remedy
}

view NeighborHint(ring_size: RingSize, size: RingSize) {
  <p class="second-choice">
    if size > ring_size {
      "Only a little tight? You can go just one size up."
    } else {
      "Only a little loose? You can go just one size down."
    }
  </p>
}

view AskButton(remedy: Remedy, is_suggested: Bool, replaces: Remedy?, ...button) {
  <div class="row">
    <button type="button" class.primary={is_suggested and remedy is not :refund} ...>
      "Ask for {words.remedy(remedy)}"
    </button>
    if replaces is some(earlier) {
      <small>"This replaces your request for {words.remedy(earlier)}."</small>
    }
  </div>
}

view Asked(remedy: Remedy) {
  <p class="status success">"You've asked for {words.remedy(remedy)}."</p>
}
