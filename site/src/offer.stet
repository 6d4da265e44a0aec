// What's proposed once a ring has been tried on a finger.
import calls
import ../../share/advice { Alternative, Remedy }
import ../../share/asking
import ../../share/catalog { RingSize }
import ../../share/fingers { Finger }
import ../../share/sizing { Trial }
import ../../src/records { Message }
import ../../src/reports { ShownReport }
import ../../src/requests
import ../../src/rings { ShownRing }
import ./disagreement { Disagreement }
import ./findings
import ./words

pub view Offer(ring: ShownRing, my_reports: List<ShownReport>, finger: Finger, on.choose: Finger) {
  live trials = findings.trials(my_reports)
  live choices = findings.choices(my_reports, ring, finger)

  <div class="offer stack" role="status">
    match findings.verdict(my_reports, ring, finger) {
      :untried => {}
      :keeper => {
        <h3>"This one's a keeper"</h3>
        <p>"Size {ring.size} fits your {finger.label()}, so there's nothing to exchange."</p>
      }
      :disputed => <Disagreement ring={ring} my_reports={my_reports} finger={finger}/>
      :offer(:exchange(size)) => {
        <h3>"Your next size is {size}"</h3>
        <p>{why(@trials, finger, size)}</p>
        if advice.is_kit_worthwhile(@trials, finger) { <KitTip finger={finger}/> }
        <RequestForm ring={ring} finger={finger} choices={@choices}/>
      }
      :offer(:refund) => {
        others = advice.alternatives(@trials, finger, ring.size)
        <h3>"An exchange can't help on this finger"</h3>
        <p>
          "Every size that we make would be too tight or too loose, at least some of the time. "
          if others.is_empty() {
            "That goes for all of your fingers, so we'd like to refund you."
          } else {
            "You can try another finger, or take a refund."
          }
        </p>
        <div class="alternatives">
          for other in others {
            <button type="button" class="plain" on.click={on.choose(other.finger)}>
              <strong>"Try your {other.finger.label()}"</strong>
              <small>{prospect(other, ring.size)}</small>
            </button>
          }
        </div>
        <RequestForm ring={ring} finger={finger} choices={@choices}/>
      }
    }
  </div>
}

view KitTip(finger: Finger) {
  <div class="kit-tip stack">
    <p>
      <strong>"We recommend our sizing kit. "</strong>
      "It has every size in plastic, so you could find yours first, and need just one exchange."
    </p>
    <div class="row">
      <a href="/kit">"Order the kit"</a>
      <a href="/kit?finger={finger.name}">"Enter what I found with it"</a>
    </div>
  </div>
}

fn why(trials: [Trial], finger: Finger, size: RingSize) -> Text {
  if sizing.known_fit(trials, finger, :ring) == size {
    return "You've told us that size {size} fits this finger well."
  }

  if sizing.known_fit(trials, finger, :kit) == size {
    return "You've told us that the sizing kit's size {size} fitted this finger well."
  }

  if sizing.possible_sizes(trials, finger) is some(span) and span.smallest == span.largest {
    return "It's the last size that could fit. If it doesn't, you can try another finger or take a refund."
  }

  "It's in the middle of the sizes that could still fit, so it tells us the most even if it isn't right."
}

fn prospect(other: Alternative, ring_size: RingSize) -> Text {
  if other.may_suit_ring { "Size {ring_size} may fit there" } else { "It would need another size" }
}

// The choices share one form, so that a message goes with whichever is pressed. None of them is a
// submit button, which Enter in the field would press, so `on.submit` hears only that key.
view RequestForm(ring: ShownRing, finger: Finger, choices: List<Remedy>) {
  live waiting = if ring.stage is :requested(request) { some(request) } else { none }
  live asked = if @waiting?.finger == finger { @waiting?.remedy } else { none }

  fn ask_by_button(remedy: Remedy, message: Message) {
    await Server.requests.ask(ring.serial, finger, remedy, message, may_replace: true)
  }

  fn ask_on_enter(message: Message) {
    if @waiting is not none { fail calls.invalid(asking.not_sent) }
    await Server.requests.ask(ring.serial, finger, choices[0], message, may_replace: false)
  }

  if choices is [only] and @asked == only {
    <Asked remedy={only}/>
  } else {
    // allow(unchecked-edit): this makes a new request, and the history keeps the old message
    <form
      on.submit={
        await ask_on_enter(form)
        form.reset()
      }
    >
      <label>
        "Anything to add? (optional)"
        <input name="message" value={@waiting?.message else ""} autocomplete="off"/>
      </label>
      for i, remedy in choices key remedy {
        if i > 0 and remedy is :exchange(neighbor) {
          <p class="second-choice">
            if neighbor > ring.size {
              "Only a little tight? You can go just one size up."
            } else {
              "Only a little loose? You can go just one size down."
            }
          </p>
        }
        if @asked == remedy {
          <Asked remedy={remedy}/>
        } else {
          <div class="row">
            <button
              type="button"
              class.primary={i == 0 and remedy is not :refund}
              on.click={
                await ask_by_button(remedy, form)
                form.reset()
              }
            >
              "Ask for {words.remedy(remedy)}"
            </button>
            if @waiting is some(request) {
              <small>"This replaces your request for {words.remedy(request.remedy)}."</small>
            }
          </div>
        }
      }
    </form>
  }
}

view Asked(remedy: Remedy) {
  <p class="status success">"You've asked for {words.remedy(remedy)}."</p>
}
