// What's proposed once a ring has been tried on a finger.
import ../../share/advice { Alternative }
import ../../share/catalog { RingSize }
import ../../share/fingers { Finger }
import ../../share/sizing { Trial }
import ../../src/reports { ShownReport }
import ../../src/rings { ShownRing }
import ./disagreement { Disagreement }
import ./findings
import ./request_form { RequestForm }

pub view Offer(ring: ShownRing, my_reports: List<ShownReport>, finger: Finger, on.choose: Finger) {
  live trials = findings.trials(my_reports)
  live choices = findings.choices(my_reports, ring, finger)

  <div class="offer stack" role="status">
    match findings.verdict(my_reports, ring, finger) {
      :untried => {}
      :keeper => {
        <h3>"This one's a keeper"</h3>
        <p>"Size {ring.size} fits your {finger.label()}, so there's nothing to exchange."</p>
      }
      :disputed => <Disagreement ring={ring} my_reports={my_reports} finger={finger}/>
      :offer(:exchange(size)) => {
        <h3>"Your next size is {size}"</h3>
        <p>{why(@trials, finger, size)}</p>
        if advice.is_kit_worthwhile(@trials, finger) { <KitTip finger={finger}/> }
        <RequestForm ring={ring} finger={finger} choices={@choices}/>
      }
      :offer(:refund) => {
        others = advice.alternatives(@trials, finger, ring.size)
        <h3>"An exchange can't help on this finger"</h3>
        <p>
          "Every size that we make would be too tight or too loose, at least some of the time. "
          if others.is_empty() {
            "That goes for all of your fingers, so we'd like to refund you."
          } else {
            "You can try another finger, or take a refund."
          }
        </p>
        <div class="alternatives">
          for other in others {
            <button type="button" class="plain" on.click={on.choose(other.finger)}>
              <strong>"Try your {other.finger.label()}"</strong>
              <small>{prospect(other, ring.size)}</small>
            </button>
          }
        </div>
        <RequestForm ring={ring} finger={finger} choices={@choices}/>
      }
    }
  </div>
}

view KitTip(finger: Finger) {
  <div class="kit-tip stack">
    <p>
      <strong>"We recommend our sizing kit. "</strong>
      "It has every size in plastic, so you could find yours first, and need just one exchange."
    </p>
    <div class="row">
      <a href="/kit">"Order the kit"</a>
      <a href="/kit?finger={finger.name}">"Enter what I found with it"</a>
    </div>
  </div>
}

fn why(trials: [Trial], finger: Finger, size: RingSize) -> Text {
  if sizing.known_fit(trials, finger, :ring) == size {
    return "You've told us that size {size} fits this finger well."
  }

  if sizing.known_fit(trials, finger, :kit) == size {
    return "You've told us that the sizing kit's size {size} fitted this finger well."
  }

  if sizing.possible_sizes(trials, finger) is some(span) and span.smallest == span.largest {
    return "It's the last size that could fit. If it doesn't, you can try another finger or take a refund."
  }

  "It's in the middle of the sizes that could still fit, so it tells us the most even if it isn't right."
}

fn prospect(other: Alternative, ring_size: RingSize) -> Text {
  if other.may_suit_ring { "Size {ring_size} may fit there" } else { "It would need another size" }
}
