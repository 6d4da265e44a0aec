// Two hands to choose a finger from. Each finger that's been tried wears a band, with the size
// that's suggested for it.
import ../../share/fingers { Finger, Hand }
import ../../share/sizing { Trial }

pub view Hands(trials: List<Trial>, chosen: Finger?, on.choose: Finger) {
  <div class="hands" role="group" aria-label="Fingers">
    for hand in Hand.all {
      <figure>
        <div class="hand {hand.name}">
          <div class="palm"></div>
          for finger in Finger.all if finger.hand == hand {
            <button
              type="button"
              class="plain finger {finger.digit.name}"
              aria-label={finger.title()}
              data-tip={finger.title()}
              aria-pressed={chosen == finger}
              on.click={on.choose(finger)}
            >
              if trials.any(trial => trial.finger == finger) {
                <Band trials={trials} finger={finger}/>
              }
            </button>
          }
        </div>
        <figcaption>
          if hand is :left { "Left hand" } else { "Right hand" }
        </figcaption>
      </figure>
    }
  </div>
}

view Band(trials: List<Trial>, finger: Finger) {
  if sizing.suggestion(trials, finger) is some(size) {
    <span class="band" class.fits={sizing.known_fit(trials, finger, :ring) is not none}>
      "{size}"
    </span>
  } else {
    <span class="band closed">"×"</span>
  }
}
