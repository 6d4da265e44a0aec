// Every size in a row, showing which were tried on a finger, which remain, and which is next.
import ../../share/catalog { largest_size, smallest_size }
import ../../share/fingers { Finger }
import ../../share/sizing { Fit, Trial }
import ./words

pub view SizeScale(trials: List<Trial>, finger: Finger) {
  live possible = sizing.possible_sizes(trials, finger)
  live suggested = sizing.suggestion(trials, finger)

  <figure class="scale">
    <ol aria-label="Sizes for the {finger.label()}">
      for size in smallest_size..=largest_size {
        telling = telling_trials(trials, finger, size)
        found = overall_fit(telling)
        is_possible = @possible?.has(size) == true
        <li
          class="found-{found?.name else "nothing"}"
          class.possible={is_possible}
          class.suggested={@suggested == size}
        >
          <b style.--step="{size - smallest_size}">"{size}"</b>
          if found is some(:good) and not is_possible {
            <small class="disputed">"Disagree"</small>
          } else if found is some(fit) {
            <small>{words.fit_title(fit)}</small>
          } else if @suggested == size {
            <small>"Next"</small>
          } else if not is_possible {
            <span class="sr-only">"Ruled out"</span>
          }
          if telling.any(it => it.source is :kit) {
            <span class="source">
              if telling.any(it => it.source is :ring) { "ring and kit" } else { "kit" }
            </span>
          }
        </li>
      }
    </ol>
    <figcaption>
      if sizing.known_fit(trials, finger, :ring) is some(size) {
        "Size {size} fits"
      } else if sizing.known_fit(trials, finger, :kit) is some(size) {
        "{words.sizes_left(@possible)}. The kit's {size} fitted well."
      } else {
        {words.sizes_left(@possible)}
      }
    </figcaption>
  </figure>
}

// The trials that one size's label sums up. A misfit outweighs a good fit, as it does in the
// suggestion.
fn telling_trials(trials: [Trial], finger: Finger, size: Int) -> List<Trial> {
  all = trials.filter(it => it.finger == finger and it.size == size)
  if all.all(it => it.fit is :good) { all } else { all.filter(it => it.fit is not :good) }
}

fn overall_fit(telling: [Trial]) -> Fit? {
  fits = telling.map(it => it.fit)
  if fits.has(:both) or (fits.has(:tight) and fits.has(:loose)) { return :both }
  try fits.first()
}
