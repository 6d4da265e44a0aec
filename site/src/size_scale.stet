// Every size in a row, showing which were tried on a finger, which remain, and which is next.
import ../../share/catalog { largest_size, smallest_size }
import ../../share/fingers { Finger }
import ../../share/sizing { Fit, Trial }
import ./words

pub view SizeScale(trials: List<Trial>, finger: Finger) {
  live possible = sizing.possible_sizes(trials, finger)
  live suggested = sizing.suggestion(trials, finger)

  <figure class="scale">
    <ol aria-label="Sizes for the {finger.label()}">
      for size in smallest_size..=largest_size {
        found = overall_fit(trials, finger, size)
        is_possible = @possible?.has(size) == true
        <li
          class="found-{found?.name else "nothing"}"
          class.possible={is_possible}
          class.suggested={@suggested == size}
        >
          <b style.--step="{size - smallest_size}">"{size}"</b>
          if found is some(:good) and not is_possible {
            <small class="disputed">"Disagree"</small>
          } else if found is some(fit) {
            <small>{words.fit_title(fit)}</small>
          } else if @suggested == size {
            <small>"Next"</small>
          } else if not is_possible {
            <span class="sr-only">"Ruled out"</span>
          }
        </li>
      }
    </ol>
    <figcaption>
      if sizing.known_fit(trials, finger, :ring) is some(size) {
        "Size {size} fits"
      } else {
        {words.sizes_left(@possible)}
      }
    </figcaption>
  </figure>
}

// Sums up every report on one size. A misfit outweighs a good fit, as it does in the suggestion.
fn overall_fit(trials: [Trial], finger: Finger, size: Int) -> Fit? {
  fits = trials.filter(it => it.finger == finger and it.size == size).map(it => it.fit)
  if fits.has(:both) or (fits.has(:tight) and fits.has(:loose)) { return :both }
  fits.first_where(fit => fit != :good) else try fits.first()
}
