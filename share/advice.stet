// What the desk proposes for a ring on one finger.
import ./catalog { RingSize, largest_size, smallest_size }
import ./fingers { Finger }
import ./sizing { Fit, Source, Trial, could_fit }

// What a customer can ask for in place of a ring.
pub type Remedy = exchange(RingSize) | refund

spec fn is_of(trial: Trial, finger: Finger, size: RingSize, source: Source) -> Bool {
  trial.finger == finger and trial.size == size and trial.source == source
}

spec fn has_size_left(trials: [Trial], finger: Finger) -> Bool {
  any size in smallest_size..=largest_size { could_fit(trials, finger, size) }
}

spec fn last_failed(trials: [Trial], finger: Finger, size: RingSize) -> Bool {
  latest_fit(trials, finger, size, :ring) is some(:tight | :loose | :both)
}

// The whole rule for what's suggested in place of a ring of this size.
pub spec fn is_right_offer(
  trials: [Trial],
  ring_trials: [Trial],
  finger: Finger,
  ring_size: RingSize,
  offer: Remedy?,
) -> Bool {
  has_failed =
    last_failed(ring_trials, finger, ring_size) and last_failed(trials, finger, ring_size)
  match offer {
    none => not has_failed
    some(:exchange(size)) => has_failed and sizing.is_next_size(trials, finger, size)
    some(:refund) => has_failed and not has_size_left(trials, finger)
  }
}

// One size up from a ring that was last tight on the finger, or one down from one that was loose.
spec fn is_neighbor(ring_trials: [Trial], finger: Finger, ring_size: RingSize, size: Int) -> Bool {
  match latest_fit(ring_trials, finger, ring_size, :ring) {
    some(:tight) => size == ring_size + 1
    some(:loose) => size == ring_size - 1
    else => false
  }
}

// The whole rule for what can be asked for in place of a ring of this size.
pub spec fn are_right_choices(
  trials: [Trial],
  ring_trials: [Trial],
  finger: Finger,
  ring_size: RingSize,
  choices: [Remedy],
) -> Bool {
  is_right_offer(trials, ring_trials, finger, ring_size, choices.first())
    and choices.size <= 2
    and every size in smallest_size..=largest_size {
      (choices.get(1) == :exchange(size))
        == (choices.first() is some(:exchange(suggested))
          and size != suggested
          and is_neighbor(ring_trials, finger, ring_size, size)
          and could_fit(trials, finger, size))
    }
    and choices.get(1) != :refund
}

// How this size, from this source, felt when it was last on this finger, or none if it never was.
pub fn latest_fit(trials: [Trial], finger: Finger, size: RingSize, source: Source) -> Fit? {
  claim (result is none) == every trial in trials { not is_of(trial, finger, size, source) }
  claim if result is some(fit) {
    any at in 0..trials.size {
      trials[at] == Trial { finger, size, fit, source }
        and every later in at + 1..trials.size { not is_of(trials[later], finger, size, source) }
    }
  }

  trials.last_where(it => it.finger == finger and it.size == size and it.source == source)?.fit
}

// The remedy that's suggested for a ring. `ring_trials` are those of the `trials` that were made
// with that very ring. There's none until it has failed on the finger, or if a real ring of its
// size has fitted since. The kit only changes which remedy it is.
pub fn remedy(
  trials: [Trial],
  ring_trials: [Trial],
  finger: Finger,
  ring_size: RingSize,
) -> Remedy? {
  claim is_right_offer(trials, ring_trials, finger, ring_size, result)

  // Nobody is sent a size that can't help, or told that none is left when one is.
  claim if result is some(:exchange(size)) { could_fit(trials, finger, size) and size != ring_size }
  claim if result is some(:refund) {
    every size in smallest_size..=largest_size { not could_fit(trials, finger, size) }
  }

  // The kit alone never gets anyone an offer.
  claim if result is not none {
    any trial in ring_trials {
      is_of(trial, finger, ring_size, :ring) and trial.fit is not :good
    }
  }

  if try latest_fit(ring_trials, finger, ring_size, :ring) is :good { return none }
  if try latest_fit(trials, finger, ring_size, :ring) is :good { return none }
  if sizing.suggestion(trials, finger) is some(size) { :exchange(size) } else { :refund }
}

// All that can be asked for in place of a ring. That's the remedy that's suggested, and then the
// neighboring size, if that's another one and can still fit.
pub fn choices(
  trials: [Trial],
  ring_trials: [Trial],
  finger: Finger,
  ring_size: RingSize,
) -> List<Remedy> {
  claim are_right_choices(trials, ring_trials, finger, ring_size, result)

  // Nobody can choose a size that can't help, or a refund while a size is left.
  claim every choice in result {
    match choice {
      :exchange(size) => could_fit(trials, finger, size) and size != ring_size
      :refund => not has_size_left(trials, finger)
    }
  }

  // Nor a size that's neither suggested nor one from their ring's.
  claim every choice in result {
    if choice is :exchange(size) {
      sizing.is_next_size(trials, finger, size) or size - ring_size is 1 | -1
    }
  }

  // The kit alone never gets anyone a choice.
  claim if not result.is_empty() {
    any trial in ring_trials {
      is_of(trial, finger, ring_size, :ring) and trial.fit is not :good
    }
  }

  suggested = remedy(trials, ring_trials, finger, ring_size) else return []
  size = neighboring_size(ring_trials, finger, ring_size) else return [suggested]
  can_fit = sizing.possible_sizes(trials, finger)?.has(size) == true
  if can_fit and suggested != :exchange(size) { [suggested, :exchange(size)] } else { [suggested] }
}

fn neighboring_size(ring_trials: [Trial], finger: Finger, ring_size: RingSize) -> RingSize? {
  match try latest_fit(ring_trials, finger, ring_size, :ring) {
    :tight => RingSize.of(ring_size + 1)
    :loose => RingSize.of(ring_size - 1)
    :both | :good => none
  }
}

// What a customer is told about a ring on one finger. It's `disputed` if its size has been said to
// fit, so that nothing is on offer, while another report rules that size out.
pub type Verdict = untried | keeper | disputed | offer(Remedy)

pub fn verdict(
  trials: [Trial],
  ring_trials: [Trial],
  finger: Finger,
  ring_size: RingSize,
) -> Verdict {
  spec offered = if result is :offer(it) { some(it) } else { none }
  claim is_right_offer(trials, ring_trials, finger, ring_size, offered)
  claim (result is :untried)
    == every trial in ring_trials { not is_of(trial, finger, ring_size, :ring) }

  // Nobody is told to keep a ring whose size their reports rule out, or that they disagree when
  // none of them does.
  claim if result is :keeper { could_fit(trials, finger, ring_size) }
  claim if result is :disputed { not could_fit(trials, finger, ring_size) }

  if latest_fit(ring_trials, finger, ring_size, :ring) is none { return :untried }
  if remedy(trials, ring_trials, finger, ring_size) is some(found) { return :offer(found) }
  if sizing.possible_sizes(trials, finger)?.has(ring_size) == true { :keeper } else { :disputed }
}

// Whether an exchange would still be a guess, which the sizing kit could save.
pub fn is_kit_worthwhile(trials: [Trial], finger: Finger) -> Bool {
  spec has_several = any size in smallest_size..=largest_size {
    any other in size + 1..=largest_size {
      could_fit(trials, finger, size) and could_fit(trials, finger, other)
    }
  }

  spec has_fitted = any trial in trials {
    trial.finger == finger and trial.fit is :good and could_fit(trials, finger, trial.size)
  }

  claim result == (has_several and not has_fitted)

  span = sizing.possible_sizes(trials, finger) else return false
  span.smallest < span.largest
    and sizing.known_fit(trials, finger, :ring) is none
    and sizing.known_fit(trials, finger, :kit) is none
}

// Another finger to try. `may_suit_ring` says that the size they have is still possible there.
pub data Alternative { key finger: Finger, may_suit_ring: Bool }

const most_alternatives = 3

// The most promising fingers for a ring that has failed on `failed`, best first.
pub fn alternatives(trials: [Trial], failed: Finger, ring_size: RingSize) -> List<Alternative> {
  claim every other in result {
    other.finger != failed
      and has_size_left(trials, other.finger)
      and other.may_suit_ring == could_fit(trials, other.finger, ring_size)
  }

  claim every i in 0..result.size {
    every j in 0..i { result[i].finger != result[j].finger }
  }

  // The page takes an empty list to mean that no other finger has a size left.
  claim result.size == min(3, Finger.all.count(it => it != failed and has_size_left(trials, it)))

  var found = List<Alternative>()
  for at, finger in Finger.all {
    invariant found.size == Finger.all[..at].count(it => it != failed and has_size_left(trials, it))

    if finger == failed { continue }
    span = sizing.possible_sizes(trials, finger) else continue
    found.push(Alternative { finger, may_suit_ring: span.has(ring_size) })
  }

  fit = latest_fit(trials, failed, ring_size, :ring)
  found.sort_by(
    other => (
      not other.may_suit_ring,
      latest_fit(trials, other.finger, ring_size, :ring) is not some(:good),
      latest_fit(trials, other.finger, ring_size, :kit) is not some(:good),
      not is_likelier(other.finger, failed, fit),
      other.finger.digit.preference,
    )
  )
  found.truncate(min(found.size, most_alternatives))
  found
}

// A ring that was tight has a better chance on a slimmer finger, and a loose one on a thicker. One
// that was both is close to right, so it wants a finger of the same girth.
fn is_likelier(other: Finger, failed: Finger, fit: Fit?) -> Bool {
  match fit {
    some(:tight) => other.digit.girth < failed.digit.girth
    some(:loose) => other.digit.girth > failed.digit.girth
    else => other.digit.girth == failed.digit.girth
  }
}
