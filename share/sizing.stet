// Works out the sizes that can still fit a finger, and which of them to try next. The server
// decides with this, and the page draws with it, so the two can't disagree.
import ./catalog { RingSize, largest_size, smallest_size }
import ./fingers { Finger }

// `both` is tight at some times and loose at others.
pub type Fit = tight | loose | both | good

// A size is tried as a real ring, or as a plastic one from the sizing kit.
pub type Source = ring | kit

// What someone found when they wore one size on one finger.
pub data Trial { finger: Finger, size: RingSize, fit: Fit, source: Source = :ring }

// The brief's rule, word for word. The claims here are about these spec functions, which no code
// calls.
pub spec fn could_fit(trials: [Trial], finger: Finger, size: Int) -> Bool {
  every trial in trials {
    if trial.finger == finger {
      (if trial.fit is :tight | :both { size > trial.size })
        and (if trial.fit is :loose | :both { size < trial.size })
    }
  }
}

// The sizes that remain run from `low` to `high`.
spec fn are_ends(trials: [Trial], finger: Finger, low: Int, high: Int) -> Bool {
  every size in smallest_size..=largest_size {
    could_fit(trials, finger, size) == (low <= size <= high)
  }
}

// As many of the sizes that remain are below this one as above it, or else one more is below.
spec fn is_middle(trials: [Trial], finger: Finger, size: Int) -> Bool {
  any low in smallest_size..=size {
    any high in size..=largest_size {
      are_ends(trials, finger, low, high) and (size - low) - (high - size) is 0 | 1
    }
  }
}

// This trial found a size that fits the finger well, and no other has ruled that size out.
spec fn is_standing_fit(trials: [Trial], finger: Finger, source: Source, trial: Trial) -> Bool {
  trial.finger == finger
    and trial.source == source
    and trial.fit is :good
    and could_fit(trials, finger, trial.size)
}

spec fn has_standing_fit(trials: [Trial], finger: Finger, source: Source) -> Bool {
  any trial in trials { is_standing_fit(trials, finger, source, trial) }
}

spec fn is_latest_standing_fit(trials: [Trial], finger: Finger, source: Source, size: Int) -> Bool {
  any at in 0..trials.size {
    trials[at].size == size
      and is_standing_fit(trials, finger, source, trials[at])
      and every later in at + 1..trials.size {
        not is_standing_fit(trials, finger, source, trials[later])
      }
  }
}

// The whole rule for the size to try next.
pub spec fn is_next_size(trials: [Trial], finger: Finger, size: Int) -> Bool {
  could_fit(trials, finger, size)
    and if has_standing_fit(trials, finger, :ring) {
      is_latest_standing_fit(trials, finger, :ring, size)
    } else if has_standing_fit(trials, finger, :kit) {
      is_latest_standing_fit(trials, finger, :kit, size)
    } else {
      is_middle(trials, finger, size)
    }
}

// A run of sizes, with both of its ends.
pub data Span { smallest: RingSize, largest: RingSize } where smallest <= largest

pub fn Span.has(self, size: Int) -> Bool { @smallest <= size <= @largest }

// With an even number of sizes, this is the larger of the middle two.
pub fn Span.middle(self) -> RingSize {
  claim (result - @smallest) - (@largest - result) is 0 | 1

  (@smallest + @largest + 1) / 2
}

// Returns none if no size remains.
pub fn possible_sizes(trials: [Trial], finger: Finger) -> Span? {
  claim every size in smallest_size..=largest_size {
    could_fit(trials, finger, size) == (result is some(span) and span.has(size))
  }

  var smallest: Int = smallest_size, largest: Int = largest_size
  for trial in trials {
    if trial.finger != finger { continue }
    if trial.fit is :tight | :both { smallest = max(smallest, trial.size + 1) }
    if trial.fit is :loose | :both { largest = min(largest, trial.size - 1) }
  }

  if smallest > largest { none } else { Span { smallest, largest } }
}

// Whether this one trial is enough to show that a size can't fit the finger.
pub fn rules_out(trial: Trial, finger: Finger, size: RingSize) -> Bool {
  claim result == not could_fit([trial], finger, size)

  possible_sizes([trial], finger)?.has(size) != true
}

// The size that last fitted this finger well, from this source, out of those that are still
// possible.
pub fn known_fit(trials: [Trial], finger: Finger, source: Source) -> RingSize? {
  claim (result is not none) == has_standing_fit(trials, finger, source)
  claim if result is some(size) { is_latest_standing_fit(trials, finger, source, size) }

  span = try possible_sizes(trials, finger)
  trials.last_where(
    it => it.finger == finger and it.source == source and it.fit is :good and span.has(it.size)
  )?.size
}

// The size to try next. That's the middle one of those that remain, unless one is known to fit.
// A real ring's fit is trusted ahead of the kit's.
pub fn suggestion(trials: [Trial], finger: Finger) -> RingSize? {
  claim if result is some(size) { could_fit(trials, finger, size) }
  claim (result is none)
    == every size in smallest_size..=largest_size { not could_fit(trials, finger, size) }
  claim if result is some(size) { is_next_size(trials, finger, size) }

  // Nobody is sent a size that has already let them down on this finger.
  claim every trial in trials {
    if trial.finger == finger and trial.fit is not :good { result != trial.size }
  }

  span = try possible_sizes(trials, finger)
  prove are_ends(trials, finger, span.smallest, span.largest)
  prove is_middle(trials, finger, span.middle())
  known_fit(trials, finger, :ring) else known_fit(trials, finger, :kit) else span.middle()
}

// What's been found on the other fingers never changes the suggestion for this one.
pub proof fn other_fingers_make_no_difference(trials: [Trial], finger: Finger) {
  claim suggestion(trials, finger) == suggestion(trials.filter(it => it.finger == finger), finger)

  own = trials.filter(it => it.finger == finger)
  prove every size in smallest_size..=largest_size {
    could_fit(trials, finger, size) == could_fit(own, finger, size)
  }

  prove possible_sizes(trials, finger) == possible_sizes(own, finger)
  prove known_fit(trials, finger, :ring) == known_fit(own, finger, :ring)
  prove known_fit(trials, finger, :kit) == known_fit(own, finger, :kit)
}
