// Works out the sizes that can still fit a finger, and which of them to try next. The server
// decides with this, and the page draws with it, so the two can't disagree.
import ./catalog { RingSize, largest_size, smallest_size }
import ./fingers { Finger }

// `both` is tight at some times and loose at others.
pub type Fit = tight | loose | both | good

// What someone found when they wore one size on one finger.
pub data Trial { finger: Finger, size: RingSize, fit: Fit }

// The brief's rule, word for word. The claims here are about this, and no code calls it.
pub spec fn could_fit(trials: [Trial], finger: Finger, size: Int) -> Bool {
  every trial in trials {
    if trial.finger == finger {
      (if trial.fit is :tight | :both { size > trial.size })
        and (if trial.fit is :loose | :both { size < trial.size })
    }
  }
}

// A run of sizes, with both of its ends.
pub data Span { smallest: RingSize, largest: RingSize } where smallest <= largest

pub fn Span.has(self, size: Int) -> Bool { @smallest <= size <= @largest }

// With an even number of sizes, this is the larger of the middle two.
pub fn Span.middle(self) -> RingSize {
  claim (result - @smallest) - (@largest - result) is 0 | 1

  (@smallest + @largest + 1) / 2
}

// Returns none if no size remains.
pub fn possible_sizes(trials: [Trial], finger: Finger) -> Span? {
  claim every size in smallest_size..=largest_size {
    could_fit(trials, finger, size) == (result is some(span) and span.has(size))
  }

  var smallest: Int = smallest_size, largest: Int = largest_size
  for trial in trials {
    if trial.finger != finger { continue }
    if trial.fit is :tight | :both { smallest = max(smallest, trial.size + 1) }
    if trial.fit is :loose | :both { largest = min(largest, trial.size - 1) }
  }

  if smallest > largest { none } else { Span { smallest, largest } }
}

// The size that last fitted this finger well, out of those that are still possible.
pub fn known_fit(trials: [Trial], finger: Finger) -> RingSize? {
  span = try possible_sizes(trials, finger)
  trials.last_where(it => it.finger == finger and it.fit is :good and span.has(it.size))?.size
}

// The size to try next. That's the middle one of those that remain, unless one is known to fit.
pub fn suggestion(trials: [Trial], finger: Finger) -> RingSize? {
  claim if result is some(size) { could_fit(trials, finger, size) }
  claim (result is none)
    == every size in smallest_size..=largest_size { not could_fit(trials, finger, size) }
  claim if possible_sizes(trials, finger) is some(span)
      and not trials.any(it => it.finger == finger and it.fit is :good) {
    result == span.middle()
  }

  // Nobody is sent a size that has already let them down on this finger.
  claim every trial in trials {
    if trial.finger == finger and trial.fit is not :good { result != trial.size }
  }

  span = try possible_sizes(trials, finger)
  known_fit(trials, finger) else span.middle()
}
