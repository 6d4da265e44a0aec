// How the screens put things.
import ../../share/advice { Remedy }
import ../../share/sizing { Fit, Span, Trial }

pub table fit_title(fit: Fit) -> Str {
  :tight => "Tight"
  :loose => "Loose"
  :both  => "Both"
  :good  => "Fits"
}

// Follows "Size 8".
table fit_finding(fit: Fit) -> Str {
  :tight => "was tight"
  :loose => "was loose"
  :both  => "was both tight and loose"
  :good  => "fitted well"
}

// For the middle of a sentence.
pub fn finding(trial: Trial) -> Text {
  "{if trial.source is :kit { "kit size" } else { "size" }} {trial.size} {fit_finding(trial.fit)}"
}

pub fn finding_title(trial: Trial) -> Text {
  "{if trial.source is :kit { "Kit size" } else { "Size" }} {trial.size} {fit_finding(trial.fit)}"
}

pub fn sizes_left(possible: Span?) -> Text {
  span = possible else return "No size is left"
  match span.largest - span.smallest {
    0 => "Only size {span.smallest} is left"
    1 => "Sizes {span.smallest} and {span.largest} are still possible"
    else => "Sizes {span.smallest} to {span.largest} are still possible"
  }
}

// Follows "asked for".
pub fn remedy(wanted: Remedy) -> Text {
  match wanted {
    :exchange(size) => "size {size}"
    :refund => "a refund"
  }
}

// A request as an agent reads it.
pub fn deal(ring_size: Int, wanted: Remedy) -> Text {
  match wanted {
    :exchange(size) => "Exchange size {ring_size} for {size}"
    :refund => "Refund size {ring_size}"
  }
}

// What a report or a line of the history is about.
pub fn subject(serial: Text?) -> Text { serial else "Sizing kit" }
