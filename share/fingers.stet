// The ten fingers.

pub type Hand = left | right

// `girth` orders them as on most hands, from the slimmest. `preference` is where the sensors read
// best, from the best.
pub table Digit | label: Str      | girth: Int | preference: Int {
  thumb         | "thumb"         | 4          | 4
  index         | "index finger"  | 3          | 1
  middle        | "middle finger" | 3          | 2
  ring          | "ring finger"   | 2          | 3
  little        | "little finger" | 1          | 5
}

// They're in the order that you see them in, looking at the backs of your hands.
pub table Finger | hand: Hand | digit: Digit {
  left_little    | :left      | :little
  left_ring      | :left      | :ring
  left_middle    | :left      | :middle
  left_index     | :left      | :index
  left_thumb     | :left      | :thumb
  right_thumb    | :right     | :thumb
  right_index    | :right     | :index
  right_middle   | :right     | :middle
  right_ring     | :right     | :ring
  right_little   | :right     | :little
}

// For the middle of a sentence.
pub fn Finger.label(self) -> Text { "{@hand.name} {@digit.label}" }

pub fn Finger.title(self) -> Text {
  "{if @hand is :left { "Left" } else { "Right" }} {@digit.label}"
}

claim every finger: Finger { finger.name == "{finger.hand.name}_{finger.digit.name}" }
