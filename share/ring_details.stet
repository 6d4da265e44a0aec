// What the page is told about a ring, and how it names that ring to the server. They're here
// because only a shared type's methods reach the page.
import ./catalog { Finish, RingSize }
import ./fingers { Finger }

// src/rings.stet supplies the `Stage`, which holds a type that's saved, and calls this `ShownRing`.
pub data RingDetails<Stage> {
  key serial: Text,
  size: RingSize,
  finish: Finish,
  added_at: Moment,
  replaces: Text?,
  sent_for: Finger?,  // The finger that a replacement's size was chosen for.
  stage: Stage,
  is_removable: Bool,
}

// A serial number can be removed and registered again, so it takes all of this to say which ring
// someone saw.
pub data Registration { serial: Text, size: RingSize, finish: Finish, added_at: Moment }

pub fn RingDetails.registration(self) -> Registration {
  Registration { serial: @serial, size: @size, finish: @finish, added_at: @added_at }
}
