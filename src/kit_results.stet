// What customers find with the plastic sizing kit, which has every size.
import calls
import server/backend { Tx, User }
import ../share/advice
import ../share/catalog { RingSize, largest_size, smallest_size }
import ../share/fingers { Finger }
import ../share/sizing { Fit, Trial }
import ./history
import ./records { Report }
import ./state { State }

// How each size that was tried felt on one finger.
pub type Marks = Map<RingSize, Fit>

spec fn place(fit: Fit) -> Int {
  match fit {
    :tight => 1
    :good | :both => 2
    :loose => 3
  }
}

// From small to large, the marks run tight, then either fitting well or both, then loose.
spec fn are_in_order(marks: Marks) -> Bool {
  every size, fit in marks {
    every other_size, other_fit in marks {
      if size < other_size { fit == other_fit or place(fit) < place(other_fit) }
    }
  }
}

table may_follow(smaller: Fit, larger: Fit) -> Bool {
  :tight | _      => true
  _      | :loose => true
  :good  | :good  => true
  :both  | :both  => true
  _      | _      => false
}

// Returns two sizes that can't both have felt as they're marked, with the smaller first.
fn clash(marks: Marks) -> (RingSize, RingSize)? {
  claim (result is none) == are_in_order(marks)
  claim if result is some((smaller, larger)) {
    smaller < larger
      and marks.get(smaller) is some(fit)
      and marks.get(larger) is some(other_fit)
      and fit != other_fit
      and place(fit) >= place(other_fit)
  }

  for size, fit in marks {
    for other_size, other_fit in marks {
      if size < other_size and not may_follow(fit, other_fit) { return (size, other_size) }
    }
  }

  none
}

// What the marks add to the `earlier` trials, smallest size first.
fn news_in(marks: Marks, finger: Finger, earlier: [Trial]) -> List<Trial> {
  var news = List<Trial>()
  for size in smallest_size..=largest_size {
    fit = marks.get(size) else continue
    if advice.latest_fit(earlier, finger, size, :kit) == fit { continue }
    news.push(Trial { finger, size, fit, source: :kit })
  }

  news
}

// Returns how many reports it saved. This takes no ring and no order, since a customer may have a
// kit already.
export mutation enter(
  user: User,
  edit db: State,
  edit tx: Tx,
  finger: Finger,
  marks: Marks,
) -> Int {
  if marks.is_empty() { fail calls.invalid("Mark at least one size.") }
  if clash(marks) is some((smaller, larger)) {
    fail calls.invalid(
      "Sizes {smaller} and {larger} clash. From small to large, the marks must run tight, "
        + "then either fitting well or both, then loose."
    )
  }

  news = news_in(marks, finger, db.trials(user.id))
  history.check_room_for(db, user.id, news.size)
  for trial in news {
    number = db.reports.count_under(user.id) + 1
    db.reports.insert((user.id, number), Report { serial: none, trial, at: tx.now })
    history.record(edit db, tx, user.id, none, :reported(trial))
  }

  news.size
}
