// What customers find with the plastic sizing kit, which has every size.
import calls
import server/backend { Tx, User }
import ../share/advice
import ../share/catalog { RingSize, largest_size, smallest_size }
import ../share/fingers { Finger }
import ../share/sizing { Fit, Trial }
import ./history
import ./records { Report }
import ./state { State }

// How each size that was tried felt on one finger.
pub type Marks = Map<RingSize, Fit>

spec fn place(fit: Fit) -> Int {
  match fit {
    :tight => 1
    :good | :both => 2
    :loose => 3
  }
}

// From small to large, the marks run tight, then either fitting well or both, then loose.
spec fn are_in_order(marks: Marks) -> Bool {
  every size, fit in marks {
    every other_size, other_fit in marks {
      if size < other_size { fit == other_fit or place(fit) < place(other_fit) }
    }
  }
}

table may_follow(smaller: Fit, larger: Fit) -> Bool {
  :tight | _      => true
  _      | :loose => true
  :good  | :good  => true
  :both  | :both  => true
  _      | _      => false
}

// Returns two sizes that can't both have felt as they're marked, with the smaller first.
fn clash(marks: Marks) -> (RingSize, RingSize)? {
  claim (result is none) == are_in_order(marks)
  claim if result is some((smaller, larger)) {
    smaller < larger
      and marks.get(smaller) is some(fit)
      and marks.get(larger) is some(other_fit)
      and fit != other_fit
      and place(fit) >= place(other_fit)
  }

  for size, fit in marks {
    for other_size, other_fit in marks {
      if size < other_size and not may_follow(fit, other_fit) { return (size, other_size) }
    }
  }

  none
}

// This is one of the marks, and doesn't repeat the kit's latest for its size on that finger.
spec fn is_news(marks: Marks, finger: Finger, earlier: [Trial], trial: Trial) -> Bool {
  trial.finger == finger
    and trial.source is :kit
    and marks.get(trial.size) == trial.fit
    and advice.latest_fit(earlier, finger, trial.size, :kit) != trial.fit
}

// What the marks add to the `earlier` trials, smallest size first.
fn news_in(marks: Marks, finger: Finger, earlier: [Trial]) -> List<Trial> {
  claim every trial in result { is_news(marks, finger, earlier, trial) }
  claim every size, fit in marks {
    if advice.latest_fit(earlier, finger, size, :kit) != fit {
      result.has(Trial { finger, size, fit, source: :kit })
    }
  }

  claim every i in 1..result.size { result[i - 1].size < result[i].size }

  var news = List<Trial>()
  for size in smallest_size..=largest_size {
    fit = marks.get(size) else continue
    if advice.latest_fit(earlier, finger, size, :kit) == fit { continue }
    news.push(Trial { finger, size, fit, source: :kit })
  }

  news
}

// Returns how many reports it saved. This takes no ring and no order, since a customer may have a
// kit already.
export mutation enter(
  user: User,
  edit db: State,
  edit tx: Tx,
  finger: Finger,
  marks: Marks,
) -> Int {
  spec expected = news_in(marks, finger, (old db).trials(user.id))
  spec lines = old db.history.count_in(:under(user.id))
  spec earlier = old db.reports.count_in(:under(user.id))
  claim succeeds
    == (marks.size > 0
      and are_in_order(marks)
      and (expected.is_empty() or lines + expected.size <= 1_000))
  claim if succeeds {
    db.reports.count_in(:under(user.id)) == earlier + expected.size
      and db.history.count_in(:under(user.id)) == lines + expected.size
      and every i in 0..expected.size {
        db.reports.row((user.id, earlier + i + 1))
          == Report { serial: none, trial: expected[i], at: tx.now }
      }
  }

  if marks.is_empty() { fail calls.invalid("Mark at least one size.") }
  if clash(marks) is some((smaller, larger)) {
    fail calls.invalid(
      "Sizes {smaller} and {larger} clash. From small to large, the marks must run tight, "
        + "then either fitting well or both, then loose."
    )
  }

  news = news_in(marks, finger, db.trials(user.id))
  if not history.has_room_for(db, user.id, news.size) {
    fail calls.invalid(
      "Your file hasn't room for all of that, so we've saved none of it. Please get in touch with us."
    )
  }

  for at, trial in news {
    invariant db.reports.count_in(:under(user.id)) == earlier + at
    invariant db.history.count_in(:under(user.id)) == lines + at

    // The reports so far are in new rows, and nothing else has changed but this customer's history.
    invariant every key: (Text, Int) {
      if key.0 == user.id and earlier < key.1 <= earlier + at {
        (old db).reports.row(key) is none
          and db.reports.row(key)
            == Report { serial: none, trial: news[key.1 - earlier - 1], at: tx.now }
      } else {
        db.reports.row(key) == (old db).reports.row(key)
      }
    }

    invariant every key: (Text, Int) {
      db.history.row(key) == (old db).history.row(key) or (key.0 == user.id and at > 0)
    }

    number = db.reports.count_under(user.id) + 1
    db.reports.insert((user.id, number), Report { serial: none, trial, at: tx.now })
    history.record(edit db, tx, user.id, none, :reported(trial))
  }

  news.size
}
