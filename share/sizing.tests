fn on_index(size: RingSize, fit: Fit) -> Trial { Trial { finger: :left_index, size, fit } }

fn in_kit(size: RingSize, fit: Fit) -> Trial { Trial { ..on_index(size, fit), source: :kit } }

fn next_size(trials: [Trial]) -> RingSize? { suggestion(trials, :left_index) }

test "the suggestion is the middle of what remains, or the larger of the middle two" {
  expect next_size([]) == 10
  expect next_size([on_index(8, :tight)]) == 11
  expect next_size([on_index(10, :loose)]) == 8
  expect next_size([on_index(8, :tight), on_index(11, :loose)]) == 10
  expect next_size([on_index(10, :loose), on_index(8, :tight), on_index(6, :tight)]) == 9
}

test "no size remains between neighbors, past either end, or after a contradiction" {
  expect next_size([on_index(8, :tight), on_index(9, :loose)]) is none
  expect next_size([on_index(13, :tight)]) is none
  expect next_size([on_index(6, :loose)]) is none
  expect next_size([on_index(11, :tight), on_index(7, :loose)]) is none
  expect next_size([on_index(each(6, 9, 13), :both)]) is none
}

test "a size that fits well is suggested until it's ruled out" {
  expect next_size([on_index(9, :good), on_index(8, :tight)]) == 9
  expect next_size([on_index(9, :good), on_index(9, :tight)]) == 12
  expect next_size([on_index(9, :tight), on_index(9, :good)]) == 12
}

test "of two sizes that fit well, the later is suggested, unless it's been ruled out" {
  (seven, twelve) = (on_index(7, :good), on_index(12, :good))
  expect next_size([seven, twelve]) == 12
  expect next_size([twelve, seven]) == 7
  expect next_size([seven, twelve, on_index(11, :loose)]) == 7
  expect next_size([seven, twelve, on_index(11, :loose), on_index(7, :tight)]) == 9
}

test "the kit rules out sizes just as a ring does" (trials: List<Trial>, finger: Finger) {
  as_rings = trials.map(it => Trial { ..it, source: :ring })
  expect possible_sizes(trials, finger) == possible_sizes(as_rings, finger)
}

test "a size that fitted as a ring comes first, and then the last to fit in the kit" {
  expect next_size([in_kit(7, :tight), in_kit(12, :loose)]) == 10
  expect next_size([in_kit(12, :good), in_kit(7, :good)]) == 7
  expect next_size([on_index(12, :good), in_kit(7, :good)]) == 12
  expect next_size([in_kit(7, :good), on_index(12, :good)]) == 12
  expect next_size([on_index(12, :good), in_kit(7, :good), in_kit(12, :loose)]) == 7
  expect next_size([in_kit(7, :good), on_index(7, :tight)]) == 11
}

test "other fingers make no difference" (trials: List<Trial>, finger: Finger) {
  expect suggestion(trials, finger) == suggestion(trials.filter(it => it.finger == finger), finger)
}

test "someone who has a size finds it within three exchanges, wherever they start" {
  true_size = each(smallest_size..=largest_size)
  var worn: RingSize = each(smallest_size..=largest_size), trials = List<Trial>()
  while worn != true_size {
    trials.push(on_index(worn, if worn < true_size { :tight } else { :loose }))
    worn = next_size(trials) else panic("their size was ruled out")
    expect trials.size <= 3
  }
}
