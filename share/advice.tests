fn tried(finger: Finger, size: RingSize, fit: Fit) -> Trial { Trial { finger, size, fit } }

fn in_kit(finger: Finger, size: RingSize, fit: Fit) -> Trial {
  Trial { finger, size, fit, source: :kit }
}

// What's on offer for a ring that every real trial of its size was made with.
fn offer(trials: [Trial], finger: Finger, size: RingSize) -> Remedy? {
  remedy(trials, trials.filter(it => it.size == size and it.source is :ring), finger, size)
}

test "nothing is offered for a size that's untried on the finger, or that last fitted it" {
  tight = tried(:left_index, 8, :tight)
  expect offer([tight], :left_index, 8) == some(:exchange(11))
  expect offer([tight], :left_index, 9) is none
  expect offer([tight], :right_index, 8) is none
  expect offer([tight, tried(:left_index, 8, :good)], :left_index, 8) is none
  expect offer([tried(:left_index, 8, :good), tight], :left_index, 8) == some(:exchange(11))
}

test "nothing is offered for a ring unless it has failed itself, and its size hasn't fitted since" {
  (tight, good) = (tried(:left_index, 8, :tight), tried(:left_index, 8, :good))
  expect remedy([tight], [], :left_index, 8) is none
  expect remedy([good, tight], [good], :left_index, 8) is none
  expect remedy([tight, good], [tight], :left_index, 8) is none
  expect remedy([good, tight], [tight], :left_index, 8) == some(:exchange(11))
}

test "the kit changes which offer a ring has, and never whether it has one" {
  (tight, good) = (tried(:left_index, 8, :tight), tried(:left_index, 8, :good))
  expect offer([in_kit(:left_index, 8, each(:tight, :loose, :both))], :left_index, 8) is none
  expect offer([tight, in_kit(:left_index, 8, :good)], :left_index, 8) == some(:exchange(11))
  expect offer([tight, in_kit(:left_index, 9, :good)], :left_index, 8) == some(:exchange(9))
  expect offer([tight, in_kit(:left_index, 9, :loose)], :left_index, 8) == some(:refund)
  expect remedy([tight, good, in_kit(:left_index, 8, :tight)], [tight], :left_index, 8) is none
  expect verdict([good, in_kit(:left_index, 8, :loose)], [good], :left_index, 8) is :disputed
}

test "a ring that's tight one day and loose the next is as good as both" {
  expect offer([tried(:left_ring, 9, :both)], :left_ring, 9) == some(:refund)
  expect offer([tried(:left_ring, 9, :tight), tried(:left_ring, 9, :loose)], :left_ring, 9)
    == some(:refund)
}

// The same, with all that can be asked for.
fn choices_for(trials: [Trial], size: RingSize, finger: Finger = :left_index) -> List<Remedy> {
  choices(trials, trials.filter(it => it.size == size and it.source is :ring), finger, size)
}

test "the second choice is one size up from a tight ring, or one down from a loose ring" {
  expect choices_for([tried(:left_index, 8, :tight)], 8) == [:exchange(11), :exchange(9)]
  expect choices_for([tried(:left_index, 12, :loose)], 12) == [:exchange(9), :exchange(11)]

  trials = [tried(:left_index, 10, :tight), tried(:left_little, 10, :loose)]
  expect choices_for(trials, 10) == [:exchange(12), :exchange(11)]
  expect choices_for(trials, 10, finger: :left_little) == [:exchange(8), :exchange(9)]
}

test "a neighboring size that's also the suggested one is a choice once" {
  expect choices_for([tried(:left_index, 12, :tight)], 12) == [:exchange(13)]
  expect choices_for([tried(:left_index, 7, :loose)], 7) == [:exchange(6)]
}

test "there's no second choice unless an exchange is on offer" {
  (tight, good) = (tried(:left_index, 8, :tight), tried(:left_index, 8, :good))
  expect choices_for([tried(:left_index, 13, :tight)], 13) == [:refund]
  expect choices_for([tried(:left_index, 6, :loose)], 6) == [:refund]
  expect choices_for([tried(:left_index, 8, each(:loose, :both)), tight], 8) == [:refund]
  expect choices_for([tight, good], 8).is_empty()
  expect choices_for([in_kit(:left_index, 8, :tight)], 8).is_empty()
  expect choices([tight, good], [tight], :left_index, 8).is_empty()
}

test "a neighboring size that's been ruled out isn't a choice" {
  too_small = each(tried(:left_index, 9, :tight), in_kit(:left_index, 10, :tight))
  expect choices_for([tried(:left_index, 8, :tight), too_small], 8) == [:exchange(12)]
  expect choices_for([in_kit(:left_index, 11, :loose), tried(:left_index, 12, :loose)], 12)
    == [:exchange(8)]
}

fn fingers_after(trials: [Trial], size: RingSize) -> List<Finger> {
  alternatives(trials, :left_index, size).map(other => other.finger)
}

test "slimmer fingers are proposed for a tight ring, and thicker ones for a loose ring" {
  expect fingers_after([tried(:left_index, 13, :tight)], 13)
    == [:left_ring, :right_ring, :left_little]
  expect fingers_after([tried(:left_index, 6, :loose)], 6)
    == [:left_thumb, :right_thumb, :right_index]
  expect fingers_after([tried(:left_index, 9, :both)], 9)
    == [:right_index, :left_middle, :right_middle]
}

test "a finger that the ring fits comes first, and one that it can't fit comes last" {
  trials = [
    tried(:left_index, 9, :both),
    tried(:right_index, 10, :tight),
    tried(:left_little, 9, :good),
  ]

  expect fingers_after(trials, 9) == [:left_little, :left_middle, :right_middle]
}

test "a finger that the size fitted in the kit follows one that the ring fitted" {
  trials = [
    tried(:left_index, 9, :tight),
    in_kit(:left_index, 9, :loose),
    in_kit(:left_thumb, 9, :good),
    tried(:right_thumb, 9, :good),
  ]

  expect fingers_after(trials, 9) == [:right_thumb, :left_thumb, :left_ring]
}

test "a finger that needs another size is still proposed if it's all that's left" {
  var trials = Finger.all.filter(it => it != :right_ring).map(it => tried(it, 9, :both))
  trials.push(tried(:right_ring, 9, :loose))
  expect alternatives(trials, :left_index, 9)
    == [Alternative { finger: :right_ring, may_suit_ring: false }]

  trials.push(tried(:right_ring, 8, :tight))
  expect alternatives(trials, :left_index, 9).is_empty()
}
