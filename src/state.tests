// These tests break each rule in `State.rules` on purpose. The mutations never do, so nothing else
// would notice if a rule were weakened or removed.
import ../share/catalog { RingSize }
import ../share/sizing { Fit }
import ./deadlines
import ./records { Approval, OrderStage, Request, Stage, Stamp }

// Ann has one ring, of size 8, which was tight on her left index finger. An earlier 12 was loose.
fn sample(stage: Stage = :in_use) -> State {
  var start = State {}
  set_stage(edit start, stage)
  start.reports.insert(("ann", 1), report_of(8, :tight))
  start.reports.insert(("ann", 2), report_of(12, :loose))
  start
}

// Returns the name of the rule that stops `user_id` from making this edit, or "" if none does. Mika
// is an agent. With `recorded_for`, the change also adds a line to that customer's history.
fn broken_by(
  user_id: Str,
  before: State = sample(),
  is_agent: Bool = false,
  recorded_for: Str? = "ann",
  make_edit: fn(edit State),
) -> Text {
  role = if is_agent or user_id == "mika" { Role.agent } else { Role.customer }
  var after = copy before, tx = saved_state.fake_tx(user_id, Moment.epoch(), role.rank())
  make_edit(edit after)
  if recorded_for is some(id) {
    after.history.put((id, 99), Event {
      serial: "RING01",
      deed: :removed,
      stamp: stamp_of(user_id),
    })
  }

  saved_state.run_rules(before, after, edit tx)
  if tx.broken_rule is some(broken) { "{broken.text()}" } else { "" }
}

fn ring_of(owner_id: Str, size: RingSize) -> Ring {
  Ring { owner_id, size, finish: :silver, added_at: Moment.epoch() }
}

fn report_of(size: RingSize, fit: Fit) -> Report {
  Report { serial: "RING01", trial: Trial { finger: :left_index, size, fit }, at: Moment.epoch() }
}

fn kit_report_of(size: RingSize, fit: Fit, finger: Finger = :left_index) -> Report {
  Report { serial: none, trial: Trial { finger, size, fit, source: :kit }, at: Moment.epoch() }
}

fn stamp_of(user_id: Str) -> Stamp { Stamp { user_id, at: Moment.epoch() } }

fn request_of(remedy: Remedy) -> Request {
  Request { finger: :left_index, remedy, message: "", at: Moment.epoch() }
}

fn asking(remedy: Remedy) -> State { sample(:requested(request_of(remedy))) }

fn set_stage(edit current: State, stage: Stage) {
  current.rings.put("RING01", Ring { ..ring_of("ann", 8), stage })
}

fn approval_of(remedy: Remedy) -> Approval {
  Approval {
    request: request_of(remedy),
    stamp: stamp_of("mika"),
    return_due: deadlines.today(Moment.epoch()),
    replacement: if remedy is :refund { none } else { "RING02" },
    last_report: 4,
  }
}

fn replacement_of(owner_id: Str, size: RingSize) -> Ring {
  Ring { ..ring_of(owner_id, size), replaces: "RING01" }
}

// Approves without any of the mutation's checks.
fn force_approval(edit current: State, remedy: Remedy, signed: Str = "mika") {
  set_stage(edit current, :approved(Approval { ..approval_of(remedy), stamp: stamp_of(signed) }))
  if remedy is :exchange(size) { current.rings.put("RING02", replacement_of("ann", size)) }
}

fn exchanged() -> State {
  var start = sample()
  force_approval(edit start, :exchange(10))
  start
}

// Every report on Ann's ring has been crossed out.
fn mistaken(stage: Stage = :in_use) -> State {
  var start = sample(stage)
  force_cross_out(edit start, "ann")
  start.reports.put(("ann", 2), Report { ..report_of(12, :loose), serial: "RING00" })
  start
}

fn due_a_refund() -> State {
  var start = asking(:refund)
  start.reports.put(("ann", 3), report_of(8, :both))
  start
}

fn back(remedy: Remedy) -> Stage { :returned(approval_of(remedy), stamp_of("mika")) }

fn paid_by(user_id: Str, remedy: Remedy = :refund) -> Stage {
  :paid(approval_of(remedy), stamp_of("mika"), stamp_of(user_id))
}

fn force_cross_out(edit current: State, user_id: Str) {
  current.reports.put(("ann", 1), Report { ..report_of(8, :tight), crossed_out: stamp_of(user_id) })
}

test "only staff can set someone else's name" {
  expect broken_by(each("ann", "mika"), db => db.names.put("ann", "Ann")) == ""
  expect broken_by("bo", db => db.names.put("ann", "Ann")).contains("name")
}

test "a serial number is saved as capitals and digits alone" {
  expect broken_by("ann", db => db.rings.put(each("AZ0909", "A234567890123456"), ring_of("ann", 9)))
    == ""
  misspelled =
    each("ring01", "RING-01", "RING 01", "RING01\n", "RİNG01", "RING1", "A2345678901234567")
  expect broken_by("ann", db => db.rings.put(misspelled, ring_of("ann", 9))).contains("serial")
}

test "a ring's owner, size and finish never change" {
  expect broken_by("ann", db => db.rings.put("RING02", ring_of("ann", 9))) == ""
  gilded = Ring { ..ring_of("ann", 8), finish: :gold }
  changed = each(ring_of("ann", 9), ring_of("bo", 8), replacement_of("ann", 8), gilded)
  expect broken_by("ann", db => db.rings.put("RING01", changed)).contains("never change")
}

test "nobody registers a ring for someone else" {
  expect broken_by(each("bo", "mika"), db => db.rings.put("RING02", ring_of("ann", 9)))
    .contains("nobody registers")
}

test "a report is made by its customer, and can only be crossed out" {
  (user_id, other) = (each("ann", "mika"), report_of(8, :loose))
  expect broken_by(user_id, db => force_cross_out(edit db, user_id)) == ""
  expect broken_by("bo", db => force_cross_out(edit db, "bo")).contains("a report")
  expect broken_by("ann", db => db.reports.put(("ann", 3), other)) == ""
  expect broken_by("mika", db => db.reports.put(("ann", 3), other)).contains("a report")
  expect broken_by("ann", db => db.reports.put(("ann", 1), other)).contains("a report")
  expect broken_by("ann", db => db.reports.remove(("ann", 1))).contains("a report")
}

test "a report that's been crossed out stays so" {
  expect broken_by(
    "ann",
    before: mistaken(),
    db => db.reports.put(("ann", 1), report_of(8, :tight)),
  ).contains("only be crossed out")
}

test "a new report is on its customer's own unapproved ring, and has that ring's size" {
  (report, rule) = (report_of(8, :loose), "own unapproved ring")
  expect broken_by("bo", db => db.reports.put(("bo", 1), report)).contains(rule)
  expect broken_by("ann", before: exchanged(), db => db.reports.put(("ann", 3), report))
    .contains(rule)

  made_up = each(report_of(9, :loose), Report { ..report, serial: "RING09" })
  expect broken_by("ann", db => db.reports.put(("ann", 3), made_up)).contains(rule)
}

test "a kit report needs no ring, and can't pass for a ring's" {
  in_kit = kit_report_of(9, :loose)
  expect broken_by("bo", recorded_for: "bo", db => db.reports.put(("bo", 1), in_kit)) == ""
  mislabeled = each(
    Report { ..report_of(8, :loose), serial: none },
    Report { ..kit_report_of(8, :loose), serial: "RING01" },
  )

  expect broken_by("ann", db => db.reports.put(("ann", 3), mislabeled)).contains("on the kit")
}

test "crossing out is in the caller's name, and takes another agent once the ring has an approval" {
  expect broken_by("ann", db => force_cross_out(edit db, "mika")).contains("crossing out")

  refund = approval_of(:refund)
  settled =
    each(exchanged(), sample(:approved(refund)), sample(back(:refund)), sample(paid_by("mika")))
  expect broken_by("mika", before: settled, db => force_cross_out(edit db, "mika")) == ""
  expect broken_by("ann", before: settled, is_agent: each(false, true), db => {
    force_cross_out(edit db, "ann")
  }).contains("crossing out")
}

test "crossing out a kit report takes another agent once an approval for its finger has counted it" {
  (number, finger, is_settled): (Int, Finger, Bool) =
    each((4, :left_index, true), (5, :left_index, false), (4, :right_index, false))
  (user_id, is_agent) = each(("ann", false), ("ann", true), ("mika", true))
  report = kit_report_of(13, :loose, finger: finger)
  var start = each(exchanged(), sample(paid_by("mika")))
  start.reports.put(("ann", number), report)
  broken = broken_by(user_id, before: start, is_agent: is_agent, db => {
    db.reports.put(("ann", number), Report { ..report, crossed_out: stamp_of(user_id) })
  })

  expect if is_settled and user_id == "ann" {
    broken.contains("crossing out")
  } else {
    broken == ""
  }
}

test "an approval covers every report that came before it" {
  var start = asking(:exchange(10))
  start.reports.put(("ann", 5), kit_report_of(13, :loose))
  expect broken_by("mika", before: start, db => force_approval(edit db, :exchange(10)))
    .contains("covers every report")
}

test "only a ring's owner can ask for an exchange or a refund" {
  waiting = Stage.requested(request_of(:exchange(10)))
  expect broken_by("ann", db => set_stage(edit db, waiting)) == ""
  expect broken_by("mika", db => set_stage(edit db, waiting)).contains("owner can ask")
}

test "only a ring's owner withdraws its request" {
  start = asking(:exchange(10))
  expect broken_by("ann", before: start, db => set_stage(edit db, :in_use)) == ""
  expect broken_by(each("bo", "mika"), before: start, db => set_stage(edit db, :in_use))
    .contains("withdraws")
}

test "another agent declines, and only the request that's waiting" {
  (start, rule) = (asking(:exchange(10)), "another agent declines")
  declined = Stage.declined(request_of(:exchange(10)), "No such order.")
  expect broken_by("mika", before: start, db => set_stage(edit db, declined)) == ""
  expect broken_by("bo", before: start, db => set_stage(edit db, declined)).contains(rule)
  expect broken_by("ann", before: start, is_agent: true, db => set_stage(edit db, declined))
    .contains(rule)

  answered = sample(:declined(request_of(:exchange(10)), "Ask again."))
  not_waiting = each(sample(), asking(:refund), answered)
  expect broken_by("mika", before: not_waiting, db => set_stage(edit db, declined)).contains(rule)
}

test "each ring leads to only one exchange or refund" {
  again = Approval { ..approval_of(:exchange(10)), replacement: "RING03" }
  stage = each(Stage.in_use, :approved(again), :approved(approval_of(:refund)))
  expect broken_by("mika", before: exchanged(), db => set_stage(edit db, stage))
    .contains("only one")
  expect broken_by("mika", before: exchanged(), db => db.rings.remove("RING01"))
    .contains("only one")
}

test "another agent approves, and only what the customer asked for" {
  (ten, rule) = (Remedy.exchange(10), "another agent approves")
  expect broken_by("mika", before: asking(ten), db => force_approval(edit db, ten)) == ""
  (user_id, is_agent, signed) =
    each(("bo", false, "bo"), ("ann", true, "ann"), ("aino", true, "mika"))
  expect broken_by(user_id, before: asking(ten), is_agent: is_agent, db => {
    force_approval(edit db, ten, signed: signed)
  }).contains(rule)

  not_asked = each(sample(), asking(:exchange(11)))
  expect broken_by("mika", before: not_asked, db => force_approval(edit db, ten)).contains(rule)
}

test "a ring can't arrive already answered" {
  declining = Stage.declined(request_of(:refund), "No such order.")
  expect broken_by("mika", before: State {}, db => set_stage(edit db, declining))
    .contains("another agent declines")
  expect broken_by("mika", before: State {}, db => force_approval(edit db, :refund))
    .contains("another agent approves")
}

test "an exchange is for a size that can fit" {
  size: RingSize = each(6..=13)
  broken = broken_by("mika", before: asking(:exchange(size)), db => {
    force_approval(edit db, :exchange(size))
  })

  expect match size {
    9 | 10 => broken == ""
    11 => broken.contains("on offer")  // This can fit, but is neither the middle nor the neighbor.
    else => broken.contains("size that can fit")
  }
}

test "a refund is for when no size can fit" {
  var start = asking(:refund)
  start.reports.put(("ann", 3), report_of(10, :tight))
  expect broken_by("mika", before: start, db => force_approval(edit db, :refund))
    .contains("size that can fit")

  start.reports.put(("ann", 4), report_of(11, :tight))
  expect broken_by("mika", before: start, db => force_approval(edit db, :refund)) == ""
}

test "a size that was both rules out every size, unless it's crossed out or on another finger" {
  both = report_of(10, :both)
  expect rules.is_every_size_ruled_out([both], :left_index)
  expect not rules.is_ruled_out([both], :right_index, 10)
  expect not rules.is_ruled_out([Report { ..both, crossed_out: stamp_of("ann") }], :left_index, 10)
}

test "a ring is exchanged or refunded only if its own reports rule out its size" {
  (remedy, fit): (Remedy, Fit) = each((:exchange(10), :tight), (:refund, :both))
  report = report_of(8, fit)
  own = each(
    Report { ..report, crossed_out: stamp_of("ann") },
    Report { ..report, trial: Trial { ..report.trial, finger: :right_ring } },
    report_of(8, :good),
    kit_report_of(8, fit),
  )

  var start = asking(remedy)
  start.reports.put(("ann", 1), own)
  start.reports.put(("ann", 2), Report { ..report_of(12, :loose), serial: "RING08" })
  start.reports.put(("ann", 3), Report { ..report, serial: "RING09" })
  expect broken_by("mika", before: start, db => force_approval(edit db, remedy))
    .contains("its own reports")
}

test "only what's on offer is asked for or approved" {
  var fitting = asking(:exchange(10))
  fitting.reports.put(("ann", 3), report_of(8, :good))
  expect broken_by("mika", before: fitting, db => force_approval(edit db, :exchange(10)))
    .contains("on offer")

  wanted = each(Remedy.exchange(7), :exchange(11), :refund)
  expect broken_by("ann", db => set_stage(edit db, :requested(request_of(wanted))))
    .contains("on offer")
}

test "the neighboring size is neither asked for nor approved once it's ruled out" {
  (nine, too_small) = (Remedy.exchange(9), kit_report_of(9, :tight))
  var start = sample()
  expect broken_by("ann", before: start, db => set_stage(edit db, :requested(request_of(nine))))
    == ""

  start.reports.put(("ann", 3), too_small)
  expect broken_by("ann", before: start, db => set_stage(edit db, :requested(request_of(nine))))
    .contains("on offer")

  set_stage(edit start, :requested(request_of(nine)))
  expect broken_by("mika", before: start, db => force_approval(edit db, nine))
    .contains("size that can fit")
}

test "an exchange sends its customer one ring, in the approved size" {
  gilded = Ring { ..replacement_of("ann", 10), finish: :gold }
  sent = each(none, replacement_of("ann", 11), replacement_of("bo", 10), ring_of("ann", 10), gilded)
  broken = broken_by("mika", before: asking(:exchange(10)), db => {
    set_stage(edit db, :approved(approval_of(:exchange(10))))
    if sent is some(ring) { db.rings.put("RING02", ring) }
  })

  expect broken.contains("one ring")
}

test "an exchange names a ring that's new, and a refund names none" {
  ten = Remedy.exchange(10)
  unnamed = Stage.approved(Approval { ..approval_of(ten), replacement: none })
  expect broken_by("mika", before: asking(ten), db => set_stage(edit db, unnamed))
    .contains("one ring")

  var already_sent = asking(ten)
  already_sent.rings.put("RING02", replacement_of("ann", 10))
  expect broken_by("mika", before: already_sent, db => force_approval(edit db, ten))
    .contains("one ring")

  named = Stage.approved(Approval { ..approval_of(:refund), replacement: "RING02" })
  expect broken_by("mika", before: due_a_refund(), db => set_stage(edit db, named))
    .contains("one ring")
}

test "a replacement comes only from an approved exchange" {
  expect broken_by("mika", before: each(sample(), exchanged()), db => {
    db.rings.put("RING03", replacement_of("ann", 10))
  }).contains("comes only from")
}

test "another agent records a return, once, after its approval" {
  (approval, rule) = (approval_of(:exchange(10)), "records a return")
  returned = Stage.returned(approval, stamp_of("mika"))
  expect broken_by("mika", before: exchanged(), db => set_stage(edit db, returned)) == ""
  (user_id, is_agent, signed) =
    each(("bo", false, "bo"), ("ann", true, "ann"), ("aino", true, "mika"))
  expect broken_by(user_id, before: exchanged(), is_agent: is_agent, db => {
    set_stage(edit db, :returned(approval, stamp_of(signed)))
  }).contains(rule)

  changed = each(Stage.approved(approval), :returned(approval, stamp_of("aino")))
  expect broken_by("mika", before: sample(returned), db => set_stage(edit db, changed))
    .contains(rule)
}

test "a return isn't recorded in the change that approves it" {
  returned = Stage.returned(approval_of(:refund), stamp_of("mika"))
  expect broken_by("mika", before: due_a_refund(), db => set_stage(edit db, returned))
    .contains("records a return")
}

test "a payment doesn't rewrite the return" {
  rewritten = Stage.paid(approval_of(:refund), stamp_of("aino"), stamp_of("mika"))
  expect broken_by("mika", before: sample(back(:refund)), db => set_stage(edit db, rewritten))
    .contains("records a return")
}

test "another agent records a payment, for a refund whose ring is back" {
  (owed, rule) = (sample(back(:refund)), "records a payment")
  expect broken_by("mika", before: owed, db => set_stage(edit db, paid_by("mika"))) == ""
  (user_id, is_agent, signed) =
    each(("bo", false, "bo"), ("ann", true, "ann"), ("aino", true, "mika"))
  expect broken_by(user_id, before: owed, is_agent: is_agent, db => {
    set_stage(edit db, paid_by(signed))
  }).contains(rule)

  (start, remedy): (State, Remedy) = each(
    (due_a_refund(), :refund),
    (sample(:approved(approval_of(:refund))), :refund),
    (sample(back(:exchange(10))), :exchange(10)),
  )

  expect broken_by("mika", before: start, db => set_stage(edit db, paid_by("mika", remedy: remedy)))
    .contains(rule)
}

test "a payment is never recorded again, or undone" {
  var start = due_a_refund()
  set_stage(edit start, paid_by("aino"))
  changed = each(paid_by("mika"), :approved(approval_of(:refund)))
  expect broken_by("mika", before: start, db => set_stage(edit db, changed))
    .contains("records a payment")
  expect broken_by("mika", before: start, db => set_stage(edit db, back(:refund)))
    .contains("records a return")
}

test "only its owner or an agent removes a ring, and never a replacement" {
  expect broken_by(each("ann", "mika"), before: mistaken(), db => db.rings.remove("RING01")) == ""
  expect broken_by("bo", before: mistaken(), db => db.rings.remove("RING01"))
    .contains("removes a ring")
  expect broken_by("ann", before: exchanged(), db => db.rings.remove("RING02"))
    .contains("removes a ring")
}

test "a ring stays while it has a waiting request or a report that counts" {
  (user_id, request) = (each("ann", "mika"), request_of(:refund))
  declined = mistaken(:declined(request, "No such order."))
  expect broken_by(user_id, before: declined, db => db.rings.remove("RING01")) == ""

  start = each(sample(), mistaken(:requested(request)))
  expect broken_by(user_id, before: start, db => db.rings.remove("RING01")).contains("a ring stays")
}

fn order_at(stage: OrderStage) -> KitOrder {
  KitOrder { address: "Kirkkokatu 1, Oulu", at: Moment.epoch(), stage }
}

fn ordered(stage: OrderStage = :waiting) -> State {
  var start = sample()
  start.kit_orders.put(("ann", 1), order_at(stage))
  start
}

test "a customer orders their own kit, and has one order waiting at a time" {
  (order, rule) = (order_at(:waiting), "orders their own kit")
  earlier = each(sample(), ordered(:sent(stamp_of("mika"))))
  expect broken_by("ann", before: earlier, db => db.kit_orders.put(("ann", 2), order)) == ""
  expect broken_by("mika", db => db.kit_orders.put(("ann", 1), order)).contains(rule)
  expect broken_by("ann", before: ordered(), db => db.kit_orders.put(("ann", 2), order))
    .contains(rule)
  expect broken_by("ann", db => db.kit_orders.put(("ann", 1), order_at(:sent(stamp_of("ann")))))
    .contains(rule)
  expect broken_by("ann", db => {
    for number in 1..=2 { db.kit_orders.put(("ann", number), order) }
  }).contains(rule)
}

test "only its customer withdraws a kit order, and only another agent answers it" {
  (user_id, is_agent) = each(("ann", false), ("ann", true), ("bo", false), ("mika", true))
  stamp = stamp_of(each(user_id, "aino"))
  stage = each(OrderStage.withdrawn(Moment.epoch()), :sent(stamp), :declined("No.", stamp))
  broken = broken_by(user_id, before: ordered(), is_agent: is_agent, db => {
    db.kit_orders.put(("ann", 1), order_at(stage))
  })

  is_fair = if stage is :withdrawn(_) {
    user_id == "ann"
  } else {
    user_id == "mika" and stamp.user_id == "mika"
  }

  expect if is_fair { broken == "" } else { broken.contains("ends once") }
}

test "a kit order is never reopened, answered again, readdressed or removed" {
  (sent, rule) = (order_at(:sent(stamp_of("mika"))), "ends once")
  stamp = stamp_of("aino")
  ended = ordered(each(OrderStage.withdrawn(Moment.epoch()), :sent(stamp), :declined("No.", stamp)))
  changed = each(sent, order_at(:waiting))
  expect broken_by("mika", before: ended, db => db.kit_orders.put(("ann", 1), changed))
    .contains(rule)
  expect broken_by("mika", before: ordered(), db => {
    db.kit_orders.put(("ann", 1), KitOrder { ..changed, address: "Torikatu 2, Oulu" })
  }).contains(rule)

  expect broken_by("ann", before: ordered(), db => db.kit_orders.remove(("ann", 1))).contains(rule)
}

test "a change to a kit order touches no ring or report" {
  is_ring = each(true, false)
  expect broken_by("ann", db => {
    db.kit_orders.put(("ann", 1), order_at(:waiting))
    if is_ring {
      set_stage(edit db, :requested(request_of(:exchange(10))))
    } else {
      force_cross_out(edit db, "ann")
    }
  }).contains("touches no ring")
}

fn note_by(author_id: Str, about: Str = "ann") -> Private<Note> {
  Private(about, Note { text: "Rang twice.", stamp: stamp_of(author_id) })
}

test "only another agent writes a note, and only its author changes it" {
  var start = sample()
  start.names.insert("ann", "Ann")
  start.notes.put(("ann", 1), note_by("aino"))
  rule = "writes a note"
  expect broken_by("mika", before: start, db => db.notes.put(("ann", 2), note_by("mika"))) == ""
  expect broken_by("aino", before: start, is_agent: true, db => db.notes.remove(("ann", 1))) == ""
  expect broken_by("mika", before: start, db => db.notes.remove(("ann", 1))).contains(rule)
  expect broken_by("bo", db => db.notes.put(("ann", 1), note_by("bo"))).contains(rule)
  expect broken_by("ann", is_agent: true, db => db.notes.put(("ann", 1), note_by("ann")))
    .contains(rule)

  mislabeled = each(note_by("aino"), note_by("mika", about: "bo"))
  expect broken_by("mika", db => db.notes.put(("ann", 1), mislabeled)).contains(rule)
}

test "a note is written in a file, which stays for as long as it has one" {
  var start = sample()
  start.names.insert("ann", "Ann")
  start.names.insert("bo", "Bo")
  start.notes.put(("ann", 1), note_by("aino"))
  rule = "written in a file"
  expect broken_by("mika", before: start, db => db.names.remove("ann")).contains(rule)
  expect broken_by("mika", before: start, db => db.names.remove("bo")) == ""
  expect broken_by("mika", db => db.notes.put(("cy", 1), note_by("mika", about: "cy")))
    .contains(rule)

  // A note that an earlier release lost holds nothing up.
  start.notes.put(("cy", 1), note_by("aino", about: "cy"))
  expect broken_by("mika", before: start, db => db.names.remove("bo")) == ""
}

test "the history is only added to, in the caller's own name" {
  event = Event { serial: "RING01", deed: :withdrew, stamp: stamp_of("ann") }
  var start = sample()
  start.history.put(("ann", 1), Event { ..event, deed: :removed })
  expect broken_by("ann", before: start, db => db.history.put(("ann", 2), event)) == ""
  expect broken_by("mika", before: start, db => db.history.put(("ann", 2), event))
    .contains("only added to")
  expect broken_by("ann", before: start, db => db.history.put(("ann", 1), event))
    .contains("only added to")
  expect broken_by("ann", before: start, db => db.history.remove(("ann", 1)))
    .contains("only added to")
}

test "a change to a ring, a report or a kit order adds to its customer's history" {
  (elsewhere, rule): (Str?, Str) = (each(none, "bo"), "adds to its customer's history")
  waiting = Stage.requested(request_of(:exchange(10)))
  expect broken_by("ann", recorded_for: elsewhere, db => set_stage(edit db, waiting)).contains(rule)
  expect broken_by("ann", recorded_for: elsewhere, db => force_cross_out(edit db, "ann"))
    .contains(rule)
  expect broken_by(
    "ann",
    before: mistaken(),
    recorded_for: elsewhere,
    db => db.rings.remove("RING01"),
  ).contains(rule)
  expect broken_by("ann", recorded_for: elsewhere, db => {
    db.kit_orders.put(("ann", 1), order_at(:waiting))
  }).contains(rule)
}

test "a customer adds only to their own history, and only up to 1,000 lines" {
  var start = sample()
  for number in 101..1_100 {
    start.history.put(("ann", number), Event {
      serial: "RING01",
      deed: :withdrew,
      stamp: stamp_of("ann"),
    })
  }

  expect broken_by("ann", before: start, _ => {}) == ""
  expect broken_by("bo", before: start, _ => {}).contains("their own history")

  start.history.put(("ann", 100), Event {
    serial: "RING01",
    deed: :withdrew,
    stamp: stamp_of("ann"),
  })

  expect broken_by("ann", before: start, is_agent: each(false, true), _ => {})
    .contains("1,000 lines")
  expect broken_by("mika", before: start, _ => {}) == ""
}

test "a full file takes one line for a withdrawal, and nothing along with it" {
  line = Event { serial: "RING01", deed: :withdrew, stamp: stamp_of("ann") }
  var start = asking(:exchange(10))
  for number in 1..=1_000 { start.history.put(("ann", number), line) }

  slip = each(
    "none",
    "no request",
    "still waiting",
    "another deed",
    "another line",
    "another ring",
    "a report",
  )

  if slip == "no request" { set_stage(edit start, :in_use) }
  broken = broken_by("ann", before: start, recorded_for: none, db => {
    if slip != "still waiting" { set_stage(edit db, :in_use) }
    db.history.put(("ann", 1_001), line)
    if slip == "another deed" {
      db.history.put(("ann", 1_001), Event { ..line, deed: :removed })
    }

    if slip == "another line" { db.history.put(("ann", 1_002), line) }
    if slip == "another ring" { db.rings.put("RING02", ring_of("ann", 9)) }
    if slip == "a report" { db.reports.put(("ann", 3), report_of(8, :loose)) }
  })

  expect if slip == "none" { broken == "" } else { broken.contains("1,000 lines") }
}

test "a full file takes one line for a kit order's withdrawal, and nothing along with it" {
  line = Event { serial: none, deed: :withdrew_order, stamp: stamp_of("ann") }
  slip = each("none", "still waiting", "a new order", "another deed", "another line")
  var start = if slip == "a new order" { sample() } else { ordered() }
  for number in 1..=1_000 { start.history.put(("ann", number), line) }

  broken = broken_by("ann", before: start, recorded_for: none, db => {
    is_waiting = slip == "still waiting" or slip == "a new order"
    db.kit_orders.put(
      ("ann", 1),
      order_at(if is_waiting { :waiting } else { :withdrawn(line.stamp.at) }),
    )
    db.history.put(("ann", 1_001), line)
    if slip == "another deed" {
      db.history.put(("ann", 1_001), Event { ..line, deed: :withdrew })
    }

    if slip == "another line" { db.history.put(("ann", 1_002), line) }
  })

  expect if slip == "none" { broken == "" } else { broken.contains("1,000 lines") }
}
