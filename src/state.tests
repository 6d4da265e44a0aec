// These tests break each rule in `State.rules` on purpose. The mutations never do, so nothing else
// would notice if a rule were weakened or removed. The same works for a rule that you add.
import ../share/catalog { RingSize }
import ../share/sizing { Fit }
import ./records { Request, Stage, Stamp }

// Returns whether the rules let `user_id` make this edit, starting from a State in which Ann has
// one ring, of size 8, which was tight on her left index finger.
fn is_allowed(user_id: Str, role: Int = 0, make_edit: fn(edit State)) -> Bool {
  var before = State {}
  before.rings.insert("RING01", ring_of("ann", 8))
  before.reports.insert(("ann", 1), report_of(8, :tight))
  var after = copy before, tx = saved_state.fake_tx(user_id, Moment.epoch(), role)
  make_edit(edit after)
  saved_state.run_rules(before, after, edit tx)
  tx.broken_rule is none  // It's an Error, whose text() is the rule's message, or else its name.
}

test "only staff can set someone else's name" {
  expect is_allowed("ann", current => current.names.put("ann", "Ann"))
  expect not is_allowed("bo", current => current.names.put("ann", "Ann"))
  expect is_allowed("bo", Role.agent.rank(), current => current.names.put("ann", "Ann"))
}

fn ring_of(owner_id: Str, size: RingSize) -> Ring {
  Ring { owner_id, size, finish: :silver, added_at: Moment.epoch() }
}

test "a ring's owner and size never change" {
  expect is_allowed("ann", current => current.rings.put("RING02", ring_of("ann", 9)))
  expect not is_allowed("ann", current => current.rings.put("RING01", ring_of("ann", 9)))
  expect not is_allowed("bo", current => current.rings.put("RING01", ring_of("bo", 8)))
}

fn report_of(size: RingSize, fit: Fit) -> Report {
  Report { serial: "RING01", trial: Trial { finger: :left_index, size, fit }, at: Moment.epoch() }
}

fn stamp_of(user_id: Str) -> Stamp { Stamp { user_id, at: Moment.epoch() } }

test "a report is made by its customer, and can only be crossed out" {
  crossed_out = Report { ..report_of(8, :tight), crossed_out: stamp_of("ann") }
  expect is_allowed("ann", current => current.reports.put(("ann", 1), crossed_out))
  expect is_allowed("ann", current => current.reports.put(("ann", 2), report_of(8, :loose)))
  expect not is_allowed("bo", current => current.reports.put(("ann", 2), report_of(8, :loose)))
  expect not is_allowed("ann", current => current.reports.put(("ann", 1), report_of(8, :loose)))
  expect not is_allowed("ann", current => current.reports.remove(("ann", 1)))
}

fn request_of(remedy: Remedy) -> Request {
  Request { finger: :left_index, remedy, message: "", at: Moment.epoch() }
}

fn set_stage(edit current: State, stage: Stage) {
  current.rings.put("RING01", Ring { ..ring_of("ann", 8), stage })
}

test "only a ring's owner can ask for an exchange or a refund" {
  asking = Stage.requested(request_of(:exchange(11)))
  expect is_allowed("ann", current => set_stage(edit current, asking))
  expect not is_allowed("bo", Role.agent.rank(), current => set_stage(edit current, asking))
}
