// What a change to the saved data may do. Each rule compares the State before and after one.
// `State.rules` runs them in this order, under the same headings, apart from the one about serial
// numbers, which `State.invariants` runs. They repeat the calls' checks on purpose, in order to
// check them, so don't merge the two.
import server/backend { Tx }
import server/private_rows { Private }
import ../share/catalog { largest_size, smallest_size }
import ../share/fingers { Finger }
import ./records { Approval, Event, KitOrder, Note, Report, Ring }
import ./roles { Role }
import ./state { State }

// ## What several rules use

// The caller is an agent or an admin, and isn't this customer.
fn is_agent_for(customer_id: Str, tx: Tx) -> Bool {
  tx.role >= Role.agent.rank() and tx.user_id != customer_id
}

// Tests each approval that the change has made, beside its ring as that was before.
fn all_new_approvals(before: State, after: State, test: fn(Str, Ring, Approval) -> Bool) -> Bool {
  after.rings.all_changes(before.rings, (serial, old_ring, new_ring) => {
    approval = new_ring?.approval() else return true
    was = old_ring else return false
    was.approval() is not none or test(serial, was, approval)
  })
}

// This reads the saved reports itself, and shares no code with share/sizing.stet, which it checks.
pub fn is_ruled_out(reports: [Report], finger: Finger, size: Int) -> Bool {
  reports.any(report => {
    report.crossed_out is none and report.trial.finger == finger and match report.trial.fit {
      :tight => size <= report.trial.size
      :loose => size >= report.trial.size
      :both => true
      :good => false
    }
  })
}

pub fn is_every_size_ruled_out(reports: [Report], finger: Finger) -> Bool {
  claim result == every size in smallest_size..=largest_size { is_ruled_out(reports, finger, size) }

  for size in smallest_size..=largest_size {
    if not is_ruled_out(reports, finger, size) { return false }
  }

  true
}

// ## Names

pub fn staff_set_others_names(before: State, after: State, tx: Tx) -> Bool {
  after.names.all_changes(before.names, (member_id, _, _) => member_id == tx.user_id)
    or tx.role >= Role.agent.rank()
}

// ## A ring's details

// A ring that could be saved under two spellings could be exchanged under each. This doesn't use
// serials.Serial, so that loosening that type doesn't loosen the rule.
pub fn serials_have_one_spelling(before: State, after: State) -> Bool {
  after.rings.all_changes(before.rings, (serial, old_ring, _) => {
    old_ring is not none
      or (6 <= serial.size <= 16 and serial.bytes.all(byte => byte is 'A'..='Z' | '0'..='9'))
  })
}

pub fn rings_stay_the_same(before: State, after: State) -> Bool {
  after.rings.all_changes(before.rings, (_, old_ring, new_ring) => {
    (some(was), some(now)) = (old_ring, new_ring) else return true
    now == Ring { ..was, stage: now.stage }
  })
}

// ## Reports

pub fn reports_are_kept(before: State, after: State, tx: Tx) -> Bool {
  after.reports.all_changes(before.reports, (key, old_report, new_report) => {
    now = new_report else return false
    was = old_report else return key.0 == tx.user_id
    (key.0 == tx.user_id or is_agent_for(key.0, tx))
      and was.crossed_out is none
      and now == Report { ..was, crossed_out: now.crossed_out }
  })
}

pub fn reports_are_on_own_rings(before: State, after: State) -> Bool {
  after.reports.all_changes(before.reports, (key, old_report, new_report) => {
    (none, some(report)) = (old_report, new_report) else return true
    serial = report.serial else return report.trial.source is :kit
    ring = after.rings.get(serial) else return false
    report.trial.source is :ring
      and ring.owner_id == key.0
      and ring.size == report.trial.size
      and ring.approval() is none
  })
}

// Otherwise a customer could take back the report that an exchange was given for, and be offered a
// size that they've already found wrong.
pub fn agents_cross_out_settled_reports(before: State, after: State, tx: Tx) -> Bool {
  after.reports.all_changes(before.reports, (key, _, new_report) => {
    report = new_report else return true
    stamp = report.crossed_out else return true
    is_settled = match report.serial {
      some(serial) => before.rings.get(serial)?.approval() is not none
      none => before.rings.all_with_key(it => it.owner, key.0).values().any(ring => {
        approval = ring.approval() else return false
        approval.request.finger == report.trial.finger and key.1 <= approval.last_report
      })
    }

    stamp.user_id == tx.user_id and (not is_settled or is_agent_for(key.0, tx))
  })
}

// ## Requests

pub fn owners_make_requests(before: State, after: State, tx: Tx) -> Bool {
  after.rings.all_changes(before.rings, (_, _, new_ring) => {
    ring = new_ring else return true
    ring.stage is not :requested(_) or ring.owner_id == tx.user_id
  })
}

pub fn owners_withdraw_requests(before: State, after: State, tx: Tx) -> Bool {
  after.rings.all_changes(before.rings, (_, old_ring, new_ring) => {
    (some(was), some(now)) = (old_ring, new_ring) else return true
    was.stage is not :requested(_) or now.stage is not :in_use or was.owner_id == tx.user_id
  })
}

pub fn agents_decline_what_was_asked(before: State, after: State, tx: Tx) -> Bool {
  after.rings.all_changes(before.rings, (_, old_ring, new_ring) => {
    some(:declined(request, _)) = new_ring?.stage else return true
    was = old_ring else return false
    new_ring?.stage == was.stage
      or (was.stage == :requested(request) and is_agent_for(was.owner_id, tx))
  })
}

// ## Approvals

// A ring has room for one approval. So it can lead to a second only if that's changed or cleared,
// or if the ring is removed and then registered again.
pub fn approvals_are_final(before: State, after: State) -> Bool {
  after.rings.all_changes(before.rings, (_, old_ring, new_ring) => {
    approval = old_ring?.approval() else return true
    new_ring?.approval() == approval
  })
}

pub fn agents_approve_what_was_asked(before: State, after: State, tx: Tx) -> Bool {
  all_new_approvals(before, after, (_, ring, approval) => {
    ring.stage == :requested(approval.request)
      and is_agent_for(ring.owner_id, tx)
      and approval.stamp.user_id == tx.user_id
  })
}

pub fn approvals_can_help(before: State, after: State) -> Bool {
  all_new_approvals(before, after, (_, ring, approval) => {
    reports = after.reports.all().under(ring.owner_id).values()
    finger = approval.request.finger
    match approval.request.remedy {
      :exchange(size) => not is_ruled_out(reports, finger, size)
      :refund => is_every_size_ruled_out(reports, finger)
    }
  })
}

// An approval settles its ring's reports. So this keeps a customer from being offered a size that
// they've sent back, whatever becomes of their other rings.
pub fn approvals_rest_on_own_reports(before: State, after: State) -> Bool {
  all_new_approvals(before, after, (serial, ring, approval) => {
    reports = after.reports.all().under(ring.owner_id).values()
    is_ruled_out(reports.filter(it => it.serial == serial), approval.request.finger, ring.size)
  })
}

// So every kit report that an approval has counted is settled by it.
pub fn approvals_cover_earlier_reports(before: State, after: State) -> Bool {
  all_new_approvals(before, after, (_, ring, approval) => {
    after.reports.all().under(ring.owner_id).keys().all(key => key.1 <= approval.last_report)
  })
}

// `approvals_can_help` allows any size that can fit. This allows only the suggested one and the
// neighboring one, both when it's asked for and when it's approved.
pub fn remedies_are_on_offer(before: State, after: State) -> Bool {
  after.rings.all_changes(before.rings, (serial, old_ring, new_ring) => {
    ring = new_ring else return true
    if old_ring?.stage == ring.stage { return true }
    request = match ring.stage {
      :requested(waiting) => waiting
      :approved(approval) => approval.request
      else => return true
    }

    after.choices_for(serial, ring, request.finger).has(request.remedy)
  })
}

// ## Where a ring comes from

// An exchange adds the ring that it names, and a refund names none.
pub fn exchanges_send_one_ring(before: State, after: State) -> Bool {
  all_new_approvals(before, after, (serial, ring, approval) => {
    :exchange(size) = approval.request.remedy else return approval.replacement is none
    new_serial = approval.replacement else return false
    sent = after.rings.get(new_serial) else return false
    not before.rings.has(new_serial)
      and sent.replaces == serial
      and sent.owner_id == ring.owner_id
      and sent.size == size
      and sent.finish == ring.finish
  })
}

pub fn replacements_are_approved(before: State, after: State) -> Bool {
  after.rings.all_changes(before.rings, (serial, old_ring, new_ring) => {
    if old_ring is not none { return true }
    replaced = new_ring?.replaces else return true
    after.rings.get(replaced)?.approval()?.replacement == serial
  })
}

// This leaves replacements to the two rules above.
pub fn customers_register_own_rings(before: State, after: State, tx: Tx) -> Bool {
  after.rings.all_changes(before.rings, (_, old_ring, new_ring) => {
    (none, some(ring)) = (old_ring, new_ring) else return true
    ring.replaces is not none or ring.owner_id == tx.user_id
  })
}

// ## Returns and payments

pub fn agents_record_returns_once(before: State, after: State, tx: Tx) -> Bool {
  after.rings.all_changes(before.rings, (_, old_ring, new_ring) => {
    match (old_ring?.stage, new_ring?.stage) {
      (some(:returned(_, was)), some(:paid(_, now, _))) => now == was
      (some(:returned(_, _)), _) => new_ring?.stage == old_ring?.stage
      (some(:approved(_)), some(:returned(_, stamp))) =>
        new_ring is some(ring) and is_agent_for(ring.owner_id, tx) and stamp.user_id == tx.user_id
      (_, new_stage) => new_stage is not some(:returned(_, _))
    }
  })
}

pub fn agents_record_payments_once(before: State, after: State, tx: Tx) -> Bool {
  after.rings.all_changes(before.rings, (_, old_ring, new_ring) => {
    match (old_ring?.stage, new_ring?.stage) {
      (some(:paid(_, _, _)), _) => new_ring?.stage == old_ring?.stage
      (some(:returned(approval, _)), some(:paid(_, _, stamp))) => approval.request.remedy is :refund
        and new_ring is some(ring)
        and is_agent_for(ring.owner_id, tx)
        and stamp.user_id == tx.user_id
      (_, new_stage) => new_stage is not some(:paid(_, _, _))
    }
  })
}

// ## Removing a ring

pub fn only_mistakes_are_removed(before: State, after: State, tx: Tx) -> Bool {
  after.rings.all_changes(before.rings, (_, old_ring, new_ring) => {
    (some(ring), none) = (old_ring, new_ring) else return true
    ring.replaces is none and (ring.owner_id == tx.user_id or is_agent_for(ring.owner_id, tx))
  })
}

// Its request would go unanswered, and its reports would rule out sizes with no ring behind them.
pub fn rings_with_open_records_stay(before: State, after: State) -> Bool {
  after.rings.all_changes(before.rings, (serial, old_ring, new_ring) => {
    (some(ring), none) = (old_ring, new_ring) else return true
    reports = after.reports.all().under(ring.owner_id).values()
    ring.stage is not :requested(_)
      and reports.all(report => report.serial != serial or report.crossed_out is not none)
  })
}

// ## Kit orders

pub fn customers_order_one_kit_at_a_time(before: State, after: State, tx: Tx) -> Bool {
  after.kit_orders.all_changes(before.kit_orders, (key, old_order, new_order) => {
    (none, some(order)) = (old_order, new_order) else return true
    key.0 == tx.user_id
      and order.stage is :waiting
      and before.kit_orders.all().under(key.0).values().all(it => it.stage is not :waiting)
      and after.kit_orders.all_changes(before.kit_orders, (changed, _, _) => changed == key)
  })
}

pub fn kit_orders_end_once(before: State, after: State, tx: Tx) -> Bool {
  after.kit_orders.all_changes(before.kit_orders, (key, old_order, new_order) => {
    was = old_order else return true
    now = new_order else return false
    was.stage is :waiting and now == KitOrder { ..was, stage: now.stage } and match now.stage {
      :waiting => true
      :withdrawn(_) => key.0 == tx.user_id
      :sent(stamp) | :declined(_, stamp) => is_agent_for(key.0, tx) and stamp.user_id == tx.user_id
    }
  })
}

pub fn kit_orders_stand_alone(before: State, after: State) -> Bool {
  after.kit_orders.all_changes(before.kit_orders, (_, _, _) => {
    after.rings.all_changes(before.rings, (_, _, _) => false)
      and after.reports.all_changes(before.reports, (_, _, _) => false)
  })
}

// ## Notes

pub fn authors_change_notes(before: State, after: State, tx: Tx) -> Bool {
  after.notes.all_changes(before.notes, (key, old_note, new_note) => {
    is_agent_for(key.0, tx)
      and is_callers_note(old_note, key.0, tx)
      and is_callers_note(new_note, key.0, tx)
  })
}

fn is_callers_note(stored: Private<Note>?, customer_id: Str, tx: Tx) -> Bool {
  note = stored else return true
  note.read(private_rows.read_as(customer_id))?.stamp.user_id == tx.user_id
}

// The agents read notes in a customer's file, which opens only while that customer has a name.
pub fn notes_stay_in_a_file(before: State, after: State) -> Bool {
  after.notes.all_changes(before.notes, (key, _, note) => note is none or after.names.has(key.0))
    and after.names.all_changes(before.names, (id, _, name) => {
      name is not none or after.notes.count_under(id) == 0
    })
}

// ## The history

pub fn history_only_grows(before: State, after: State, tx: Tx) -> Bool {
  after.history.all_changes(before.history, (_, old_event, new_event) => {
    old_event is none and new_event?.stamp.user_id == tx.user_id
  })
}

pub fn deeds_reach_the_history(before: State, after: State) -> Bool {
  rings_are_recorded = after.rings.all_changes(before.rings, (_, old_ring, new_ring) => {
    owner_id = new_ring?.owner_id else old_ring?.owner_id else return true
    has_new_event(before, after, owner_id)
  })

  rings_are_recorded
    and after.reports.all_changes(
      before.reports,
      (key, _, _) => has_new_event(before, after, key.0),
    )
    and after.kit_orders.all_changes(
      before.kit_orders,
      (key, _, _) => has_new_event(before, after, key.0),
    )
}

fn has_new_event(before: State, after: State, customer_id: Str) -> Bool {
  after.history.count_under(customer_id) > before.history.count_under(customer_id)
}

// Anyone can join, and nothing in a file is ever freed. Each change to a ring, a report or a kit
// order adds a line, so this limits those too.
pub fn customers_add_within_limit(before: State, after: State, tx: Tx) -> Bool {
  after.history.all_changes(before.history, (key, _, new_event) => {
    if key.0 != tx.user_id { return is_agent_for(key.0, tx) }
    after.history.count_under(key.0) <= 1_000
      or (new_event is some(event) and only_withdraws(before, after, key.0, event))
      or (new_event?.deed == :withdrew_order and only_withdraws_order(before, after, key.0))
  })
}

// The change withdraws a waiting request, adds this one line about it, and touches no other ring
// or report.
fn only_withdraws(before: State, after: State, customer_id: Str, event: Event) -> Bool {
  serial = event.serial else return false
  event.deed is :withdrew
    and before.rings.get(serial)?.stage is some(:requested(_))
    and after.rings.get(serial)?.stage == :in_use
    and after.history.count_under(customer_id) == before.history.count_under(customer_id) + 1
    and after.rings.all_changes(before.rings, (changed, _, _) => changed == serial)
    and after.reports.all_changes(before.reports, (_, _, _) => false)
}

// The change withdraws a kit order, does nothing else to any order, and adds just one line.
fn only_withdraws_order(before: State, after: State, customer_id: Str) -> Bool {
  touches_an_order = not after.kit_orders.all_changes(before.kit_orders, (_, _, _) => false)
  touches_an_order
    and after.history.count_under(customer_id) == before.history.count_under(customer_id) + 1
    and after.kit_orders.all_changes(before.kit_orders, (_, _, new_order) => {
      new_order?.stage is some(:withdrawn(_))
    })
}
