// The agents' shared trays, which hold every request from when it's made until its ring is back,
// and any refund is paid, and every kit order that's waiting.
import fields
import time
import extra/data_table { Query, ServerPage }
import extra/text_order
import server/backend { Now, Staff }
import ../share/advice { Remedy }
import ../share/fingers { Finger }
import ./access
import ./account
import ./deadlines
import ./records { KitOrder, Ring, Tray }
import ./search { Search }
import ./state { State }

pub data Counts {
  to_answer: Int,
  to_come_back: Int,
  overdue: Int,
  to_pay: Int,
  kits_to_send: Int,
  exchanged: Int,
  refunded: Int,
}

export query counts(staff: Staff, db: State, now: Now) -> Counts {
  today = deadlines.today(now)
  away = access.rings_in(db, staff, :to_come_back)
  closed = access.rings_in(db, staff, :closed)
  refunded = closed.count(((_, ring)) => ring.approval()?.request.remedy == :refund)
  Counts {
    to_answer: access.rings_in(db, staff, :to_answer).size,
    to_come_back: away.size,
    overdue: away.count(((_, ring)) => ring.approval()?.is_overdue(today) == true),
    to_pay: access.rings_in(db, staff, :to_pay).size,
    kits_to_send: access.kits_to_send(db, staff).size,
    exchanged: closed.size - refunded,
    refunded,
  }
}

pub type Status = ready | outdated | your_own | expected | overdue | unpaid | exchanged | refunded

// What a case about a ring is for.
pub data Deal { ring_size: Int, finger: Finger, remedy: Remedy, return_due: time.Date? }

// `since` is when the case came into its tray. A kit order has no serial number and no deal.
pub data Case {
  customer_id: Text,
  customer: Text,
  serial: Text?,
  deal: Deal?,
  since: Moment,
  status: Status,
}

pub Case is fields.Fields

// Unless the query says otherwise, whoever has waited longest is first, but the closed tray begins
// with the latest.
export query cases(
  staff: Staff,
  db: State,
  now: Now,
  tray: Tray,
  query: Query,
) -> ServerPage<Case> {
  (wanted, today) = (Search(query), deadlines.today(now))
  var found = if tray is :kits_to_send {
    access.kits_to_send(db, staff).map(((key, order)) => order_case(db, staff, key.0, order))
  } else {
    access.rings_in(db, staff, tray)
      .filter_map(((serial, ring)) => case_of(db, staff, today, serial, ring))
  }

  found.retain(it => wanted.finds(it.customer, it.serial else ""))

  order = query.order(if tray is :closed { "-since" } else { "since" })
  found.sort_by(it => it.since)
  if order.field == "customer" { text_order.sort_by(edit found, it => it.customer) }
  if order.is_descending { found.reverse() }

  // This reads all of a customer's reports for each request, so it's left until there are few.
  var page = query.page_of(found)
  for edit row in page.rows {
    if row.serial is some(serial) and is_outdated(db, serial) { row.status = :outdated }
  }

  page
}

fn is_outdated(db: State, serial: Str) -> Bool {
  ring = db.rings.get(serial) else panic("a case's ring is saved")
  ring.stage is :requested(request)
    and not db.choices_for(serial, ring, request.finger).has(request.remedy)
}

fn case_of(db: State, staff: Staff, today: time.Date, serial: Str, ring: Ring) -> Case? {
  (request, since) = match ring.stage {
    :requested(waiting) => (waiting, waiting.at)
    :approved(approval) => (approval.request, approval.stamp.at)
    :returned(approval, stamp) | :paid(approval, _, stamp) => (approval.request, stamp.at)
    else => return none
  }

  Case {
    serial,
    customer_id: ring.owner_id,
    customer: account.name_of(db, ring.owner_id),
    deal: Deal {
      ring_size: ring.size,
      finger: request.finger,
      remedy: request.remedy,
      return_due: ring.approval()?.return_due,
    },
    since,
    status: match ring.stage {
      :approved(approval) => if approval.is_overdue(today) { :overdue } else { :expected }
      :returned(_, _) => if request.remedy is :refund { :unpaid } else { :exchanged }
      :paid(_, _, _) => :refunded
      else => if access.may_act_for(staff, ring.owner_id) { :ready } else { :your_own }
    },
  }
}

fn order_case(db: State, staff: Staff, customer_id: Str, order: KitOrder) -> Case {
  Case {
    customer_id,
    customer: account.name_of(db, customer_id),
    serial: none,
    deal: none,
    since: order.at,
    status: if access.may_act_for(staff, customer_id) { :ready } else { :your_own },
  }
}
