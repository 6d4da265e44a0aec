// The agents' shared trays, which hold every request from when it's made until its ring is back,
// and any refund is paid, and every kit order that's waiting.
import fields
import time
import extra/data_table { Query, ServerPage }
import extra/text_order
import server/backend { Now, Staff }
import ../share/advice { Remedy }
import ../share/fingers { Finger }
import ./access
import ./account
import ./deadlines
import ./records { KitOrder, Ring, Tray }
import ./search { Search }
import ./state { State }

pub data Counts {
  to_answer: Int,
  to_come_back: Int,
  overdue: Int,
  to_pay: Int,
  kits_to_send: Int,
  exchanged: Int,
  refunded: Int,
}

export query counts(staff: Staff, db: State, now: Now) -> Counts {
  today = deadlines.today(now)
  away = access.rings_in(db, staff, :to_come_back)
  closed = access.rings_in(db, staff, :closed)
  refunded = closed.count(((_, ring)) => ring.approval()?.request.remedy == :refund)
  Counts {
    to_answer: access.rings_in(db, staff, :to_answer).size,
    to_come_back: away.size,
    overdue: away.count(((_, ring)) => ring.approval()?.is_overdue(today) == true),
    to_pay: access.rings_in(db, staff, :to_pay).size,
    kits_to_send: access.kits_to_send(db, staff).size,
    exchanged: closed.size - refunded,
    refunded,
  }
}

pub type Status = ready | outdated | your_own | expected | overdue | unpaid | exchanged | refunded

// The ring that a case is about, and what's been asked for in its place.
pub data Deal {
  serial: Text,
  ring_size: Int,
  finger: Finger,
  remedy: Remedy,
  return_due: time.Date?,
}

// `since` is when the case came into its tray. A kit order has no deal.
pub data Case { customer_id: Text, customer: Text, deal: Deal?, since: Moment, status: Status }

pub Case is fields.Fields

export query cases(
  staff: Staff,
  db: State,
  now: Now,
  tray: Tray,
  query: Query,
) -> ServerPage<Case> {
  var page = find_page(cases_in(db, staff, deadlines.today(now), tray), tray, query)

  // This reads all of a customer's reports for each request, so it's left until there are few.
  for edit row in page.rows {
    if is_outdated(db, row) { row.status = :outdated }
  }

  page
}

// Unless the query says otherwise, whoever has waited longest is first, but the closed tray begins
// with the latest.
fn find_page(take found: List<Case>, tray: Tray, query: Query) -> ServerPage<Case> {
  wanted = Search(query)
  found.retain(it => wanted.finds(it.customer, it.deal?.serial else ""))

  order = query.order(if tray is :closed { "-since" } else { "since" })
  found.sort_by(it => it.since)
  if order.field == "customer" { text_order.sort_by(edit found, it => it.customer) }
  if order.is_descending { found.reverse() }
  query.page_of(found)
}

fn is_outdated(db: State, row: Case) -> Bool {
  deal = row.deal else return false
  ring = db.rings.get(deal.serial) else panic("a case's ring is saved")
  ring.stage is :requested(request)
    and not db.choices_for(deal.serial, ring, request.finger).has(request.remedy)
}

// None of these is marked as outdated yet.
fn cases_in(db: State, staff: Staff, today: time.Date, tray: Tray) -> List<Case> {
  if tray is :kits_to_send {
    access.kits_to_send(db, staff).map(((key, order)) => order_case(db, staff, key.0, order))
  } else {
    access.rings_in(db, staff, tray)
      .filter_map(((serial, ring)) => ring_case(db, staff, today, serial, ring))
  }
}

fn ring_case(db: State, staff: Staff, today: time.Date, serial: Str, ring: Ring) -> Case? {
  (request, since, status) = match ring.stage {
    :in_use | :declined(_, _) => return none
    :requested(waiting) => (waiting, waiting.at, waiting_status(staff, ring.owner_id))
    :approved(approval) => (
      approval.request,
      approval.stamp.at,
      if approval.is_overdue(today) { Status.overdue } else { :expected },
    )
    :returned(approval, arrival) => (
      approval.request,
      arrival.at,
      if approval.request.remedy is :refund { Status.unpaid } else { :exchanged },
    )
    :paid(approval, _, payment) => (approval.request, payment.at, Status.refunded)
  }

  Case {
    customer_id: ring.owner_id,
    customer: account.name_of(db, ring.owner_id),
    deal: Deal {
      serial,
      ring_size: ring.size,
      finger: request.finger,
      remedy: request.remedy,
      return_due: ring.approval()?.return_due,
    },
    since,
    status,
  }
}

fn order_case(db: State, staff: Staff, customer_id: Str, order: KitOrder) -> Case {
  Case {
    customer_id,
    customer: account.name_of(db, customer_id),
    deal: none,
    since: order.at,
    status: waiting_status(staff, customer_id),
  }
}

// For a request or a kit order that hasn't been answered.
fn waiting_status(staff: Staff, customer_id: Str) -> Status {
  if access.may_act_for(staff, customer_id) { :ready } else { :your_own }
}
