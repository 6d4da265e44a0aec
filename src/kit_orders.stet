// A customer orders the sizing kit, or changes their mind.
import calls { Seen }
import server/backend { Tx, User }
import ./access { Customer }
import ./history
import ./records { Address, KitOrder }
import ./state { State }

// Which order someone saw. None of this ever changes, and a customer's numbers aren't used twice.
pub data Order { number: Int, address: Text, at: Moment }

pub type Standing = waiting | withdrawn(Moment) | sent(Moment) | declined(Text, Moment)

pub data ShownOrder { order: Order, standing: Standing }

pub fn latest_for(db: State, customer: Customer) -> ShownOrder? {
  orders = access.kit_orders(db, customer)
  (number, saved) = try orders.last()
  ShownOrder {
    order: Order { number, address: saved.address, at: saved.at },
    standing: match saved.stage {
      :waiting => :waiting
      :withdrawn(at) => :withdrawn(at)
      :sent(stamp) => :sent(stamp.at)
      :declined(reason, stamp) => :declined(reason, stamp.at)
    },
  }
}

// When each kit was sent, oldest first, leaving out the latest order's.
pub fn earlier_kits_for(db: State, customer: Customer) -> List<Moment> {
  var orders = access.kit_orders(db, customer)
  _ = orders.pop()
  orders.filter_map(((_, order)) => if order.stage is :sent(stamp) { some(stamp.at) } else { none })
}

export query my_latest(user: User, db: State) -> ShownOrder? {
  claim if succeeds and result is some(shown) {
    db.kit_orders.row((user.id, shown.order.number))?.address == shown.order.address
  }

  latest_for(db, access.themselves(user))
}

export mutation place(user: User, edit db: State, edit tx: Tx, address: Address) {
  spec earlier = old db.kit_orders.all().under(user.id).values()
  claim succeeds
    == ((every order in earlier { order.stage is not :waiting })
      and history.has_room(old db, old tx, user.id))
  claim if succeeds {
    db.kit_orders.row((user.id, earlier.size + 1)) == KitOrder { address, at: tx.now }
  }

  orders = db.kit_orders.all().under(user.id).values()
  if orders.any(order => order.stage is :waiting) {
    fail calls.invalid(
      "You already have an order waiting. To change its address, withdraw it first."
    )
  }

  db.kit_orders.insert((user.id, orders.size + 1), KitOrder { address, at: tx.now })
  history.record(edit db, tx, user.id, none, :ordered_kit)
}

// This very order of the customer's is waiting.
pub spec fn is_waiting(db: State, customer_id: Str, seen: Order) -> Bool {
  db.kit_orders.row((customer_id, seen.number)) is some(saved)
    and saved.stage is :waiting
    and saved.address == seen.address
    and saved.at == seen.at
}

export mutation withdraw(user: User, edit db: State, edit tx: Tx, seen: Seen<Order>) {
  spec key = (user.id, seen.value.number)
  claim succeeds == is_waiting(old db, user.id, seen.value)
  claim if succeeds { db.kit_orders.row(key)?.stage == :withdrawn(tx.now) }

  order = waiting_order(db, access.themselves(user), seen)
  db.kit_orders.put((user.id, seen.value.number), KitOrder { ..order, stage: :withdrawn(tx.now) })
  history.record_even_if_full(edit db, tx, user.id, none, :withdrew_order)
}

// Returns the order that was seen if it's still waiting, or else says what has become of it.
pub fn waiting_order(db: State, customer: Customer, seen: Seen<Order>) -> KitOrder {
  number = seen.value.number
  order = access.kit_order(db, customer, number)
  seen.check_unchanged(Order { number, address: order.address, at: order.at })
  match order.stage {
    :waiting => order
    :withdrawn(_) => fail calls.invalid("That order has been withdrawn.")
    :sent(_) => fail calls.invalid("That order has already been recorded as sent.")
    :declined(_, _) => fail calls.invalid("That order has already been declined.")
  }
}
