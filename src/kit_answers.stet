// An agent records that they've posted a sizing kit, or declines its order. Each passes the order
// as they saw it, so that they can't answer one that has replaced it.
import calls { Seen }
import server/backend { Staff, Tx }
import ./access
import ./history
import ./kit_orders { Order }
import ./letters
import ./records { KitOrder, OrderStage, Reason, Stamp }
import ./state { State }

// This very order is waiting, and it's from a customer other than the agent.
spec fn may_answer(db: State, agent_id: Str, customer_id: Str, seen: Order) -> Bool {
  kit_orders.is_waiting(db, customer_id, seen)
    and customer_id != agent_id
    and db.names.has(customer_id)
}

export mutation record_sent(
  staff: Staff,
  edit db: State,
  edit tx: Tx,
  id: Text,
  seen: Seen<Order>,
) {
  spec key = (id, seen.value.number)
  claim succeeds == may_answer(old db, tx.user_id, id, seen.value)
  claim if succeeds {
    db.kit_orders.row(key)?.stage is some(:sent(sent)) and sent.at == tx.now
  }

  claim if succeeds { letters.tells_of_saved_order(db, id, seen.value.number) }

  order = kit_orders.waiting_order(db, access.customer_to_handle(db, staff, tx, id), seen)
  stage = OrderStage.sent(Stamp(tx))
  db.kit_orders.put((id, seen.value.number), KitOrder { ..order, stage })
  history.record(edit db, tx, id, none, :sent_kit)
  letters.queue(edit tx, id, :kit_order(stage))
}

// The customer is shown the reason, and can order again.
export mutation decline(
  staff: Staff,
  edit db: State,
  edit tx: Tx,
  id: Text,
  seen: Seen<Order>,
  reason: Reason,
) {
  spec key = (id, seen.value.number)
  claim succeeds == may_answer(old db, tx.user_id, id, seen.value)
  claim if succeeds {
    db.kit_orders.row(key)?.stage is some(:declined(saved, _)) and saved == reason
  }

  claim if succeeds { letters.tells_of_saved_order(db, id, seen.value.number) }

  order = kit_orders.waiting_order(db, access.customer_to_handle(db, staff, tx, id), seen)
  stage = OrderStage.declined(reason, Stamp(tx))
  db.kit_orders.put((id, seen.value.number), KitOrder { ..order, stage })
  history.record(edit db, tx, id, none, :declined_order(reason))
  letters.queue(edit tx, id, :kit_order(stage))
}
