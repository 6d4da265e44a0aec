// A customer's latest kit order, with what an agent needs in order to answer it.
import calls { Seen }
import locale
import widgets/toasts
import ../../src/customers { File }
import ../../src/kit_answers
import ../../src/kit_orders { Order, ShownOrder }
import ./answer_dialogs { DeclineDialog, RecordDialog }
import ./order_summary { OrderSummary }

pub view KitOrderCard(id: Text, file: File, latest: ShownOrder) {
  live decision = calls.deciding_on(latest.order)

  // If the order changes, a dialog keeps to the one that it was opened for, however often it's
  // pressed. If that stops waiting, the dialog stays, so that the agent is told why, since they may
  // have posted the kit.
  var sending: Order? = none
  var declining: Order? = none

  // For an order that's been replaced, the server says what has become of it.
  fn seen(order: Order) -> Seen<Order> {
    if order == latest.order { return @decision.seen }

    // allow(unchecked-edit): this is the order as it was when the dialog opened
    Seen.of(order)
  }

  <article class="card stack" class.task={latest.standing is :waiting} aria-label="Sizing kit">
    <OrderSummary latest={latest}/>
    if not file.earlier_kits.is_empty() {
      days = file.earlier_kits.map(at => locale.moment_date(at))
      <p class="alert">
        if days.size == 1 { "An earlier kit was sent on " } else { "Earlier kits were sent on " }
        "{locale.list(days)}."
      </p>
    }
    if file.may_act and latest.standing is :waiting {
      <div class="row">
        <button class="primary" on.click={@sending = latest.order}>"Record the kit as sent"</button>
        <button on.click={@declining = latest.order}>"Decline the order…"</button>
      </div>
    }
    if @sending is some(order) {
      <RecordDialog
        label="Record the kit as sent"
        question="Have you posted a kit to this address?"
        consequence="The customer will be told that it's on its way."
        accept="It's posted"
        address={order.address}
        on.record={
          await Server.kit_answers.record_sent(id, seen(order))
          toasts.show("Recorded as sent", kind: :success)
          if @sending == order { @sending = none }
        }
        on.close={@sending = none}
      />
    }
    if @declining is some(order) {
      <DeclineDialog
        title="Decline this order"
        consequence="The customer will read your reason, and can order again."
        address={order.address}
        on.decline={
          await Server.kit_answers.decline(id, seen(order), value)
          toasts.show("Declined")
          if @declining == order { @declining = none }
        }
        on.close={@declining = none}
      />
    }
  </article>
}
