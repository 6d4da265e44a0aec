// A customer's latest kit order, with what an agent needs in order to answer it.
import calls { Seen }
import locale
import widgets/dialog
import widgets/toasts
import ../../src/customers { File }
import ../../src/kit_answers
import ../../src/kit_orders { Order, ShownOrder }
import ./order_summary { OrderSummary }

pub view KitOrderCard(id: Text, file: File, latest: ShownOrder) {
  live decision = calls.deciding_on(latest.order)

  // A dialog keeps to the order that it was opened for. It stays even if that stops waiting, so
  // that the agent is told why, since they may have posted the kit.
  var sending: Order? = none
  var declining: Order? = none

  // For an order that's been replaced, the server says what has become of it.
  fn seen(order: Order) -> Seen<Order> {
    if order == latest.order { return @decision.seen }

    // allow(unchecked-edit): this is the order as it was when the dialog opened
    Seen.of(order)
  }

  <article class="card stack" class.task={latest.standing is :waiting} aria-label="Sizing kit">
    <OrderSummary latest={latest}/>
    if not file.earlier_kits.is_empty() {
      days = file.earlier_kits.map(at => locale.moment_date(at))
      <p class="alert">
        if days.size == 1 { "An earlier kit was sent on " } else { "Earlier kits were sent on " }
        "{locale.list(days)}."
      </p>
    }
    if file.may_act and latest.standing is :waiting {
      <div class="row">
        <button class="primary" on.click={@sending = latest.order}>"Record the kit as sent"</button>
        <button on.click={@declining = latest.order}>"Decline the order…"</button>
      </div>
    }
    if @sending is some(order) {
      <SentDialog id={id} seen={seen(order)} on.close={@sending = none}/>
    }
    if @declining is some(order) {
      <DeclineDialog id={id} seen={seen(order)} on.close={@declining = none}/>
    }
  </article>
}

view SentDialog(id: Text, seen: Seen<Order>, on.close) {
  <dialog.AlertDialog aria-label="Record the kit as sent" on.close={on.close()}>
    <form
      on.submit={
        await Server.kit_answers.record_sent(id, seen)
        toasts.show("Recorded as sent", kind: :success)
        on.close()
      }
    >
      <hgroup>
        <h2>"Have you posted a kit to this address?"</h2>
        <p>"The customer will be told that it's on its way. This can't be undone."</p>
      </hgroup>
      <blockquote>{seen.value.address}</blockquote>
      <footer>
        <button type="button" on.click={on.close()}>"Cancel"</button>
        <button class="primary">"It's posted"</button>
      </footer>
    </form>
  </dialog.AlertDialog>
}

view DeclineDialog(id: Text, seen: Seen<Order>, on.close) {
  <dialog.Dialog aria-label="Decline this order" on.close={on.close()}>
    <form
      on.submit={
        await Server.kit_answers.decline(id, seen, form)
        toasts.show("Declined")
        on.close()
      }
    >
      <hgroup>
        <h2>"Decline this order"</h2>
        <p>"The customer will read your reason, and can order again."</p>
      </hgroup>
      <blockquote>{seen.value.address}</blockquote>
      <div><label>"Reason" <textarea name="reason" required autofocus></textarea></label></div>
      <footer>
        <button type="button" on.click={on.close()}>"Cancel"</button>
        <button class="danger">"Decline"</button>
      </footer>
    </form>
  </dialog.Dialog>
}
