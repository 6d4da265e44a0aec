// Where a customer orders the sizing kit, and sees how their latest order stands.
import calls
import widgets/dialog
import ../../src/kit_orders { Order, ShownOrder }
import ./order_summary { OrderSummary }

pub view MyOrder(latest: ShownOrder?) {
  var is_ordering = false

  <article class="card stack" aria-label="Your order">
    if latest is some(shown) {
      <OrderSummary latest={shown}/>
    } else {
      <hgroup>
        <h2>"Need a kit?"</h2>
        <p>"We'll post you one, and you needn't send it back."</p>
      </hgroup>
    }
    <div>
      if latest is some(shown) and shown.standing is :waiting {
        <WithdrawButton order={shown.order}/>
      } else {
        <button on.click={@is_ordering = true}>"Order a kit"</button>
      }
    </div>
    if @is_ordering { <OrderDialog on.close={@is_ordering = false}/> }
  </article>
}

view WithdrawButton(order: Order) {
  live decision = calls.deciding_on(order)

  <button on.click={await Server.kit_orders.withdraw(@decision.seen)}>"Withdraw the order"</button>
}

view OrderDialog(on.close) {
  <dialog.Dialog aria-label="Order a sizing kit" on.close={on.close()}>
    <form
      on.submit={
        await Server.kit_orders.place(form)
        on.close()
      }
    >
      <hgroup>
        <h2>"Order a sizing kit"</h2>
        <p>"Only you and our agents will see the address."</p>
      </hgroup>
      <div>
        <label>"Postal address" <textarea name="address" required autofocus></textarea></label>
      </div>
      <footer>
        <button type="button" on.click={on.close()}>"Cancel"</button>
        <button class="primary">"Order"</button>
      </footer>
    </form>
  </dialog.Dialog>
}
