// A refund whose ring is back, with the button that records its payment.
import locale
import widgets/dialog
import widgets/toasts
import ../../src/customers { File }
import ../../src/payments
import ../../src/rings { ShownRing }
import ./unreturned { UnreturnedWarning }

// Draws nothing unless the ring has a refund to pay.
pub view PaymentCard(file: File, ring: ShownRing) {
  var is_confirming = false

  if ring.stage is :returned(outcome, at) and outcome.request.remedy is :refund {
    <article class="card stack task" aria-label="Refund of {ring.serial}">
      <hgroup>
        <h2>"Pay the refund for {ring.serial}"</h2>
        <p>"{ring.finish.label}, size {ring.size} · returned {locale.moment_date(at)}"</p>
      </hgroup>
      <UnreturnedWarning file={file}/>
      if file.may_act {
        <p>
          "Check that it hasn't been paid already. Pay it elsewhere, and then record that here."
        </p>
        <div>
          <button
            aria-label="Record the payment for {ring.serial}"
            on.click={@is_confirming = true}
          >
            "Record the payment"
          </button>
        </div>
      }
    </article>
  }

  // The card goes as soon as another agent records the payment, and would take a `dialog.confirm`
  // with it. This stays, so that the slower agent is told, since both of them may have paid.
  if @is_confirming {
    <PaymentDialog serial={ring.serial} on.close={@is_confirming = false}/>
  }
}

view PaymentDialog(serial: Text, on.close) {
  <dialog.AlertDialog aria-label="Record the payment" on.close={on.close()}>
    <form
      on.submit={
        await Server.payments.record(serial)
        toasts.show("Payment recorded", kind: :success)
        on.close()
      }
    >
      <hgroup>
        <h2>"Has the refund for {serial} been paid?"</h2>
        <p>"The customer will be told that it has. This can't be undone."</p>
      </hgroup>
      <footer>
        <button type="button" on.click={on.close()}>"Cancel"</button>
        <button class="primary">"It's paid"</button>
      </footer>
    </form>
  </dialog.AlertDialog>
}
