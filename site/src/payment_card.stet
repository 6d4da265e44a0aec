// A refund whose ring is back, with the button that records its payment.
import locale
import widgets/toasts
import ../../src/customers { File }
import ../../src/payments
import ../../src/rings { ShownRing }
import ./answer_dialogs { RecordDialog }
import ./unreturned { UnreturnedWarning }

// Draws nothing unless the ring has a refund to pay.
pub view PaymentCard(file: File, ring: ShownRing) {
  var is_confirming = false

  if ring.stage is :returned(outcome, at) and outcome.request.remedy is :refund {
    <article class="card stack task" aria-label="Refund of {ring.serial}">
      <hgroup>
        <h2>"Pay the refund for {ring.serial}"</h2>
        <p>"{ring.finish.label}, size {ring.size} · returned {locale.moment_date(at)}"</p>
      </hgroup>
      <UnreturnedWarning file={file}/>
      if file.may_act {
        <p>
          "Check that it hasn't been paid already. Pay it elsewhere, and then record that here."
        </p>
        <div>
          <button
            aria-label="Record the payment for {ring.serial}"
            on.click={@is_confirming = true}
          >
            "Record the payment"
          </button>
        </div>
      }
    </article>
  }

  // A refund never changes. If another agent records its payment, the card goes, and would take a
  // `dialog.confirm` with it. This stays, so that the slower agent is told, since both may have
  // paid.
  if @is_confirming {
    <RecordDialog
      label="Record the payment"
      question="Has the refund for {ring.serial} been paid?"
      consequence="The customer will be told that it has."
      accept="It's paid"
      on.record={
        await Server.payments.record(ring.serial)
        toasts.show("Payment recorded", kind: :success)
        @is_confirming = false
      }
      on.close={@is_confirming = false}
    />
  }
}
