// An old ring that's on its way back, with the button that records its arrival.
import locale
import widgets/dialog
import widgets/toasts
import ../../src/customers { File }
import ../../src/returns
import ../../src/rings { Outcome, ShownRing }
import ./words

pub view ReturnCard(file: File, ring: ShownRing, outcome: Outcome) {
  live is_refund = outcome.request.remedy is :refund

  <article class="card stack task" aria-label="Return of {ring.serial}">
    <header>
      <hgroup>
        <h2>"Waiting for {ring.serial} to come back"</h2>
        <p>
          "{words.deal(ring.size, outcome.request.remedy)} · due {locale.date(outcome.return_due)}"
        </p>
      </hgroup>
      if outcome.return_due < file.today { <span class="badge danger">"Overdue"</span> }
    </header>
    if file.may_act {
      <div>
        <button
          aria-label="Record the return of {ring.serial}"
          on.click={
            is_sure = await dialog.confirm(
              "Has {ring.serial} come back?",
              detail: "Check its serial number, and that it's a size {ring.size} in {ring.finish.name}. This can't be undone.",
              accept: "It's here",
            )
            if is_sure { await record(ring.serial, @is_refund) }
          }
        >
          "Record the return"
        </button>
      </div>
    }
  </article>
}

fn record(serial: Text, is_refund: Bool) {
  await Server.returns.record(serial)
  if is_refund {
    toasts.show("Return recorded. The refund for {serial} is now in To pay.", kind: :success)
  } else {
    toasts.show("Return recorded", kind: :success)
  }
}
