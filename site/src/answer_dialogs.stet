// The dialogs in which an agent gives an answer. Neither closes itself, or knows what it's about.
// So the card that draws one says what becomes of it when its subject changes or goes.
import widgets/dialog
import ../../src/records { Reason }

// Asks whether the agent has done something elsewhere, before that's recorded for good.
pub view RecordDialog(
  label: Str,
  question: Str,
  consequence: Str,
  accept: Str,
  address: Str? = none,
  on.record,
  on.close,
) {
  <dialog.AlertDialog aria-label={label} on.close={on.close()}>
    <form on.submit={await on.record()}>
      <hgroup>
        <h2>{question}</h2>
        <p>"{consequence} This can't be undone."</p>
      </hgroup>
      if address is some(quoted) { <blockquote>{quoted}</blockquote> }
      <footer>
        <button type="button" on.click={on.close()}>"Cancel"</button>
        <button class="primary">{accept}</button>
      </footer>
    </form>
  </dialog.AlertDialog>
}

pub view DeclineDialog(
  title: Str,
  consequence: Str,
  address: Str? = none,
  on.decline: Reason,
  on.close,
) {
  fn decline(reason: Reason) { await on.decline(reason) }

  <dialog.Dialog aria-label={title} on.close={on.close()}>
    <form on.submit={await decline(form)}>
      <hgroup>
        <h2>{title}</h2>
        <p>{consequence}</p>
      </hgroup>
      if address is some(quoted) { <blockquote>{quoted}</blockquote> }
      <div><label>"Reason" <textarea name="reason" required autofocus></textarea></label></div>
      <footer>
        <button type="button" on.click={on.close()}>"Cancel"</button>
        <button class="danger">"Decline"</button>
      </footer>
    </form>
  </dialog.Dialog>
}
