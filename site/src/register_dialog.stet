// The form in which a customer adds a ring that they've bought.
import router
import widgets/dialog
import ../../share/catalog { Finish, largest_size, smallest_size }
import ../../src/rings
import ./layout { Field }

pub view RegisterDialog(on.close) {
  <dialog.Dialog aria-label="Register a ring" on.close={on.close()}>
    <form
      on.submit={
        serial = await Server.rings.register(form)
        router.push("/rings/{serial}")
      }
    >
      <hgroup>
        <h2>"Register a ring"</h2>
        <p>"Its serial number and size are engraved on the inside."</p>
      </hgroup>
      <Field label="Serial number" name="serial" required autocomplete="off" autofocus/>
      <fieldset name="size" class="choices sizes">
        <legend>"Size"</legend>
        for size in smallest_size..=largest_size {
          <label>
            <input type="radio" name="size" value="{size}" aria-label="Size {size}" required/>
            "{size}"
          </label>
        }
      </fieldset>
      <fieldset name="finish" class="choices finishes">
        <legend>"Finish"</legend>
        for finish in Finish.all {
          <label>
            <input type="radio" name="finish" value={finish.name} required/>
            <span class="ring-picture finish-{finish.name}"></span>
            {finish.label}
          </label>
        }
      </fieldset>
      <footer>
        <button type="button" on.click={on.close()}>"Cancel"</button>
        <button class="primary">"Register"</button>
      </footer>
    </form>
  </dialog.Dialog>
}
