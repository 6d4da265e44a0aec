// The form in which a customer says how a ring felt on one finger.
import ../../share/fingers { Finger }
import ../../share/sizing { Fit }
import ../../src/reports
import ../../src/rings { ShownRing }

table answer(fit: Fit) -> (Str, Str) {
  :tight => ("Too tight", "It pinches, or is hard to get over the knuckle.")
  :loose => ("Too loose", "It spins, slides or slips off.")
  :both  => ("Both, at different times", "Say, tight at night and loose in the cold.")
  :good  => ("Just right", "It's snug and comfortable all day.")
}

pub view FitForm(ring: ShownRing, finger: Finger, on.save) {
  <form
    on.submit={
      await Server.reports.add(ring.serial, finger, form)
      form.reset()
      on.save()
    }
  >
    <fieldset name="fit" class="choices fits">
      <legend>"How did size {ring.size} feel on this finger?"</legend>
      for fit in Fit.all {
        (title, hint) = answer(fit)
        <label class="found-{fit.name}">
          <input type="radio" name="fit" value={fit.name} aria-label={title} required/>
          <strong>{title}</strong>
          <small>{hint}</small>
        </label>
      }
    </fieldset>
    <footer><button class="primary">"Save and see what's next"</button></footer>
  </form>
}
