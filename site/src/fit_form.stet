// The form in which a customer says how a ring felt on one finger.
import calls
import ../../share/fingers { Finger }
import ../../share/sizing { Fit }
import ../../src/reports
import ../../src/rings { ShownRing }
import ./changes

table answer(fit: Fit) -> (Str, Str) {
  :tight => ("Too tight", "It pinches, or is hard to get over the knuckle.")
  :loose => ("Too loose", "It spins, slides or slips off.")
  :both  => ("Both, at different times", "Say, tight at night and loose in the cold.")
  :good  => ("Just right", "It's snug and comfortable all day.")
}

pub view FitForm(ring: ShownRing, finger: Finger, on.save) {
  live registration = ring.registration()
  live decision = calls.deciding_on(@registration)
  live earlier = changes.previous(@registration)

  if @earlier.value is not none {
    <p class="alert warning" role="alert">
      "This ring's registration has changed, so please answer again. It's now {ring.finish.name}, in size {ring.size}."
    </p>
  }

  // An answer is picked for one registration, so the form starts over for another.
  <form
    key={@registration}
    on.submit={
      await Server.reports.add(@decision.seen, finger, form)
      form.reset()
      on.save()
    }
  >
    <fieldset name="fit" class="choices fits">
      <legend>"How did size {ring.size} feel on this finger?"</legend>
      for fit in Fit.all {
        (title, hint) = answer(fit)
        <label class="found-{fit.name}">
          <input type="radio" name="fit" value={fit.name} aria-label={title} required/>
          <strong>{title}</strong>
          <small>{hint}</small>
        </label>
      }
    </fieldset>
    <footer><button class="primary">"Save and see what's next"</button></footer>
  </form>
}
