// The form in which a customer marks how the kit's sizes felt on one finger.
import widgets/toasts
import ../../share/catalog { RingSize, largest_size, smallest_size }
import ../../share/fingers { Finger }
import ../../share/sizing { Fit }
import ../../src/kit_results
import ./words

data Row { size: RingSize, fit: Fit? }

// As they run from a small size to a large one.
const fits: List<Fit> = [:tight, :good, :both, :loose]

pub view MarksForm(finger: Finger) {
  // allow(unchecked-edit): the form starts with no marks, and only adds reports
  <form
    class="card marks"
    on.submit={
      await save(finger, form)
      form.reset()
    }
  >
    <hgroup>
      <h2>"How did they feel on your {finger.label()}?"</h2>
      <p>"Mark each size that you tried. “Both” is tight at some times and loose at others."</p>
    </hgroup>
    <div>
      for size in smallest_size..=largest_size {
        <div class="choices" role="radiogroup" aria-label="Size {size}">
          <b>"{size}"</b>
          <input type="hidden" name="rows[{size}].size" value="{size}"/>
          <label class="muted">
            <input
              type="radio"
              name="rows[{size}].fit"
              value=""
              aria-label="Size {size}: No mark"
              checked
            />
            "–"
          </label>
          for fit in fits {
            <label class="found-{fit.name}">
              <input
                type="radio"
                name="rows[{size}].fit"
                value={fit.name}
                aria-label="Size {size}: {words.fit_title(fit)}"
              />
              <strong>{words.fit_title(fit)}</strong>
            </label>
          }
        </div>
      }
    </div>
    <footer><button class="primary">"Save these results"</button></footer>
  </form>
}

fn save(finger: Finger, rows: List<Row>) {
  var marks = Map<RingSize, Fit>()
  for row in rows {
    if row.fit is some(fit) { marks[row.size] = fit }
  }

  saved = await Server.kit_results.enter(finger, marks)
  if saved == 0 {
    toasts.show("You've told us that already, so there was nothing to save.")
  } else {
    toasts.show("Saved {saved.with_noun("new result", "new results")}", kind: :success)
  }
}
