// The history in a customer's file.
import locale
import ../../share/sizing { Trial }
import ../../src/history { ShownEvent }
import ../../src/records { Deed }
import ./words

const shown_at_first = 8

pub view HistoryCard(events: List<ShownEvent>) {
  var is_expanded = false

  <article class="card stack" aria-label="History">
    <h2>"History"</h2>
    if events.is_empty() { <p class="muted">"Nothing has happened yet."</p> }
    <ol class="timeline">
      for i, entry in events if @is_expanded or i < shown_at_first {
        <li>
          <p><strong>{entry.who}</strong> " {told(entry.deed)}"</p>
          <small>"{locale.date_time(entry.at)} · {words.subject(entry.serial)}"</small>
        </li>
      }
    </ol>
    if events.size > shown_at_first and not @is_expanded {
      <div>
        <button class="link" on.click={@is_expanded = true}>"Show all {events.size}"</button>
      </div>
    }
  </article>
}

// Follows the name of whoever did it.
fn told(deed: Deed) -> Text {
  match deed {
    :registered(size) => "registered a size {size}"
    :removed => "removed the ring"
    :reported(trial) => "reported that {finding(trial)}"
    :crossed_out(trial) => "crossed out that {finding(trial)}"
    :asked(remedy, message) => "asked for {words.remedy(remedy)}{quoted(message)}"
    :withdrew => "withdrew the request"
    :declined(reason) => "declined the request{quoted(reason)}"
    :approved(:exchange(size)) => "approved an exchange for size {size}"
    :approved(:refund) => "approved a refund"
    :received => "recorded the ring's return"
    :paid => "recorded the refund's payment"
    :ordered_kit => "ordered a sizing kit"
    :withdrew_order => "withdrew the order for a kit"
    :sent_kit => "recorded the kit as sent"
    :declined_order(reason) => "declined the order for a kit{quoted(reason)}"
  }
}

fn finding(trial: Trial) -> Text { "{words.finding(trial)} on the {trial.finger.label()}" }

fn quoted(text: Str) -> Text {
  if text.is_blank() { "" } else { ": “{text}”" }
}
