// What the server saves, and the rules that it follows. Rows are held in memory, and each change is
// synced to a log on disk before the reply is sent.
import server/members
import server/private_rows { Private }
import server/saved_state
import server/store
import ../share/advice { Remedy }
import ../share/fingers { Finger }
import ../share/sizing { Trial }
import ./records { Event, KitOrder, KitOrderIndexes, Note, Report, Ring, RingIndexes }
import ./roles { Role }
import ./rules

// A form shows the message that follows each `where`.
pub type UserName = Text
  where not it.is_blank() and it.char_count() <= 100, "Enter a name of up to 100 characters."

pub type State {
  // By user id. Show these to others, and not email addresses.
  pub names: store.Table<Text, UserName> = store.Table(),

  // By serial number, so that one ring can't be registered twice.
  pub rings: store.Table<Text, Ring, store.InMemory, RingIndexes> = store.Table(),

  // The rest are by the customer's id, and a number that counts that customer's rows from 1.
  pub reports: store.Table<(Text, Int), Report> = store.Table(),
  pub history: store.Table<(Text, Int), Event> = store.Table(),
  pub kit_orders: store.Table<(Text, Int), KitOrder, store.InMemory, KitOrderIndexes> =
    store.Table(),

  // A note's `owner` is the customer that it's about, who can't read it.
  pub notes: store.Table<(Text, Int), Private<Note>> = store.Table(),
}

pub State is store.Tables

// All that a customer has found, on every finger, oldest first.
pub fn State.trials(self, customer_id: Str) -> List<Trial> {
  spec reports = @reports.all().under(customer_id).values()
  claim result == reports.filter(it => it.crossed_out is none).map(it => it.trial)

  @reports.all()
    .under(customer_id)
    .values()
    .filter(it => it.crossed_out is none)
    .map(it => it.trial)
}

// The same, for just one of their rings.
fn State.ring_trials(self, customer_id: Str, serial: Str) -> List<Trial> {
  @reports.all()
    .under(customer_id)
    .values()
    .filter(it => it.crossed_out is none and it.serial == serial)
    .map(it => it.trial)
}

// What's on offer now in place of this ring, if it's worn on this finger. The first is suggested.
pub fn State.choices_for(self, serial: Str, ring: Ring, finger: Finger) -> List<Remedy> {
  spec reports = @reports.all().under(ring.owner_id).values()
  spec counted = reports.filter(it => it.crossed_out is none).map(it => it.trial)
  spec own =
    reports.filter(it => it.crossed_out is none and it.serial == serial).map(it => it.trial)
  claim advice.are_right_choices(counted, own, finger, ring.size, result)
  claim if not result.is_empty() {
    rules.is_ruled_out(reports.filter(it => it.serial == serial), finger, ring.size)
  }

  claim if result.has(:refund) { rules.is_every_size_ruled_out(reports, finger) }
  claim every choice in result {
    if choice is :exchange(size) {
      not rules.is_ruled_out(reports, finger, size)
        and (sizing.is_next_size(counted, finger, size) or size - ring.size is 1 | -1)
    }
  }

  advice.choices(@trials(ring.owner_id), @ring_trials(ring.owner_id, serial), finger, ring.size)
}

pub const database = saved_state.Database<State>.new()

// Users sign in with an email address that they've shown is theirs. Their session is in a cookie.
pub const store_options: saved_state.Options = saved_state.Options {
  members: members.Options {
    token_transport: :cookie,
    names: :confirmed_emails,
    // So that an admin who leaves can be removed by another. Any admin can then demote or disable
    // the rest.
    top_role: Role.admin.rank(),
  },
}

pub State is saved_state.Stored {
  keeps_members = true
  keeps_jobs = true
  staff_role = Role.agent.rank()  // The lowest rank for an export that takes `Staff`.

  // This runs after every change, as `rules` does. A new release also tests all of the saved rows
  // against it, and doesn't start if one fails.
  fn invariants(before: State, after: State, edit checks: saved_state.Checks) {
    kept_serials = checks.keeps_rule(
      "a serial number is saved as capitals and digits alone",
      rules.serials_have_one_spelling(before, after),
    )
    proved require kept_serials
  }

  // This runs after every change, whichever mutation, job or sign-up made it. If a rule is broken,
  // nothing is saved. `stet prove` also shows that no mutation can break one that's `proved`.
  fn rules(before: State, after: State, edit tx: saved_state.Tx) {
    // A new table won't compile until it's listed here, as a reminder to give it rules.
    State { names: _, rings: _, reports: _, history: _, kit_orders: _, notes: _ } = after

    // ## Names

    kept_names = tx.keeps_rule(
      "only staff can set someone else's name",
      rules.staff_set_others_names(before, after, tx),
    )
    proved require kept_names

    // ## A ring's details

    kept_rings = tx.keeps_rule(
      "a ring's owner, size and finish never change",
      rules.rings_stay_the_same(before, after),
    )
    proved require kept_rings

    // ## Reports

    kept_reports = tx.keeps_rule(
      "a report is made by its customer, and can only be crossed out",
      rules.reports_are_kept(before, after, tx),
    )
    proved require kept_reports

    kept_reported_rings = tx.keeps_rule(
      "a new report is on the kit, or on its customer's own unapproved ring and in its size",
      rules.reports_are_on_own_rings(before, after),
    )
    proved require kept_reported_rings

    kept_crossings = tx.keeps_rule(
      "crossing out is in the caller's name, and takes another agent once the report is settled",
      rules.agents_cross_out_settled_reports(before, after, tx),
    )
    proved require kept_crossings

    // ## Requests

    kept_requests = tx.keeps_rule(
      "only a ring's owner can ask for an exchange or a refund",
      rules.owners_make_requests(before, after, tx),
    )
    proved require kept_requests

    kept_withdrawals = tx.keeps_rule(
      "only a ring's owner withdraws its request",
      rules.owners_withdraw_requests(before, after, tx),
    )
    proved require kept_withdrawals

    kept_declines = tx.keeps_rule(
      "another agent declines, and only the request that's waiting",
      rules.agents_decline_what_was_asked(before, after, tx),
    )
    proved require kept_declines

    // ## Approvals

    kept_once = tx.keeps_rule(
      "each ring leads to only one exchange or refund",
      rules.approvals_are_final(before, after),
    )
    proved require kept_once

    kept_approvers = tx.keeps_rule(
      "another agent approves, and only what the customer asked for",
      rules.agents_approve_what_was_asked(before, after, tx),
    )
    proved require kept_approvers

    kept_sizes = tx.keeps_rule(
      "an exchange is for a size that can fit, and a refund is for when none can",
      rules.approvals_can_help(before, after),
    )
    proved require kept_sizes

    kept_grounds = tx.keeps_rule(
      "a ring is exchanged or refunded only if its own reports rule out its size",
      rules.approvals_rest_on_own_reports(before, after),
    )
    proved require kept_grounds

    kept_coverage = tx.keeps_rule(
      "an approval covers every report that came before it",
      rules.approvals_cover_earlier_reports(before, after),
    )
    proved require kept_coverage

    kept_offers = tx.keeps_rule(
      "only what's on offer is asked for or approved",
      rules.remedies_are_on_offer(before, after),
    )
    proved require kept_offers

    // ## Where a ring comes from

    kept_exchanges = tx.keeps_rule(
      "an exchange sends its customer one ring, in the approved size",
      rules.exchanges_send_one_ring(before, after),
    )
    proved require kept_exchanges

    kept_replacements = tx.keeps_rule(
      "a replacement comes only from an approved exchange",
      rules.replacements_are_approved(before, after),
    )
    proved require kept_replacements

    kept_registrations = tx.keeps_rule(
      "nobody registers a ring for someone else",
      rules.customers_register_own_rings(before, after, tx),
    )
    proved require kept_registrations

    // ## Returns and payments

    kept_returns = tx.keeps_rule(
      "another agent records a return, once, after its approval",
      rules.agents_record_returns_once(before, after, tx),
    )
    proved require kept_returns

    kept_payments = tx.keeps_rule(
      "another agent records a payment, once, for a refund whose ring is back",
      rules.agents_record_payments_once(before, after, tx),
    )
    proved require kept_payments

    // ## Removing a ring

    kept_removals = tx.keeps_rule(
      "only its owner or an agent removes a ring, and never a replacement",
      rules.only_mistakes_are_removed(before, after, tx),
    )
    proved require kept_removals

    kept_open_records = tx.keeps_rule(
      "a ring stays while it has a waiting request or a report that counts",
      rules.rings_with_open_records_stay(before, after),
    )
    proved require kept_open_records

    // ## Kit orders

    kept_orders = tx.keeps_rule(
      "a customer orders their own kit, and has one order waiting at a time",
      rules.customers_order_one_kit_at_a_time(before, after, tx),
    )
    proved require kept_orders

    kept_order_ends = tx.keeps_rule(
      "a kit order ends once, when its customer withdraws it or another agent answers it",
      rules.kit_orders_end_once(before, after, tx),
    )
    proved require kept_order_ends

    kept_independence = tx.keeps_rule(
      "a change to a kit order touches no ring or report",
      rules.kit_orders_stand_alone(before, after),
    )
    proved require kept_independence

    // ## Notes

    kept_notes = tx.keeps_rule(
      "only another agent writes a note, and only its author changes it",
      rules.authors_change_notes(before, after, tx),
    )
    proved require kept_notes

    kept_files = tx.keeps_rule(
      "a note is written in a file, which stays for as long as it has one",
      rules.notes_stay_in_a_file(before, after),
    )
    proved require kept_files

    // ## The history

    kept_history = tx.keeps_rule(
      "the history is only added to, in the caller's own name",
      rules.history_only_grows(before, after, tx),
    )
    proved require kept_history

    kept_deeds = tx.keeps_rule(
      "a change to a ring, a report or a kit order adds to its customer's history",
      rules.deeds_reach_the_history(before, after),
    )
    proved require kept_deeds

    kept_limit = tx.keeps_rule(
      "a customer adds only to their own history, and past 1,000 lines only to withdraw",
      rules.customers_add_within_limit(before, after, tx),
    )
    proved require kept_limit
  }
}
