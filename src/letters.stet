// The mail that tells a customer what an agent has done. A letter is queued in the same change as
// its deed, so a crash can't come between them.
import error
import json { Json }
import smtp
import server/backend { Tx }
import server/jobs
import server/mail
import ./mail_settings { Mailer }
import ./records { OrderStage, Stage }
import ./state { State, database }

// One about a kit order has no serial number.
data Letter { customer_id: Text, serial: Text?, subject: Text, text: Text }

Letter is Json { is_saved = true }

data Letters {}

Letters is jobs.Queue {
  name = "letters"
  Value = Letter
}

// The stage that something of a customer's has just reached.
pub type News = ring(serial: Text, stage: Stage) | kit_order(OrderStage)

// The call has queued just one letter, to this ring's owner, and from nothing but the stage that
// it saved, which their page shows them too.
pub spec fn tells_what_is_saved(db: State, serial: Str) -> Bool {
  queue.calls.size == 1 and every queue(_, customer_id, news) returned _ {
    news is :ring(about, stage)
      and about == serial
      and db.rings.row(serial) is some(ring)
      and ring.owner_id == customer_id
      and ring.stage == stage
  }
}

// The same, for a customer's kit order.
pub spec fn tells_of_saved_order(db: State, id: Str, number: Int) -> Bool {
  queue.calls.size == 1 and every queue(_, customer_id, news) returned _ {
    customer_id == id
      and news is :kit_order(stage)
      and db.kit_orders.row((id, number))?.stage == stage
  }
}

// Queues the letter for this news, if it has one.
pub fn queue(edit tx: Tx, customer_id: Str, news: News) {
  Wording { subject, text } = news.wording() else return
  Letters {}.add(edit tx, customer_id, Letter { customer_id, serial: news.serial(), subject, text })
}

fn News.serial(self) -> Text? {
  if self is :ring(serial, _) { serial } else { none }
}

data Wording { subject: Text, text: Text }

fn News.wording(self) -> Wording? {
  match self {
    :ring(serial, stage) => ring_wording(serial, stage)
    :kit_order(stage) => order_wording(stage)
  }
}

fn ring_wording(serial: Str, stage: Stage) -> Wording? {
  match stage {
    :in_use | :requested(_) => none
    :declined(_, reason) => Wording {
      subject: "We couldn't approve your request",
      text: "About ring {serial}: {reason}",
    }
    :approved(approval) => {
      send_back = "Please send ring {serial} back by {approval.return_due}."
      match approval.request.remedy {
        :exchange(size) => Wording {
          subject: "Your size {size} is on its way",
          text: "Your exchange is approved. {send_back}",
        }
        :refund => Wording {
          subject: "Your refund is approved",
          text: "{send_back} We'll refund you when it arrives.",
        }
      }
    }
    :returned(approval, _) => {
      closing = match approval.request.remedy {
        :exchange(_) => "That completes your exchange."
        :refund => "Your refund goes to the way that you paid."
      }

      Wording { subject: "We have your old ring", text: "Ring {serial} has arrived. {closing}" }
    }
    :paid(_, _, _) => Wording {
      subject: "Your refund has been paid",
      text: "We've paid your refund for ring {serial}.",
    }
  }
}

fn order_wording(stage: OrderStage) -> Wording? {
  match stage {
    :waiting | :withdrawn(_) => none
    :sent(_) => Wording {
      subject: "Your sizing kit is on its way",
      text: "We've posted your sizing kit, which is yours to keep. Tell us what you find with it.",
    }
    :declined(reason, _) => Wording {
      subject: "We couldn't send your sizing kit",
      text: "About your order: {reason}",
    }
  }
}

// Sends the letters until the server stops. Without mail settings they wait in their queue, and
// account_mail.stet logs what's wrong.
pub fn send_all() {
  (mailer, site_url) = (mail_settings.mailer(), mail_settings.site_url()) catch _ { return }
  Letters {}.run_calls(database, :one_peer, job => send(mailer, site_url, job))
}

// If this fails, it's called again later.
fn send(mailer: Mailer, site_url: Href, job: jobs.Job<Letter>) {
  letter = job.value
  member = database.members().get(letter.customer_id) else return
  address = smtp.Address.parse_international(member.name)
    else fail jobs.give_up(error.other("the customer's address can't be mailed"))

  link: Href = if letter.serial is some(serial) {
    "{site_url}/rings/{serial}"
  } else {
    "{site_url}/kit"
  }

  message = smtp.Mail {
    sender: smtp.Mailbox { name: "The Next Ring Size", address: mailer.sender },
    to: [smtp.Mailbox { name: "", address }],
    subject: letter.subject,
    text: "{letter.text}\n\n{link}\n",
  }

  jobs.require_sent(mail.try_send_smtp(mailer.relay, job.idempotency_key, message))
}
