// The emails that tell a customer what has happened to an alteration. They leave out the wording
// and the price, which may have changed by the time that they're read.
import error
import json { Json }
import smtp
import server/backend { Tx }
import server/jobs
import server/mail
import ../share/stage { Stage }
import ./access { Found }
import ./mail_settings { Mailer }
import ./state { database }

data Notice { customer_id: Text, alteration_id: Text, subject: Text }
Notice is Json { is_saved = true }

data Notices {}

Notices is jobs.Queue {
  name = "notices"
  Value = Notice
}

table news_of(reached: Stage, is_by_customer: Bool) -> Str? {
  :quoted    | _     => "your quote is ready to approve"
  :finished  | _     => "your sign is done"
  :voided    | _     => "void, since the sign has changed"
  :cancelled | false => "cancelled by the shop"
  _          | _     => none
}

pub fn queue(edit tx: Tx, found: Found, reached: Stage) {
  news = news_of(reached, tx.user_id == found.customer_id) else return
  tell(edit tx, found, news)
}

pub fn queue_receipt(edit tx: Tx, found: Found, entry_number: Int) {
  tell(edit tx, found, "receipt {entry_number}")
}

fn tell(edit tx: Tx, found: Found, news: Str) {
  if tx.members.get(found.customer_id)?.disabled == true { return }
  subject: Text = "Alteration {found.alteration.number}: {news}"
  notice = Notice { customer_id: found.customer_id, alteration_id: found.id, subject }
  Notices {}.add(edit tx, found.customer_id, notice)
}

pub fn drop_waiting(edit tx: Tx, customer_id: Str) { Notices {}.remove_for(edit tx, customer_id) }

// Runs until the server stops. account_mail logs what's wrong with the settings.
pub fn send_all() {
  (mailer, site_url) = (mail_settings.mailer(), mail_settings.site_url()) catch _ { return }
  Notices {}.run_calls(database, :one_peer, job => send(mailer, site_url, job))
}

fn send(mailer: Mailer, site_url: Href, job: jobs.Job<Notice>) {
  customer = database.members().get(job.value.customer_id) else return
  if customer.disabled { return }  // They may have been disabled while this waited.
  address = smtp.Address.parse_international(customer.name)
    else fail jobs.give_up(error.other("bad address"))

  link: Href = "{site_url}/alterations/{job.value.alteration_id}"
  message = smtp.Mail {
    sender: smtp.Mailbox { name: "Just Change the Number", address: mailer.sender },
    to: [smtp.Mailbox { name: "", address }],
    subject: job.value.subject,
    text: "{job.value.subject}.\n\nSee it at {link}\n",
  }

  jobs.require_sent(mail.try_send_smtp(mailer.relay, job.idempotency_key, message))
}
