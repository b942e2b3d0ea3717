// Mails the caretakers and managers when a tenant says that a repair can't wait.
import error
import json { Json }
import smtp
import server/backend { Tx }
import server/jobs
import server/mail
import server/members { Member }
import ./buildings
import ./mail_settings
import ./roles { Role }
import ./state { State, database }

data Request { staff_id: Text, repair_id: Text }

Request is Json { is_saved = true }

data Requests {}

Requests is jobs.Queue {
  name = "requests-to-hurry"
  Value = Request
}

pub fn tell_staff(edit tx: Tx, repair_id: Str) {
  for member in tx.members.list().items.filter(is_on_duty) {
    Requests {}.add(edit tx, member.id, Request { staff_id: member.id, repair_id })
  }
}

fn is_on_duty(member: Member) -> Bool {
  member.role >= Role.caretaker.rank() and not member.disabled
}

// Sends the queued mail until the server stops.
pub fn send_requests() {
  // allow(mass-assignment): The server wrote each request itself.
  Requests {}.run_calls(database, :one_peer, job => send(job.value, job.idempotency_key))
}

fn send(request: Request, key: Str) {
  // account_mail logs what's wrong with the settings. Plan still counts the request.
  (mailer, site_url) = (mail_settings.mailer(), mail_settings.site_url()) catch _ { return }

  // A mail can be held up for days, and a caretaker may be somebody's neighbor by then.
  member = database.members().get(request.staff_id) else return
  if not is_on_duty(member) { return }

  address = smtp.Address.parse_international(member.name)
    else fail jobs.give_up(error.other("a caretaker's address can't be mailed"))
  message = smtp.Mail {
    sender: smtp.Mailbox { name: "Repair Desk", address: mailer.sender },
    to: [smtp.Mailbox { name: "", address }],
    subject: "A repair can't wait",
    text: wording(database.state(), request.repair_id, site_url),
  }

  with mail.Transport = mailer.relay { jobs.require_sent(mail.try_send(key, message)) }
}

fn wording(db: State, repair_id: Str, site_url: Href) -> Text {
  repair = db.repairs.get(repair_id) else panic("repairs are kept for good")
  place = "{buildings.name_of(db, repair.building_id)}, {repair.apartment}"
  link: Href = "{site_url}/jobs/{repair_id}"
  "The tenant in {place} has asked you to hurry this:\n- {repair.title}\n\nYou can see it at {link}\n"
}
