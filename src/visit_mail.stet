// Mails a tenant when the caretaker books, changes or calls off a visit to them.
import error
import json { Json }
import smtp
import server/backend { Tx }
import server/jobs
import server/mail
import ../share/half_days { HalfDay }
import ./mail_settings
import ./state { State, database }

// The mail is written as it's sent, so one that's late or out of order still says what's true.
data Notice { tenant_id: Text, half_day: HalfDay }

Notice is Json { is_saved = true }

data Notices {}

Notices is jobs.Queue {
  name = "visit-notices"
  Value = Notice
}

// Queues one mail for each tenant who has one of these repairs.
pub fn tell_tenants(db: State, edit tx: Tx, half_day: HalfDay, repair_ids: [Text]) {
  for tenant_id in Set.of(repair_ids.filter_map(id => db.repairs.get(id)?.tenant_id)) {
    Notices {}.add(edit tx, tenant_id, Notice { tenant_id, half_day })
  }
}

// Sends the queued mail until the server stops.
pub fn send_notices() {
  // allow(mass-assignment): The server wrote each notice itself.
  Notices {}.run_calls(database, :one_peer, job => send(job.value))
}

fn send(notice: Notice) {
  // account_mail logs what's wrong with the settings. Tenants still see their visits on the page.
  (mailer, site_url) = (mail_settings.mailer(), mail_settings.site_url()) catch _ { return }
  member = database.members().get(notice.tenant_id) else return
  now = Clock.now()
  if member.disabled or notice.half_day.date < database.state().calendar(now).today { return }

  address = smtp.Address.parse_international(member.name)
    else fail jobs.give_up(error.other("a tenant's address can't be mailed"))
  (subject, text) = compose(database.state(), notice)
  message = smtp.Mail {
    sender: smtp.Mailbox { name: "Repair Desk", address: mailer.sender },
    to: [smtp.Mailbox { name: "", address }],
    subject,
    text: "{text}\n\nYou can change your times at {site_url}\n",
  }

  with mail.Transport = mailer.relay { jobs.require_sent(mail.try_send("", message)) }
}

// Returns the subject and the text. Neither says whether the tenant will be out.
fn compose(db: State, notice: Notice) -> (Text, Text) {
  Notice { tenant_id, half_day } = notice
  open = db.open_repair_ids(tenant_id).filter_map(id => db.repairs.get(id))
  lines = open.filter(it => it.booked_for() == half_day).map(it => "- {it.title}")
  if lines.is_empty() {
    return (
      "Called off: {half_day.label()}",
      "What was still planned for you on {half_day.label()} is off.",
    )
  }

  (
    "A visit on {half_day.label()}",
    "The caretaker is coming on {half_day.label()}, {half_day.part().span}, for:\n{lines.join("\n")}",
  )
}
