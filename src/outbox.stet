// Sends the desk's own mail, which is about visits and requests. account_mail.stet sends the rest.
import error
import smtp
import server/jobs
import server/mail
import server/members { Member }
import ./mail_settings { Mailer }

pub type Outbox { mailer: Mailer, pub readonly site_url: Href }

// This is none if mail isn't set up. account_mail logs what's wrong with the settings.
pub fn open() -> Outbox? {
  Outbox { mailer: mail_settings.mailer(), site_url: mail_settings.site_url() } catch _ { none }
}

// Call this in a queue's handler, which is tried again if it fails. Only pass a key if every try
// sends the same mail.
pub fn Outbox.send(self, to: Member, subject: Text, text: Text, key: Str = "") {
  address = smtp.Address.parse_international(to.name)
    else fail jobs.give_up(error.other("an account's address can't be mailed"))
  message = smtp.Mail {
    sender: smtp.Mailbox { name: "Repair Desk", address: @mailer.sender },
    to: [smtp.Mailbox { name: "", address }],
    subject,
    text,
  }

  with mail.Transport = @mailer.relay { jobs.require_sent(mail.try_send(key, message)) }
}
