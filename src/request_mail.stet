// Mails the caretakers and managers when a tenant says that a repair can't wait.
import json { Json }
import server/backend { Tx }
import server/jobs
import server/members { Member }
import ./buildings
import ./outbox
import ./roles { Role }
import ./state { State, database }

data Request { staff_id: Text, repair_id: Text }

Request is Json { is_saved = true }

data Requests {}

Requests is jobs.Queue {
  name = "requests-to-hurry"
  Value = Request
}

pub fn tell_staff(edit tx: Tx, repair_id: Str) {
  for member in tx.members.list().items.filter(is_on_duty) {
    Requests {}.add(edit tx, member.id, Request { staff_id: member.id, repair_id })
  }
}

fn is_on_duty(member: Member) -> Bool {
  member.role >= Role.caretaker.rank() and not member.disabled
}

// Sends the queued mail until the server stops.
pub fn send_requests() {
  // allow(mass-assignment): The server wrote each request itself.
  Requests {}.run_calls(database, :one_peer, job => send(job.value, job.idempotency_key))
}

fn send(request: Request, key: Str) {
  desk_mail = outbox.open() else return  // Plan still counts the request.

  // A mail can be held up for days, and a caretaker may be somebody's neighbor by then.
  member = database.members().get(request.staff_id) else return
  if not is_on_duty(member) { return }

  text = wording(database.state(), request.repair_id, desk_mail.site_url)
  desk_mail.send(member, "A repair can't wait", text, key: key)
}

fn wording(db: State, repair_id: Str, site_url: Href) -> Text {
  repair = db.repairs.get(repair_id) else panic("repairs are kept for good")
  place = "{buildings.name_of(db, repair.building_id)}, {repair.apartment}"
  link: Href = "{site_url}/jobs/{repair_id}"
  "The tenant in {place} has asked you to hurry this:\n- {repair.title}\n\nYou can see it at {link}\n"
}
