// Mails a tenant when the caretaker books, changes or calls off a visit to them.
import json { Json }
import server/backend { Tx }
import server/jobs
import server/mail
import ../share/half_days { HalfDay }
import ./calendar { Calendar }
import ./outbox
import ./rows { Repair }
import ./state { State, database }

// The mail is written as it's sent, so one that's late or out of order still says what's true.
pub data Notice {
  tenant_id: Text,
  half_day: HalfDay,

  // The tenant was moved out or disabled. Their repairs don't show that this is what ended the
  // visit.
  is_parting: Bool = false,

  // The change left the tenant with a job in the visit, so this can never call it off.
  is_about_booking: Bool = false,
}

pub Notice is Json { is_saved = true }

data Notices {}

Notices is jobs.Queue {
  name = "visit-notices"
  Value = Notice
}

// Queues one mail for each tenant who has one of these repairs. Call it after their jobs have been
// booked or taken off.
pub fn tell_tenants(db: State, edit tx: Tx, half_day: HalfDay, repair_ids: [Text]) {
  // Even a mail that named no job would tell anyone else when their neighbors are visited.
  proved require every id in repair_ids { has_been_planned(db, id, half_day) }
  claim before queue(_, notice) {
    notice.half_day == half_day
      and not notice.is_parting
      and notice.is_about_booking == is_booked(db, notice.tenant_id, half_day)
      and any id in repair_ids { db.repair_of(notice.tenant_id, id) is not none }
  }

  for tenant_id in Set.of(repair_ids.filter_map(id => db.repairs.get(id)?.tenant_id)) {
    is_about_booking = booked_half_days(db, tenant_id).has(half_day)
    queue(edit tx, Notice { tenant_id, half_day, is_about_booking })
  }
}

spec fn has_been_planned(db: State, id: Text, half_day: HalfDay) -> Bool {
  db.visits.row(half_day)?.stops.has(id) == true
    or db.repairs.row(id)?.attempts.last()?.half_day == half_day
}

// Queues one mail for each of the tenant's visits that isn't over. Call it before their jobs come
// off.
pub fn tell_leaver(db: State, edit tx: Tx, tenant_id: Str, calendar: Calendar) {
  claim before queue(_, notice) {
    notice.tenant_id == tenant_id
      and notice.is_parting
      and is_booked(db, tenant_id, notice.half_day)
      and not calendar.has_ended(notice.half_day)
  }

  claim every half_day: HalfDay {
    if is_booked(db, tenant_id, half_day) and not calendar.has_ended(half_day) {
      any queue(_, notice) returned _ { notice.half_day == half_day }
    }
  }

  for half_day in Set.of(booked_half_days(db, tenant_id)) {
    if calendar.has_ended(half_day) { continue }
    queue(edit tx, Notice { tenant_id, half_day, is_parting: true })
  }
}

fn booked_half_days(db: State, tenant_id: Str) -> List<HalfDay> {
  claim every half_day: HalfDay { result.has(half_day) == is_booked(db, tenant_id, half_day) }

  db.open_repair_ids(tenant_id).filter_map(id => db.repairs.get(id)?.booked_for())
}

spec fn is_booked(db: State, tenant_id: Str, half_day: HalfDay) -> Bool {
  any id: Text { db.repair_of(tenant_id, id)?.booked_for() == half_day }
}

// A mail replaces any that's held up for that tenant and half day, so only the last is sent.
fn queue(edit tx: Tx, notice: Notice) {
  for is_parting in [false, true] {
    Notices {}.remove_for(edit tx, owner_of(Notice { ..notice, is_parting }))
  }

  Notices {}.add(edit tx, owner_of(notice), notice)
}

fn owner_of(notice: Notice) -> Text {
  Notice { tenant_id, half_day, is_parting, .. } = notice
  "{tenant_id} {half_day.date} {half_day.part().name} {is_parting}"
}

// Sends the queued mail until the server stops.
pub fn send_notices() {
  // allow(mass-assignment): The server wrote each notice itself.
  Notices {}.run_calls(database, :one_peer, job => send(job.value))
}

fn send(notice: Notice) {
  // secrecy.stet's proof is about `compose`, so nothing else may go into the mail.
  claim before mail.try_send(_, sent) {
    any compose(_, composed, _, _) returned written {
      composed == notice and (sent.subject, sent.text) == written
    }
  }

  claim before mail.try_send(_, sent) {
    sent.to.size + sent.cc.size + sent.bcc.size == 1
      and sent.html is none
      and sent.attachments.is_empty()
  }

  desk_mail = outbox.open() else return  // Tenants still see their visits on the page.
  member = database.members().get(notice.tenant_id) else return
  if member.disabled and not notice.is_parting { return }
  now = Clock.now()
  if notice.half_day.date < database.state().calendar(now).today { return }

  (subject, text) = compose(database.state(), notice, now, desk_mail.site_url) else return
  desk_mail.send(member, subject, text)
}

// Returns the subject and the text, or none if there's no longer anything to tell. Neither says
// whether the tenant will be out.
pub fn compose(db: State, notice: Notice, now: Moment, site_url: Href) -> (Text, Text)? {
  // No mail calls off a visit that's still on for its tenant, or that was when the mail was queued.
  spec is_or_was_on = is_booked(db, notice.tenant_id, notice.half_day) or notice.is_about_booking
  claim if is_or_was_on and result is some((subject, _)) {
    subject == "A visit on {notice.half_day.label()}"
  }

  own = db.repair_ids(notice.tenant_id).filter_map(id => db.repairs.get(id))
  wording(own, notice, db.calendar(now).has_ended(notice.half_day), site_url)
}

fn wording(own: [Repair], notice: Notice, is_over: Bool, site_url: Href) -> (Text, Text)? {
  Notice { half_day, is_parting, .. } = notice
  lines = own.filter(it => it.booked_for() == half_day).map(it => "- {it.title}")
  closing = if is_parting { "\n" } else { "\n\nYou can change your times at {site_url}\n" }
  is_call_off = not notice.is_about_booking
    and (is_parting or own.any(repair => was_taken_off(repair, half_day)))
  if lines.is_empty() and is_call_off {
    return (
      "Called off: {half_day.label()}",
      "What was still planned for you on {half_day.label()} is off.{closing}",
    )
  }

  if lines.is_empty() or is_over or is_parting { return none }
  opening = "The caretaker is coming on {half_day.label()}, {half_day.part().span}, for:"
  ("A visit on {half_day.label()}", "{opening}\n{lines.join("\n")}{closing}")
}

// This is for mail that an earlier release queued, which doesn't say if it's about a booking. A job
// can be booked into the same visit again, so only its last attempt counts.
fn was_taken_off(repair: Repair, half_day: HalfDay) -> Bool {
  repair.attempts.last_where(it => it.half_day == half_day)?.outcome is some(:taken_off)
}
