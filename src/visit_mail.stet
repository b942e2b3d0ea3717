// Mails a tenant when the caretaker books, changes or calls off a visit to them.
import json { Json }
import server/backend { Tx }
import server/jobs
import server/mail
import ../share/half_days { HalfDay }
import ./calendar { Calendar }
import ./outbox
import ./rows { Repair }
import ./state { State, database }

// What the caretaker's change did to one tenant's part in a visit.
pub type Kind =
  | booking   // It left them with a job there.
  | call_off  // It took their last job off.
  | parting   // It moved them out or disabled them, which their repairs don't show.

// The mail is written as it's sent, so one that's late or out of order still says what's true.
pub data Notice { tenant_id: Text, half_day: HalfDay, kind: Kind }

// A notice as the queue holds it. This keeps the flags that earlier releases saved, so that queued
// mail outlasts both an upgrade and going back.
data SavedNotice {
  tenant_id: Text,
  half_day: HalfDay,
  is_parting: Bool = false,
  is_about_booking: Bool = false,
}

SavedNotice is Json { is_saved = true }

fn SavedNotice.new(notice: Notice) -> SavedNotice {
  claim result.notice() == notice

  Notice { tenant_id, half_day, kind } = notice
  SavedNotice {
    tenant_id,
    half_day,
    is_parting: kind is :parting,
    is_about_booking: kind is :booking,
  }
}

fn SavedNotice.notice(self) -> Notice {
  kind: Kind = match (@is_parting, @is_about_booking) {
    (true, _) => :parting
    (false, true) => :booking
    (false, false) => :call_off
  }

  Notice { tenant_id: @tenant_id, half_day: @half_day, kind }
}

data Notices {}

Notices is jobs.Queue {
  name = "visit-notices"
  Value = SavedNotice
}

// ## Queueing

// Queues one mail for each tenant who has one of these repairs. Call it after their jobs have been
// booked or taken off.
pub fn tell_tenants(db: State, edit tx: Tx, half_day: HalfDay, repair_ids: [Text]) {
  // Even a mail that named no job would tell anyone else when their neighbors are visited.
  proved require every id in repair_ids { has_been_planned(db, id, half_day) }
  claim before queue(_, notice) {
    notice.half_day == half_day
      and notice.kind is not :parting
      and (notice.kind is :booking) == is_booked(db, notice.tenant_id, half_day)
      and any id in repair_ids { db.repair_of(notice.tenant_id, id) is not none }
  }

  for tenant_id in Set.of(repair_ids.filter_map(id => db.repairs.get(id)?.tenant_id)) {
    kind: Kind = if booked_half_days(db, tenant_id).has(half_day) { :booking } else { :call_off }
    queue(edit tx, Notice { tenant_id, half_day, kind })
  }
}

spec fn has_been_planned(db: State, id: Text, half_day: HalfDay) -> Bool {
  db.visits.row(half_day)?.stops.has(id) == true
    or db.repairs.row(id)?.attempts.last()?.half_day == half_day
}

// Queues one mail for each of the tenant's visits that isn't over. Call it before their jobs come
// off.
pub fn tell_leaver(db: State, edit tx: Tx, tenant_id: Str, calendar: Calendar) {
  claim before queue(_, notice) {
    notice.tenant_id == tenant_id
      and notice.kind is :parting
      and is_booked(db, tenant_id, notice.half_day)
      and not calendar.has_ended(notice.half_day)
  }

  claim every half_day: HalfDay {
    if is_booked(db, tenant_id, half_day) and not calendar.has_ended(half_day) {
      any queue(_, notice) returned _ { notice.half_day == half_day }
    }
  }

  for half_day in Set.of(booked_half_days(db, tenant_id)) {
    if calendar.has_ended(half_day) { continue }
    queue(edit tx, Notice { tenant_id, half_day, kind: :parting })
  }
}

fn booked_half_days(db: State, tenant_id: Str) -> List<HalfDay> {
  claim every half_day: HalfDay { result.has(half_day) == is_booked(db, tenant_id, half_day) }

  db.open_repair_ids(tenant_id).filter_map(id => db.repairs.get(id)?.booked_for())
}

spec fn is_booked(db: State, tenant_id: Str, half_day: HalfDay) -> Bool {
  any id: Text { db.repair_of(tenant_id, id)?.booked_for() == half_day }
}

// A mail replaces any that's held up for that tenant and half day, so only the last is sent.
fn queue(edit tx: Tx, notice: Notice) {
  // The queue finds mail by its owner, which is saved with it. Earlier releases ended that in
  // "true" for a parting mail and "false" for any other, and theirs has to be replaced too.
  visit = "{notice.tenant_id} {notice.half_day.date} {notice.half_day.part().name}"
  owner = "{visit} false"
  Notices {}.remove_for(edit tx, "{visit} true")
  Notices {}.remove_for(edit tx, owner)
  Notices {}.add(edit tx, owner, SavedNotice(notice))
}

// ## Sending

// Sends the queued mail until the server stops.
pub fn send_notices() {
  // allow(mass-assignment): The server wrote each notice itself.
  Notices {}.run_calls(database, :one_peer, job => send(job.value.notice()))
}

fn send(notice: Notice) {
  // secrecy.stet's proof is about `compose`, so nothing else may go into the mail.
  claim before mail.try_send(_, sent) {
    any compose(_, composed, _, _) returned written {
      composed == notice and (sent.subject, sent.text) == written
    }
  }

  claim before mail.try_send(_, sent) {
    sent.to.size + sent.cc.size + sent.bcc.size == 1
      and sent.html is none
      and sent.attachments.is_empty()
  }

  desk_mail = outbox.open() else return  // Tenants still see their visits on the page.
  member = database.members().get(notice.tenant_id) else return
  if member.disabled and notice.kind is not :parting { return }
  now = Clock.now()
  if notice.half_day.date < database.state().calendar(now).today { return }

  (subject, text) = compose(database.state(), notice, now, desk_mail.site_url) else return
  desk_mail.send(member, subject, text)
}

// ## Wording

// Returns the subject and the text, or none if there's no longer anything to tell. Neither says
// whether the tenant will be out.
pub fn compose(db: State, notice: Notice, now: Moment, site_url: Href) -> (Text, Text)? {
  // No mail calls off a visit that's still on for its tenant, or that was when the mail was queued.
  spec is_or_was_on = is_booked(db, notice.tenant_id, notice.half_day) or notice.kind is :booking
  claim if is_or_was_on and result is some((subject, _)) {
    subject == "A visit on {notice.half_day.label()}"
  }

  own = db.repair_ids(notice.tenant_id).filter_map(id => db.repairs.get(id))
  wording(own, notice, db.calendar(now).has_ended(notice.half_day), site_url)
}

fn wording(own: [Repair], notice: Notice, is_over: Bool, site_url: Href) -> (Text, Text)? {
  Notice { half_day, kind, .. } = notice
  booked = own.filter(it => it.booked_for() == half_day)
  is_on = not booked.is_empty()
  closing = "\n\nYou can change your times at {site_url}\n"
  match kind {
    :booking | :call_off if is_on and not is_over => coming(half_day, booked, closing)
    :call_off if not is_on and own.any(it => was_taken_off(it, half_day)) =>
      called_off(half_day, closing)
    :parting if not is_on => called_off(half_day, "\n")
    else => none
  }
}

fn coming(half_day: HalfDay, booked: [Repair], closing: Str) -> (Text, Text) {
  opening = "The caretaker is coming on {half_day.label()}, {half_day.part().span}, for:"
  lines = booked.map(it => "- {it.title}")
  ("A visit on {half_day.label()}", "{opening}\n{lines.join("\n")}{closing}")
}

fn called_off(half_day: HalfDay, closing: Str) -> (Text, Text) {
  (
    "Called off: {half_day.label()}",
    "What was still planned for you on {half_day.label()} is off.{closing}",
  )
}

// Every call-off has to pass this before it's sent, so that it's never said of a job that was done
// or withdrawn. A job can be booked into the same visit again, so only its last attempt counts.
//
// The kind alone isn't enough, since the oldest releases' bookings have neither flag, and so are
// read as call-offs.
fn was_taken_off(repair: Repair, half_day: HalfDay) -> Bool {
  repair.attempts.last_where(it => it.half_day == half_day)?.outcome is some(:taken_off)
}
