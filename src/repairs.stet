// What a tenant does with their own repairs.
import calls
import server/backend { Now, Tx, User }
import ../share/half_days { HalfDay }
import ./access
import ./progress
import ./request_mail
import ./rows { Attempt, Paragraph, Repair, Status, Title, Urgency }
import ./state { State }

pub const max_open_repairs = 20

// Reporting and canceling could otherwise fill the server. This leaves room to report a full list,
// and to do that twice more.
pub const max_recent_reports = 60
pub const recent_days = 30

pub type Limit = open | recent

// What keeps this tenant from having another repair, whoever reports it.
pub fn limit_reached(db: State, tenant_id: Str, now: Moment) -> Limit? {
  claim (result is none)
    == (db.repairs.rows_with(it => it.open_for_tenant, tenant_id).size() < 20
      and db.reports_since(tenant_id, now - 24h * 30) < 60)

  if db.repairs.count_by(it => it.open_for_tenant, tenant_id) >= max_open_repairs { return :open }
  if db.reports_since(tenant_id, now - 24h * recent_days) >= max_recent_reports { return :recent }
  none
}

pub data OwnRepair {
  key id: Text,
  title: Text,
  details: Text,
  reported: Moment,
  is_reported_by_caretaker: Bool,
  may_use_key: Bool,
  status: Status,
  is_open: Bool,
  urgency: Urgency,
  last_attempt: Attempt?,
}

export query mine(user: User, db: State) -> List<OwnRepair> {
  access.own_repairs(db, user).map(((id, repair)) => OwnRepair(id, repair))
}

fn OwnRepair.new(id: Str, repair: Repair) -> OwnRepair {
  Repair { title, details, reported, may_use_key, status, .. } = repair
  OwnRepair {
    id,
    title,
    details,
    reported,
    is_reported_by_caretaker: repair.is_reported_by_caretaker,
    may_use_key,
    status,
    is_open: repair.is_open(),
    urgency: repair.urgency,
    last_attempt: repair.attempts.last(),
  }
}

export mutation report(
  user: User,
  edit db: State,
  edit tx: Tx,
  title: Title,
  details: Paragraph,
  may_use_key: Bool,
  cannot_wait: Bool = false,
) -> Text {
  claim if succeeds {
    db.repairs.row(result)?.may_use_key == may_use_key
      and db.repairs.row(result)?.urgency
        == (if cannot_wait { Urgency.asked } else { Urgency.ordinary })
      and db.repairs.differs_only_at((old db).repairs, result)
  }

  home = access.confirmed_home(db, user)
  if limit_reached(db, user.id, tx.now) is some(limit) {
    reason = match limit {
      :open => "You have {max_open_repairs} open repairs"
      :recent => "You've reported {max_recent_reports} repairs in {recent_days} days"
    }

    fail calls.invalid("{reason}. Please speak to the caretaker.")
  }

  id = tx.new_id()
  db.repairs.insert(id, Repair {
    tenant_id: user.id,
    building_id: home.building_id,
    apartment: home.apartment,
    title,
    details,
    reported: tx.now,
    may_use_key,
    urgency: if cannot_wait { :asked } else { :ordinary },
  })

  if cannot_wait { request_mail.tell_staff(edit tx, id) }
  id
}

export mutation ask_to_hurry(user: User, edit db: State, edit tx: Tx, id: Text) {
  spec own = (old db).repair_of(user.id, id)
  claim succeeds == (own is some(was) and was.is_open() and was.urgency is :ordinary)
  claim if succeeds {
    own is some(was) and db.repairs.row(id) == Repair { ..was, urgency: :asked }
  }

  claim db.repairs.differs_only_at((old db).repairs, id)
  claim identical(db, State { ..old db, repairs: db.repairs })

  repair = access.own_repair(db, user, id)
  if not repair.is_open() { fail calls.invalid("That repair is closed.") }
  if repair.urgency.is_urgent { fail calls.invalid("That repair is urgent already.") }
  if repair.urgency.was_asked {
    fail calls.invalid("You've already asked to hurry that repair.")
  }

  db.repairs.put(id, Repair { ..repair, urgency: :asked })
  request_mail.tell_staff(edit tx, id)
}

// Like `home_times.set`, this saves nothing if it returns a half day to ask the tenant about.
// allow(mass-assignment): A HalfDay only names a time.
export mutation set_key(
  user: User,
  edit db: State,
  now: Now,
  id: Text,
  may_use_key: Bool,
  gives_up: HalfDay? = none,
) -> HalfDay? {
  claim progress.keeps_bookings(old db, db, gives_up)
  claim db.repairs.differs_only_at((old db).repairs, id)
  claim if succeeds and result is none { db.repairs.row(id)?.may_use_key == may_use_key }
  claim if succeeds and result is some(asked) {
    identical(db, old db)
      and asked != gives_up
      and not may_use_key
      and not db.is_home(user.id, asked)
      and db.repair_of(user.id, id)?.booked_for() == asked
      and not db.calendar(now).has_ended(asked)
  }

  claim if not may_use_key and (old db).repair_of(user.id, id) is not none { succeeds }

  var repair = access.own_repair(db, user, id)
  if may_use_key and not repair.is_open() { fail calls.invalid("That repair is closed.") }
  repair.may_use_key = may_use_key
  needed = repair.needs_someone_home(db.calendar(now))
  ends_booking = needed is some(half_day) and not access.own_home_times(db, user).has(half_day)
  if ends_booking and needed != gives_up { return needed }
  db.repairs.put(id, repair)
  if ends_booking { progress.end_booking(edit db, id, :withdrawn) }
  none
}

export mutation cancel(user: User, edit db: State, now: Now, id: Text) {
  repair = access.own_repair(db, user, id)
  if not repair.is_open() { fail calls.invalid("That repair is closed.") }
  if repair.awaits_mark(db.calendar(now)) is not none {
    fail calls.invalid("You can cancel that once the caretaker has marked how the visit went.")
  }

  progress.cancel(edit db, id)
}
