// The caretaker takes down a repair for a tenant, who then has it as their own.
import calls { Seen }
import server/backend { Staff, Tx }
import server/members { Member }
import ./account
import ./repairs { max_open_repairs, max_recent_reports, recent_days }
import ./rows { Apartment, Home, Paragraph, Repair, Title }
import ./secrecy
import ./state { State }

// A tenant and their home. The building goes by its id, since renaming it moves nobody.
pub data Resident { tenant_id: Text, building_id: Text, apartment: Apartment }

// Returns none unless this caretaker may report a repair for them.
pub fn resident(db: State, caretaker_id: Str, member: Member) -> Resident? {
  home = try db.homes.get(member.id)
  if not home.is_confirmed or member.disabled or member.id == caretaker_id { return none }
  Resident { tenant_id: member.id, building_id: home.building_id, apartment: home.apartment }
}

export mutation report(
  _: Staff,
  edit db: State,
  edit tx: Tx,
  seen: Seen<Resident>,
  title: Title,
  details: Paragraph,
) -> Text {
  spec asked_for = seen.value
  claim succeeds == can_report(
    old db,
    old tx.now,
    old tx.user_id,
    (old tx).members.get(asked_for.tenant_id),
    asked_for,
  )

  // It has just what was typed, so no note is copied there, and it gives no way in.
  claim if succeeds {
    not (old db).repairs.has(result)
      and db.repairs.row(result) == Repair {
        tenant_id: asked_for.tenant_id,
        building_id: asked_for.building_id,
        apartment: asked_for.apartment,
        title,
        details,
        reported: old tx.now,
        may_use_key: false,
        minutes: none,
        status: :waiting,
        urgency: :ordinary,
        is_reported_by_caretaker: true,
      }
  }

  // Nothing else changes, and no neighbor can tell.
  claim if succeeds {
    db.repairs.differs_only_at((old db).repairs, result)
  } else {
    identical(db, old db)
  }

  claim identical(db, State { ..old db, repairs: db.repairs })
  claim every other: Text {
    other == asked_for.tenant_id or secrecy.look_alike(other, old db, db)
  }

  Resident { tenant_id, building_id, apartment } = seen.value
  member = tx.members.get(tenant_id) else fail calls.not_found("There's no such tenant.")
  name = account.name_of(db, tenant_id)
  if tenant_id == tx.user_id {
    fail calls.invalid("Report your own repairs from your home page.")
  }

  if member.disabled { fail calls.invalid("{name}'s account is disabled.") }
  current =
    resident(db, tx.user_id, member) else fail calls.invalid("{name} has no confirmed home.")
  seen.check_unchanged(current, message: "{name} no longer lives there, so nothing was reported.")
  if repairs.limit_reached(db, tenant_id, tx.now) is some(limit) {
    reached = match limit {
      :open => "{max_open_repairs} open repairs"
      :recent => "{max_recent_reports} repairs in {recent_days} days"
    }

    fail calls.invalid("{name} has reached the limit of {reached}.")
  }

  id = tx.new_id()
  db.repairs.insert(id, Repair {
    tenant_id,
    building_id,
    apartment,
    title,
    details,
    reported: tx.now,
    may_use_key: false,  // Only the tenant can allow that.
    is_reported_by_caretaker: true,
  })

  id
}

spec fn can_report(
  db: State,
  now: Moment,
  caretaker_id: Str,
  member: Member?,
  seen: Resident,
) -> Bool {
  Resident { tenant_id, building_id, apartment } = seen
  member?.disabled == false
    and tenant_id != caretaker_id
    and db.homes.row(tenant_id) == Home { building_id, apartment, is_confirmed: true }
    and db.repairs.rows_with(it => it.open_for_tenant, tenant_id).size() < 20
    and db.reports_since(tenant_id, now - 24h * 30) < 60
}
