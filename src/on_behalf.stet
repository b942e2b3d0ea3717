// The caretaker takes down a repair for a tenant, who then has it as their own.
import calls { Seen }
import server/backend { Staff, Tx }
import server/members { Member }
import ./account
import ./repairs { max_open_repairs, max_recent_reports, recent_days }
import ./rows { Apartment, Paragraph, Repair, Title }
import ./state { State }

// A tenant and their home. The building goes by its id, since renaming it moves nobody.
pub data Resident { tenant_id: Text, building_id: Text, apartment: Apartment }

// Returns none unless this caretaker may report a repair for them.
pub fn resident(db: State, staff: Staff, member: Member) -> Resident? {
  home = try db.homes.get(member.id)
  if not home.is_confirmed or member.disabled or member.id == staff.id { return none }
  Resident { tenant_id: member.id, building_id: home.building_id, apartment: home.apartment }
}

export mutation report(
  staff: Staff,
  edit db: State,
  edit tx: Tx,
  seen: Seen<Resident>,
  title: Title,
  details: Paragraph,
) -> Text {
  Resident { tenant_id, building_id, apartment } = seen.value
  member = tx.members.get(tenant_id) else fail calls.not_found("There's no such tenant.")
  name = account.name_of(db, tenant_id)
  if tenant_id == staff.id {
    fail calls.invalid("Report your own repairs from your home page.")
  }

  if member.disabled { fail calls.invalid("{name}'s account is disabled.") }
  current = resident(db, staff, member) else fail calls.invalid("{name} has no confirmed home.")
  seen.check_unchanged(current, message: "{name} no longer lives there, so nothing was reported.")
  if repairs.limit_reached(db, tenant_id, tx.now) is some(limit) {
    reached = match limit {
      :open => "{max_open_repairs} open repairs"
      :recent => "{max_recent_reports} repairs in {recent_days} days"
    }

    fail calls.invalid("{name} has reached the limit of {reached}.")
  }

  id = tx.new_id()
  db.repairs.insert(id, Repair {
    tenant_id,
    building_id,
    apartment,
    title,
    details,
    reported: tx.now,
    may_use_key: false,  // Only the tenant can allow that.
    is_reported_by_caretaker: true,
  })

  id
}
