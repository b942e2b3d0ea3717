// How a repair moves from one status to another. Its callers have checked who is asking.
import ./state { State }

// Permission to use the key ends with the repair.
pub fn cancel(edit db: State, id: Str) {
  _ = db.repairs.update(id, repair => {
    repair.status = :canceled
    repair.may_use_key = false
  })
}

// This is for a tenant who can no longer withdraw it themselves.
pub fn withdraw_all_access(edit db: State, tenant_id: Str) {
  db.home_times.remove(tenant_id)
  for id in db.open_repair_ids(tenant_id) {
    _ = db.repairs.update(id, repair => { repair.may_use_key = false })
  }
}
