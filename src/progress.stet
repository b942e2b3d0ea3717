// How a repair moves from one status to another. Its callers have checked who is asking.
import ./state { State }

// Permission to use the key ends with the repair.
pub fn cancel(edit db: State, id: Str) {
  _ = db.repairs.update(id, repair => {
    repair.status = :canceled
    repair.may_use_key = false
  })
}
