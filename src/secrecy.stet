// A proof about what a tenant's screen shows. Nothing calls it. access.tests tries every other
// route.
import server/backend { Now, User }
import server/private_rows { Private }
import ../share/half_days { HalfDay }
import ./account
import ./home_times
import ./repairs
import ./rows { Paragraph, Visit }
import ./state { State }

pub data Secrets {
  neighbor_id: Text,
  home_times: Private<List<HalfDay>>,
  repair_id: Text,
  notes: Private<Paragraph>,
  half_day: HalfDay,
  visit: Visit,
}

// Changing a neighbor's times, any notes or any visit's list makes no difference to that screen.
pub fn keeps_secrets(user: User, edit db: State, now: Now, secrets: Secrets) -> ProofOnly<Bool>
    fails nothing {
  claim result

  if secrets.neighbor_id == user.id { return proof_only(true) }
  before = reply_to(() => screen(user, db, now))
  db.home_times.put(secrets.neighbor_id, secrets.home_times)
  db.notes.put(secrets.repair_id, secrets.notes)
  db.visits.put(secrets.half_day, secrets.visit)
  after = reply_to(() => screen(user, db, now))
  proof_only(identical(before, after))
}

fn screen(
  user: User,
  db: State,
  now: Now,
) -> (account.Me, List<repairs.OwnRepair>, List<home_times.Tick>) {
  (account.me(user, db), repairs.mine(user, db), home_times.mine(user, db, now))
}

// A refusal could give a secret away too, so it's compared as well.
type Reply<T, E> = answered(T) | refused(E)

fn reply_to<T, E>(ask: fn() -> T fails E) -> Reply<T, E> {
  :answered(ask() catch failure { return :refused(failure) })
}
