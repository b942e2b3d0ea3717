// Proofs that what a tenant is sent doesn't depend on their neighbors, the notes or the visits, or
// on the caretaker's hours unless their home is confirmed. Nothing calls them. Each makes one call
// in two states, and compares the replies.
import server/backend { Now, Tx, User }
import server/private_rows { Private }
import ../share/half_days { HalfDay }
import ./access
import ./account
import ./buildings
import ./home_times
import ./repairs
import ./rows { Apartment, Paragraph, Repair, Title, Visit }
import ./state { State }
import ./tenancies
import ./visit_mail { Notice }

// Two states look alike to a tenant if they agree on all that the tenant may know. They can differ
// in any other way: in every neighbor's repairs, keys, times and home, and in the notes and visits.
pub spec fn look_alike(tenant_id: Text, a: State, b: State) -> Bool {
  have_same_repairs = every id: Text { a.repair_of(tenant_id, id) == b.repair_of(tenant_id, id) }
  have_same_hours =
    identical(a.usual_hours, b.usual_hours) and identical(a.special_hours, b.special_hours)
  have_same_repairs
    and a.names.row(tenant_id) == b.names.row(tenant_id)
    and a.homes.row(tenant_id) == b.homes.row(tenant_id)
    and identical(a.home_times.row(tenant_id), b.home_times.row(tenant_id))
    and identical(a.buildings, b.buildings)
    and a.time_zone == b.time_zone
    and (have_same_hours or a.homes.row(tenant_id)?.is_confirmed != true)
}

// Only the tenants of these jobs can tell that anything has changed. The mutations in visits.stet
// claim this, so they can't copy a secret to where a neighbor would see it.
pub spec fn shows_only_to_tenants_of(job_ids: [Text], before: State, after: State) -> Bool {
  every tenant_id: Text {
    look_alike(tenant_id, before, after)
      or any id in job_ids { before.repair_of(tenant_id, id) is not none }
  }
}

pub data Secrets {
  repair_id: Text,
  repair: Repair,
  home_times: Private<List<HalfDay>>,
  noted_id: Text,
  notes: Private<Paragraph>,
  half_day: HalfDay,
  visit: Visit,
}

// If `look_alike` ever compared a secret, the proofs below would stop covering it, and this would
// fail. The neighbor is whoever has `secrets.repair`.
pub fn change_secrets(tenant_id: Text, edit db: State, secrets: Secrets) -> ProofOnly<Bool>
    fails nothing {
  proved require secrets.repair.tenant_id != tenant_id
  proved require db.repairs.row(secrets.repair_id)?.tenant_id != tenant_id
  claim result

  db.repairs.put(secrets.repair_id, secrets.repair)
  db.home_times.put(secrets.repair.tenant_id, secrets.home_times)
  db.notes.put(secrets.noted_id, secrets.notes)
  db.visits.put(secrets.half_day, secrets.visit)
  proof_only(look_alike(tenant_id, old db, db))
}

// The same for the hours, which are a secret from anyone who has no confirmed home.
pub fn change_hours(user_id: Text, edit db: State, other: State) -> ProofOnly<Bool> fails nothing {
  proved require db.homes.row(user_id)?.is_confirmed != true
  claim result

  db.usual_hours = copy other.usual_hours
  db.special_hours = copy other.special_hours
  proof_only(look_alike(user_id, old db, db))
}

// ## Queries

pub fn see_account(user: User, a: State, b: State) -> ProofOnly<Bool> fails nothing {
  proved require look_alike(user.id, a, b)
  claim result

  in_a = reply_to(() => account.me(user, a))
  in_b = reply_to(() => account.me(user, b))
  proof_only(identical(in_a, in_b))
}

pub fn see_buildings(user: User, a: State, b: State) -> ProofOnly<Bool> fails nothing {
  proved require look_alike(user.id, a, b)
  claim result

  in_a = reply_to(() => buildings.list(user, a))
  in_b = reply_to(() => buildings.list(user, b))
  proof_only(identical(in_a, in_b))
}

pub fn see_times(user: User, a: State, b: State, now: Now) -> ProofOnly<Bool> fails nothing {
  proved require look_alike(user.id, a, b)
  claim result

  in_a = reply_to(() => home_times.mine(user, a, now))
  in_b = reply_to(() => home_times.mine(user, b, now))
  proof_only(identical(in_a, in_b))
}

pub fn see_repairs(user: User, a: State, b: State) -> ProofOnly<Bool> fails nothing {
  proved require look_alike(user.id, a, b)
  claim result

  proof same_own_repairs(user, a, b)
  in_a = reply_to(() => repairs.mine(user, a))
  in_b = reply_to(() => repairs.mine(user, b))
  proof_only(identical(in_a, in_b))
}

// ## Mutations
// The states also look alike afterward, so no later call can tell them apart either.

pub fn ask_for_home(
  user: User,
  edit a: State,
  edit b: State,
  building_id: Text,
  apartment: Apartment,
) -> ProofOnly<Bool> fails nothing {
  proved require look_alike(user.id, a, b)
  claim result

  in_a = reply_to(() => tenancies.ask(user, edit a, building_id, apartment))
  in_b = reply_to(() => tenancies.ask(user, edit b, building_id, apartment))
  proof_only(identical(in_a, in_b) and look_alike(user.id, a, b))
}

pub fn report(
  user: User,
  edit a: State,
  edit b: State,
  edit tx_a: Tx,
  edit tx_b: Tx,
  title: Title,
  details: Paragraph,
  may_use_key: Bool,
  cannot_wait: Bool,
) -> ProofOnly<Bool> fails nothing {
  proved require look_alike(user.id, a, b) and identical(tx_a, tx_b)
  claim result

  // The limits on repairs count only the tenant's own.
  proof same_own_repairs(user, a, b)
  spec open_in_a = a.repairs.rows_with(it => it.open_for_tenant, user.id)
  spec open_in_b = b.repairs.rows_with(it => it.open_for_tenant, user.id)
  prove every id: Text { open_in_a.get(id) == open_in_b.get(id) }
  prove open_in_a.size() == open_in_b.size()
  in_a = reply_to(
    () => repairs.report(user, edit a, edit tx_a, title, details, may_use_key, cannot_wait)
  )
  in_b = reply_to(
    () => repairs.report(user, edit b, edit tx_b, title, details, may_use_key, cannot_wait)
  )
  prove (in_a is :answered(_)) == (in_b is :answered(_))
  prove if in_a is :refused(_) { identical(in_a, in_b) }
  prove if identical(in_a, in_b) { look_alike(user.id, a, b) }
  proof_only(identical(in_a, in_b) and look_alike(user.id, a, b))
}

pub fn ask_to_hurry(
  user: User,
  edit a: State,
  edit b: State,
  edit tx_a: Tx,
  edit tx_b: Tx,
  id: Text,
) -> ProofOnly<Bool> fails nothing {
  proved require look_alike(user.id, a, b)
  claim result

  in_a = reply_to(() => repairs.ask_to_hurry(user, edit a, edit tx_a, id))
  in_b = reply_to(() => repairs.ask_to_hurry(user, edit b, edit tx_b, id))
  proof_only(identical(in_a, in_b) and look_alike(user.id, a, b))
}

pub fn set_key(
  user: User,
  edit a: State,
  edit b: State,
  now: Now,
  id: Text,
  may_use_key: Bool,
  gives_up: HalfDay?,
) -> ProofOnly<Bool> fails nothing {
  proved require look_alike(user.id, a, b)
  claim result

  in_a = reply_to(() => repairs.set_key(user, edit a, now, id, may_use_key, gives_up))
  in_b = reply_to(() => repairs.set_key(user, edit b, now, id, may_use_key, gives_up))
  proof_only(identical(in_a, in_b) and look_alike(user.id, a, b))
}

pub fn cancel(user: User, edit a: State, edit b: State, now: Now, id: Text) -> ProofOnly<Bool>
    fails nothing {
  proved require look_alike(user.id, a, b)
  claim result

  in_a = reply_to(() => repairs.cancel(user, edit a, now, id))
  in_b = reply_to(() => repairs.cancel(user, edit b, now, id))
  proof_only(identical(in_a, in_b) and look_alike(user.id, a, b))
}

pub fn tick(
  user: User,
  edit a: State,
  edit b: State,
  now: Now,
  half_day: HalfDay,
  is_home: Bool,
  gives_up: HalfDay?,
) -> ProofOnly<Bool> fails nothing {
  proved require look_alike(user.id, a, b)
  claim result

  proof same_own_repairs(user, a, b)
  in_a = reply_to(() => home_times.set(user, edit a, now, half_day, is_home, gives_up))
  in_b = reply_to(() => home_times.set(user, edit b, now, half_day, is_home, gives_up))
  proof_only(identical(in_a, in_b) and look_alike(user.id, a, b))
}

// ## Mail

pub fn read_mail(notice: Notice, a: State, b: State, now: Moment, site_url: Href) -> Bool
    fails nothing {
  proved require look_alike(notice.tenant_id, a, b)
  claim result

  (ids_a, ids_b) = (a.repair_ids(notice.tenant_id), b.repair_ids(notice.tenant_id))
  proof same_members_sorted(ids_a, ids_b, (x, y) => x < y)
  prove every id in ids_a { identical(a.repairs.row(id), b.repairs.row(id)) }
  prove identical(
    ids_a.filter_map(id => a.repairs.get(id)),
    ids_b.filter_map(id => b.repairs.get(id)),
  )
  in_a = visit_mail.compose(a, notice, now, site_url)
  in_b = visit_mail.compose(b, notice, now, site_url)
  in_a == in_b
}

// ## Helpers

// The two lists have the same rows, and both are in the order of their ids.
proof fn same_own_repairs(user: User, a: State, b: State) {
  require look_alike(user.id, a, b)
  claim identical(access.own_repairs(a, user), access.own_repairs(b, user))

  same_members_sorted(access.own_repairs(a, user), access.own_repairs(b, user), (x, y) => y.0 < x.0)
}

// A refusal could give a secret away too, so it's compared as well.
type Reply<T, E> = answered(T) | refused(E)

fn reply_to<T, E>(ask: fn() -> T fails E) -> Reply<T, E> {
  :answered(ask() catch failure { return :refused(failure) })
}
