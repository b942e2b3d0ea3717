// Saves a tenant's ticks and keys. Only the server can tell whether a change would end a booking,
// since the page may be behind, so the tenant is asked when the server says so.
import widgets/dialog
import ../../share/half_days { HalfDay }
import ../../src/home_times { Tick }
import ../../src/repairs { OwnRepair }
import ./coming_visits { is_over }

pub action set_home(half_day: HalfDay, is_home: Bool) {
  restart if running for half_day

  await save_or_ask(gives_up => await Server.home_times.set(half_day, is_home, gives_up))
}

pub action set_key(id: Text, may_use_key: Bool) {
  restart if running for id

  await save_or_ask(gives_up => await Server.repairs.set_key(id, may_use_key, gives_up))
}

// `save` takes the half day that the tenant has given up, and returns one to ask them about if it
// saved nothing. That can happen again, since the job may have been rebooked while they decided.
fn save_or_ask<E>(save: fn(HalfDay?) -> HalfDay? fails E) {
  var given_up: HalfDay? = none
  while await save(given_up) is some(at_stake) {
    if not await agrees_to_lose_booking(at_stake) { return }
    given_up = at_stake
  }
}

// Giving access again doesn't bring a booking back, so a slip of the finger mustn't end one.
fn agrees_to_lose_booking(half_day: HalfDay) -> Bool {
  await dialog.confirm(
    "Give up your booking on {half_day.label()}?",
    detail: "What can't be reached then will wait for another visit. It keeps its place in the line.",
    accept: "Give it up",
    decline: "Keep it",
    is_destructive: true,
  )
}

// ## What the boxes show

// A box shows what's being saved until the server replies, and goes back if that isn't saved. But
// what looks like a booking's last way in stays on until the tenant has agreed to give it up.
pub fn shows_home(tick: Tick, booked: [OwnRepair]) -> Bool {
  saving = Server.home_times.set.pending_for(tick.half_day) else return tick.is_home
  is_last_way_in = not tick.has_ended and booked.any(repair => not wants_key(repair))
  saving.is_home or (is_last_way_in and saving.gives_up != tick.half_day)
}

pub fn shows_key(repair: OwnRepair, ticks: [Tick]) -> Bool {
  saving = Server.repairs.set_key.pending_for(repair.id) else return repair.may_use_key
  :booked(half_day) = repair.status else return saving.may_use_key
  is_last_way_in = not is_over(ticks, half_day)
    and not ticks.any(tick => tick.half_day == half_day and wants_home(tick))
  saving.may_use_key or (is_last_way_in and saving.gives_up != half_day)
}

// These two give the tenant's last choice, saved or not. The two above need it to tell whether the
// other way in will still be there, since its box may be showing as on against that choice.
fn wants_home(tick: Tick) -> Bool {
  Server.home_times.set.pending_for(tick.half_day)?.is_home else tick.is_home
}

fn wants_key(repair: OwnRepair) -> Bool {
  Server.repairs.set_key.pending_for(repair.id)?.may_use_key else repair.may_use_key
}
