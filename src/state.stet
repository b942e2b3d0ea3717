// What the server saves, and the rules that it follows. Rows are held in memory, and each change is
// synced to a log on disk before the reply is sent.
import server/members
import server/saved_state
import server/store
import ./roles { Role }
import ./rows { Building, Home, UserName }

pub type State {
  pub names: store.Table<Text, UserName> = store.Table(),  // by user id
  pub buildings: store.Table<Text, Building> = store.Table(),
  pub homes: store.Table<Text, Home> = store.Table(),  // by tenant id
}

pub State is store.Tables

pub const database = saved_state.Database<State>.new()

// Users sign in with an email address that they've shown is theirs. Their session is in a cookie.
pub const store_options: saved_state.Options = saved_state.Options {
  members: members.Options {
    token_transport: :cookie,
    names: :confirmed_emails,
    // This lets a manager who leaves be removed by another.
    top_role: Role.manager.rank(),
  },
}

pub State is saved_state.Stored {
  keeps_members = true
  keeps_jobs = true
  staff_role = Role.caretaker.rank()  // The lowest rank for an export that takes `Staff`.

  // This runs after every change, whichever mutation made it. If a rule is broken, nothing is
  // saved.
  fn rules(before: State, after: State, edit tx: saved_state.Tx) {
    // A new table won't compile until it's listed here.
    State { names, buildings, homes } = after
    is_caretaker = tx.role >= Role.caretaker.rank()

    only_own_name = names.all_changes(before.names, (id, _, _) => id == tx.user_id)
    tx.guard_rule("only the caretaker can set someone else's name", is_caretaker or only_own_name)

    desk_is_untouched = buildings.all_changes(before.buildings, (_, _, _) => false)
    kept_desk = tx.keeps_rule("only the caretaker runs the desk", is_caretaker or desk_is_untouched)
    proved require kept_desk

    is_just_asking = homes.all_changes(before.homes, (id, old_home, new_home) => {
      id == tx.user_id and old_home?.is_confirmed != true and new_home?.is_confirmed != true
    })

    kept_homes = tx.keeps_rule(
      "only the caretaker settles where someone lives",
      is_caretaker or is_just_asking,
    )
    proved require kept_homes
  }
}
