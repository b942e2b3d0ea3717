// The caretaker's list of accounts, and of where each person lives.
import calls
import fields
import icons { Icon }
import extra/data_table { DataTable }
import widgets/menus
import widgets/toasts
import ../../src/account
import ../../src/people { Person }
import ../../src/roles { Role }
import ../../src/tenancies { Tenancy }
import ./form_dialog { FormDialog }
import ./layout { Field, Shell }
import ./report_dialog { ReportForDialog }

data Line { id: Text, name: Text, email: Text, home: Text, role: Text }

Line is fields.Fields

fn Line.new(person: Person) -> Line {
  Person { id, name, email, .. } = person
  account_state = if person.is_disabled {
    ", disabled"
  } else if person.is_invited {
    ", invited"
  } else {
    ""
  }

  Line { id, name, email, home: home_label(person), role: "{person.role.name}{account_state}" }
}

// This is blank until their home is confirmed.
fn home_label(person: Person) -> Text {
  match person.home {
    some(tenancy) if tenancy.is_confirmed => "{tenancy.building}, {tenancy.apartment}"
    else => ""
  }
}

view PeopleScreen() at "/people" in Shell {
  live everyone = await Server.people.list()
  live me = await Server.account.me()
  live columns = [
    data_table.column("name", "Name"),
    data_table.column("email", "Email"),
    data_table.column("home", "Home"),
    data_table.column("role", "Role", filter: true),
    data_table.actions_column("Actions"),
  ]
  live table = data_table.table(
    @everyone.map(person => Line(person)),
    line => line.id,
    @columns,
    default_sort: "name",
  )
  var is_inviting = false

  // This is a copy from when the form opened. If they move meanwhile, the form keeps what was typed
  // and the home that it was typed for.
  var reporting_for: Person? = none

  <title>"People"</title>
  <header>
    <hgroup>
      <h1>"People"</h1><p>"Tenants can join by themselves, and you confirm where they live."</p>
    </hgroup>
    <button on.click={@is_inviting = true}><Icon name={icons.mail}/>"Invite someone"</button>
  </header>
  for person in @everyone {
    if person.home is some(home) and not home.is_confirmed {
      <Newcomer person={person} home={home}/>
    }
  }
  <DataTable table={@table} label="People">
    view cell(line, field) {
      if field != "actions" {
        {@table.cell_text(line, field)}
      } else if @everyone.first_where(it => it.id == line.id) is some(person)
          and (person.may_change or person.resident is not none) {
        <PersonMenu
          person={person}
          is_manager={@me.is_manager}
          on.report={@reporting_for = person}
        />
      }
    }
  </DataTable>
  if @is_inviting {
    <InviteDialog is_manager={@me.is_manager} on.close={@is_inviting = false}/>
  }
  if @reporting_for is some(person) and person.resident is some(resident) {
    <ReportForDialog
      name={person.name}
      home={home_label(person)}
      resident={resident}
      on.close={@reporting_for = none}
    />
  }
}

view Newcomer(person: Person, home: Tenancy) {
  live decision = calls.deciding_on(home)

  <div class="card row">
    <p>
      <strong>{person.name}</strong>
      " ({person.email}) says that they live in "
      <strong>"{home.building}, {home.apartment}"</strong>"."
    </p>
    <button
      class="end"
      aria-label="Decline {person.email}"
      on.click={await Server.tenancies.end(@decision.seen)}
    >
      "Decline"
    </button>
    <button
      class="primary"
      aria-label="Confirm {person.email}"
      on.click={await Server.tenancies.confirm(@decision.seen)}
    >
      "Confirm"
    </button>
  </div>
}

view PersonMenu(person: Person, is_manager: Bool, on.report) {
  var is_moving_out = false

  <menus.Menu class="ghost icon" aria-label="Change {person.email}">
    view label() { <Icon name={icons.ellipsis}/> }
    if person.resident is not none {
      <menus.MenuItem on.click={on.report()}>"Report a repair…"</menus.MenuItem>
    }
    if person.may_change {
      if person.home?.is_confirmed == true {
        <menus.MenuItem on.click={@is_moving_out = true}>"Move out…"</menus.MenuItem>
      }
      for role in Role.all.filter(it => is_manager and it != person.role) key role {
        <menus.MenuItem on.click={await Server.people.set_role(person.id, role)}>
          "Make {role.name}"
        </menus.MenuItem>
      }
      <menus.MenuItem
        on.click={await Server.people.set_disabled(person.id, not person.is_disabled)}
      >
        if person.is_disabled { "Enable" } else { "Disable" }
      </menus.MenuItem>
      if person.is_invited {
        <menus.MenuItem on.click={await Server.people.withdraw(person.id)}>
          "Withdraw the invitation"
        </menus.MenuItem>
      }
    }
  </menus.Menu>
  if @is_moving_out and person.home is some(home) {
    <MoveOutDialog name={person.name} home={home} on.close={@is_moving_out = false}/>
  }
}

view MoveOutDialog(name: Str, home: Tenancy, on.close) {
  live decision = calls.deciding_on(home)

  <FormDialog label="Move {name} out" on.close={on.close()}>
    <form
      on.submit={
        await Server.tenancies.end(@decision.seen)
        await on.close()
      }
    >
      <h2>"Has {name} left {home.building}, {home.apartment}?"</h2>
      <p>"Their open repairs will be canceled, since they can no longer let you in."</p>
      <footer>
        <button type="button" on.click={on.close()}>"Cancel"</button>
        <button class="danger">"Move out"</button>
      </footer>
    </form>
  </FormDialog>
}

view InviteDialog(is_manager: Bool, on.close) {
  <FormDialog label="Invitation" on.close={on.close()}>
    <form
      on.submit={
        await Server.people.invite(form)
        toasts.show("The invitation is on its way.", kind: :success)
        on.close()
      }
    >
      <h2>"Invite someone"</h2>
      <Field label="Their name" name="name" required autocomplete="off"/>
      <Field label="Their email" name="email" type="email" required autocomplete="off"/>
      <label>
        "Their role"
        <select name="role">
          for role in Role.all.filter(it => is_manager or it is :tenant) key role {
            <option value={role}>{role.name}</option>
          }
        </select>
      </label>
      if is_manager {
        <p class="muted">"A manager can demote or disable any other manager, including you."</p>
      }
      <footer>
        <button type="button" on.click={on.close()}>"Cancel"</button>
        <button class="primary">"Invite"</button>
      </footer>
    </form>
  </FormDialog>
}
