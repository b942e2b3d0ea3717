// The buildings that the caretaker looks after.
import editing { Draft }
import ../../src/buildings { ListedBuilding }
import ./layout { Field, Shell }

view BuildingsScreen() at "/buildings" in Shell {
  live listed = await Server.buildings.list()

  <title>"Buildings"</title>
  <h1>"Buildings"</h1>
  <div class="columns">
    <div class="wide">
      if @listed.is_empty() {
        <p class="empty">"Add your first building, so that tenants can say where they live."</p>
      }
      <ul class="list">
        for building in @listed { <BuildingRow building={building}/> }
      </ul>
    </div>
    <form
      class="card"
      on.submit={
        _ = await Server.buildings.add(form)
        form.reset()
      }
    >
      <h2>"Add a building"</h2>
      <Field label="Name" name="name" required autocomplete="off"/>
      <Field label="Address" name="address" autocomplete="off"/>
      <button class="primary">"Add building"</button>
    </form>
  </div>
}

view BuildingRow(building: ListedBuilding) {
  var is_editing = false

  <li tabindex="-1">
    if @is_editing {
      <BuildingEditor building={building} on.close={@is_editing = false}/>
    } else {
      <div><strong>{building.details.name}</strong><small>{building.details.address}</small></div>
      <button class="ghost" aria-label="Edit {building.details.name}" on.click={@is_editing = true}>
        "Edit"
      </button>
    }
  </li>
}

view BuildingEditor(building: ListedBuilding, on.close) {
  var draft = Draft.of(building.details)

  <form
    class="row"
    edits={edit @draft}
    key={building.id}
    on.submit={
      await Server.buildings.update(building.id, form)
      on.close()
    }
  >
    <Field label="New name" value={edit @draft.name} required autofocus/>
    <Field label="New address" value={edit @draft.address}/>
    <button class="primary">"Save"</button>
    <button type="button" on.click={on.close()}>"Cancel"</button>
  </form>
}
