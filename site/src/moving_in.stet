// What a newcomer sees until the caretaker has confirmed where they live.
import ../../src/buildings
import ../../src/tenancies { Tenancy }
import ./layout { Field }

pub view MovingIn(asked: Tenancy?) {
  live listed = Server.buildings.list()

  <div class="stack short-form">
    <h1>"Where do you live?"</h1>
    if asked is some(home) {
      <p class="alert primary" role="status">
        "The caretaker has yet to confirm that you live in {home.building}, {home.apartment}. "
        "You can report repairs after that. If it's wrong, send it again."
      </p>
    }
    if @listed is some(choices) {
      if choices.is_empty() {
        <p class="empty">"The caretaker hasn't added any buildings yet. Please come back later."</p>
      } else {
        <form class="card" on.submit={await Server.tenancies.ask(form)}>
          <label>
            "Building"
            <select name="building_id" required>
              <option value="">"Choose…"</option>
              for building in choices {
                <option value={building.id}>{building.details.name}</option>
              }
            </select>
          </label>
          <Field label="Apartment" name="apartment" placeholder="3B" required/>
          <button class="primary">"Send to the caretaker"</button>
        </form>
      }
    }
  </div>
}
