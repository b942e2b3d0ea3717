// The forms on which a repair is reported, by its tenant or by the caretaker for them.
import calls
import widgets/toasts
import ../../src/on_behalf { Resident }
import ../../src/repairs
import ./form_dialog { FormDialog }
import ./layout { Field }

pub view ReportDialog(on.close) {
  <FormDialog label="New repair" on.close={on.close()}>
    <form
      on.submit={
        _ = await Server.repairs.report(form)
        on.close()
      }
    >
      <h2>"Report a repair"</h2>
      <ReportFields/>
      <label>
        <input type="checkbox" name="may_use_key"/>
        "The caretaker may come in with a key while I'm out"
      </label>
      <label><input type="checkbox" name="cannot_wait"/> "This can't wait"</label>
      <p class="muted">"For a flood, a fire or a smell of gas, don't wait here. Phone for help."</p>
      <footer>
        <button type="button" on.click={on.close()}>"Cancel"</button>
        <button class="primary">"Send report"</button>
      </footer>
    </form>
  </FormDialog>
}

pub view ReportForDialog(name: Str, home: Str, resident: Resident, on.close) {
  live decision = calls.deciding_on(resident)

  <FormDialog label="New repair for {name}" on.close={on.close()}>
    <form
      key={resident.tenant_id}
      on.submit={
        _ = await Server.on_behalf.report(@decision.seen, form)
        toasts.show("The repair is reported for {name}.", kind: :success)
        on.close()
      }
    >
      <hgroup class="typed"><h2>"Report a repair for {name}"</h2><p>{home}</p></hgroup>
      <ReportFields/>
      <p class="muted typed">
        "{name} will read the title and details, which can't be changed later."
      </p>
      <footer>
        <button type="button" on.click={on.close()}>"Cancel"</button>
        <button class="primary">"Send report"</button>
      </footer>
    </form>
  </FormDialog>
}

view ReportFields() {
  <Field
    label="What's wrong?"
    name="title"
    placeholder="The kitchen tap drips"
    required
    autocomplete="off"
  />
  <label>"Anything else that would help" <textarea name="details" rows="3"></textarea></label>
}
