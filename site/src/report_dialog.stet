// The form on which a tenant reports a repair.
import ../../src/repairs
import ./form_dialog { FormDialog }
import ./layout { Field }

pub view ReportDialog(on.close) {
  <FormDialog label="New repair" on.close={on.close()}>
    <form
      on.submit={
        _ = await Server.repairs.report(form)
        on.close()
      }
    >
      <h2>"Report a repair"</h2>
      <Field
        label="What's wrong?"
        name="title"
        placeholder="The kitchen tap drips"
        required
        autocomplete="off"
      />
      <label>"Anything else that would help" <textarea name="details" rows="3"></textarea></label>
      <label>
        <input type="checkbox" name="may_use_key"/>
        "The caretaker may come in with a key while I'm out"
      </label>
      <label><input type="checkbox" name="cannot_wait"/> "This can't wait"</label>
      <p class="muted">"For a flood, a fire or a smell of gas, don't wait here. Phone for help."</p>
      <footer>
        <button type="button" on.click={on.close()}>"Cancel"</button>
        <button class="primary">"Send report"</button>
      </footer>
    </form>
  </FormDialog>
}
