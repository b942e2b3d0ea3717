// A dialog that asks before Escape, or a click outside it, throws away what has been typed.
import widgets/dialog

pub view FormDialog(label: Str, on.close, children: view()) {
  var has_typing = false

  fn close() {
    may_close = not @has_typing
      or await dialog.confirm(
        "Discard what you've written?",
        accept: "Discard it",
        decline: "Keep writing",
        is_destructive: true,
      )
    if may_close { await on.close() }
  }

  <dialog.Dialog aria-label={label} on.input={@has_typing = true} on.close={await close()}>
    children()
  </dialog.Dialog>
}
