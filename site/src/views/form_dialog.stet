import router
import widgets/dialog

// Undo can't bring back a form, so once it has been changed, Escape and a reload ask first.
pub view FormDialog(is_changed: Bool, on.close, children: view(), ...dialog) {
  task guard_changes {
    run while is_changed

    await router.ask_before_leaving("Leave without saving?")
  }

  action escape() {
    skip if running

    if not is_changed
        or await dialog.confirm(
          "Discard your changes?",
          accept: "Discard",
          decline: "Keep editing",
          is_destructive: true,
        ) {
      await on.close()
    }
  }

  <dialog.AlertDialog on.close={escape()} ...>children()</dialog.AlertDialog>
}
