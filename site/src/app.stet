import router
import widgets/dialog
import widgets/shortcuts
import widgets/toasts
import widgets/tooltips
import ./state/dragging
import ./state/timetable
import ./state/typing
import ./views/connections { Connections }
import ./views/diagram { Diagram }
import ./views/file_menu
import ./views/grid { Grid }
import ./views/impact_bar { ImpactBar }
import ./views/masthead { Masthead }
import ./views/problems { Problems }
import ./views/valley { Valley }

// Clear, Open and Restore the sample replace no timetable without a yes, unless it's the sample.
claim before file_menu.replace_plan(_, _) {
  dialog.confirm returned true or timetable.is_sample returned true
}

type Shortcut = undo | redo | cancel

// As a const, this would stop the claim above from being proved.
live commands = [
  shortcuts.Command { id: Shortcut.undo, label: "Undo", keys: "mod+z" },
  shortcuts.Command { id: Shortcut.redo, label: "Redo", keys: "mod+shift+z" },
  shortcuts.Command { id: Shortcut.cancel, label: "Cancel a drag", keys: "escape" },
]

task guard_unsaved_work {
  run while typing.draft is not none or timetable.is_unsaved

  await router.ask_before_leaving("Leave without saving?")
}

view Page() {
  var listener = shortcuts.Listener()

  <div
    class="page"
    on.keydown={match @listener.press(event, @commands) else return {
      :undo => timetable.step_back()
      :redo => timetable.step_forward()
      :cancel => dragging.cancel()
    }}
  >
    <Masthead/>
    <main>
      <div class="work">
        if timetable.is_unreadable {
          <p class="alert warning" role="alert">
            "Your saved timetable couldn't be read, so this is the sample."
          </p>
        }
        <Valley/>
        <Grid/>
        <Diagram/>
      </div>
      <aside><Problems/><Connections/></aside>
    </main>
    <ImpactBar/>
    <dialog.ConfirmDialog/>
    <toasts.ToastList/>
    <tooltips.Tooltips/>
  </div>
}
