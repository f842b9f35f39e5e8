import widgets/dialog
import widgets/shortcuts { Command }
import widgets/toasts
import widgets/tooltips
import ./views/compare_table { CompareTable }
import ./views/files { StorageNote, is_example, replace_plan }
import ./views/forecast { Forecast }
import ./views/gateway_table { GatewayTable }
import ./views/masthead { Masthead }
import ./views/workbench { Workbench }
import ./workspace

// Undo doesn't outlast a reload, so only the untouched example is replaced without asking.
claim before replace_plan(_, _) { is_example returned true or dialog.confirm returned true }

type Shortcut = undo | redo

view Page() {
  var listener = shortcuts.Listener()
  live commands = [
    Command { id: Shortcut.undo, label: "Undo", keys: "mod+z" },
    Command { id: Shortcut.redo, label: "Redo", keys: "mod+shift+z" },
  ]

  <div on.keydown={if @listener.press(event, @commands) is some(shortcut) { run(shortcut) }}>
    <Masthead/>
    <main>
      if workspace.is_unreadable {
        <p class="alert warning">
          "The plan in this browser couldn’t be read, so this is the example."
        </p>
      }
      <Workbench/>
      <CompareTable/>
      <div class="bench">
        <Forecast/>
        <GatewayTable/>
      </div>
      <StorageNote/>
    </main>
    <dialog.ConfirmDialog/>
    <toasts.ToastList/>
    <tooltips.Tooltips/>
  </div>
}

fn run(shortcut: Shortcut) {
  match shortcut {
    :undo => workspace.step_back()
    :redo => workspace.step_forward()
  }
}
