import widgets/shortcuts { Command }
import widgets/toasts
import widgets/tooltips
import ./views/compare_table { CompareTable }
import ./views/files { StorageNote }
import ./views/forecast { Forecast }
import ./views/gateway_table { GatewayTable }
import ./views/masthead { Masthead }
import ./views/workbench { Workbench }
import ./workspace

type Shortcut = undo | redo

view Page() {
  var listener = shortcuts.Listener()
  live commands = [
    Command { id: Shortcut.undo, label: "Undo", keys: "mod+z" },
    Command { id: Shortcut.redo, label: "Redo", keys: "mod+shift+z" },
  ]

  <div on.keydown={if @listener.press(event, @commands) is some(shortcut) { run(shortcut) }}>
    <Masthead/>
    <main>
      if workspace.is_unreadable {
        <p class="alert warning">
          "The plan in this browser couldn’t be read, so this is the example."
        </p>
      }
      <Workbench/>
      <CompareTable/>
      <div class="bench">
        <Forecast/>
        <GatewayTable/>
      </div>
      <StorageNote/>
    </main>
    <toasts.ToastList/>
    <tooltips.Tooltips/>
  </div>
}

fn run(shortcut: Shortcut) {
  match shortcut {
    :undo => workspace.step_back()
    :redo => workspace.step_forward()
  }
}
