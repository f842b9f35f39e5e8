import widgets/dialog
import widgets/shortcuts { Command }
import widgets/toasts
import widgets/tooltips
import ./rules/plan { Plan }
import ./views/compare_table { CompareTable }
import ./views/files { StorageNote, is_example, replace_plan }
import ./views/forecast { Forecast }
import ./views/gateway_table { GatewayTable }
import ./views/incident_table { IncidentTable }
import ./views/masthead { Masthead }
import ./views/typing { finish_typing_on_click }
import ./views/workbench { Workbench }
import ./workspace

// Undo doesn't outlast a reload, so only the untouched example is replaced without asking.
claim before replace_plan(_, _) { is_example returned true or dialog.confirm returned true }

// No split is deleted, or loses a share through a change to a gateway, until someone has said yes
// to a question that named it.
claim before Plan.remove_split(plan, at) {
  every i, split in plan.splits {
    i != at or any dialog.confirm(title: asked) returned true { asked.contains("“{split.name}”") }
  }
}

claim before Plan.change_gateways(plan, change) {
  every split in plan.splits {
    if change.takes_from(split.saved) or change.takes_from(split.draft) {
      any dialog.confirm(detail: asked) returned true { asked.contains("“{split.name}”") }
    }
  }
}

// The same goes for deleting an incident, or taking a fault from one.
claim before Plan.remove_incident(plan, at) {
  every i, incident in plan.incidents {
    i != at
      or any dialog.confirm(title: asked) returned true { asked.contains("“{incident.name}”") }
  }
}

claim before Plan.change_gateways(plan, change) {
  every incident in plan.incidents {
    if change.cuts(incident) {
      any dialog.confirm(detail: asked) returned true { asked.contains("“{incident.name}”") }
    }
  }
}

type Shortcut = undo | redo

view Page() {
  var listener = shortcuts.Listener()
  live commands = [
    Command { id: Shortcut.undo, label: "Undo", keys: "mod+z" },
    Command { id: Shortcut.redo, label: "Redo", keys: "mod+shift+z" },
  ]

  <div
    on.mount={finish_typing_on_click()}
    on.keydown={if @listener.press(event, @commands) is some(shortcut) { run(shortcut) }}
  >
    <Masthead/>
    <main>
      if workspace.is_unreadable {
        <p class="alert warning">
          "The plan in this browser couldn’t be read, so this is the example."
        </p>
      }
      <Workbench/>
      <CompareTable/>
      <IncidentTable/>
      <div class="bench">
        <Forecast/>
        <GatewayTable/>
      </div>
      <StorageNote/>
    </main>
    <dialog.ConfirmDialog/>
    <toasts.ToastList/>
    <tooltips.Tooltips/>
  </div>
}

fn run(shortcut: Shortcut) {
  match shortcut {
    :undo => workspace.step_back()
    :redo => workspace.step_forward()
  }
}
