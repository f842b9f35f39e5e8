// Getting a plan into and out of this browser.
import browser
import icons { Icon }
import json
import uploads
import widgets/dialog
import widgets/toasts
import ../rules/example { example_plan }
import ../rules/plan { Plan }
import ../rules/plan_file { read_plan }
import ../workspace

pub view FileButtons() {
  <uploads.FileButton
    class="ghost icon"
    aria-label="Open a plan"
    data-tip="Open a plan"
    accept=".json"
    multiple={false}
    on.files={for file in value { open(file) }}
  >
    <Icon name={icons.folder_open}/>
  </uploads.FileButton>
  <button
    class="ghost icon"
    aria-label="Download this plan"
    data-tip="Download this plan"
    on.click={download()}
  >
    <Icon name={icons.download}/>
  </button>
}

pub view StorageNote() {
  <p class="footnote">
    "Your plan is kept in this browser, and is sent nowhere. The example’s gateways and figures are made up. "
    <button class="link" on.click={await offer_plan(example_plan(), "the example")}>
      "Go back to the example"
    </button>
  </p>
}

fn download() {
  Files.download(File([json.pretty(json.encode(workspace.plan))], "failover-plan.json"))
}

action open(file: File) {
  queue if running

  name = Files.name(file)
  text = await Files.read_text(file) else return refuse(name, "it isn’t text")
  opened = read_plan(text) catch problem { return refuse(name, problem.reason) }
  await offer_plan(opened, name)
}

fn refuse(name: Str, reason: Str) {
  toasts.show(
    "{name} isn’t a plan, so nothing has changed ({reason}).",
    kind: :error,
    duration: 12s,
  )
}

fn offer_plan(opened: Plan, source: Str) {
  if opened == workspace.plan { return toasts.show("That’s the plan that you have open.") }
  if not is_example() {
    parts = if workspace.plan.incidents.is_empty() {
      "gateways and splits"
    } else {
      "gateways, splits and incidents"
    }

    is_sure = await dialog.confirm(
      "Replace your plan with {source}?",
      detail: "Your forecast, {parts} will go, and Undo only lasts until you leave the page. To keep them, download your plan first.",
      accept: "Replace my plan",
      is_destructive: true,
    )
    if not is_sure { return }
  }

  replace_plan(opened, source)
}

pub fn replace_plan(opened: Plan, source: Str) {
  if workspace.change(it => it = copy opened) {
    toasts.show("Opened {source}. Undo brings back the plan that you had.")
  }
}

pub fn is_example() -> Bool { workspace.plan == example_plan() }
