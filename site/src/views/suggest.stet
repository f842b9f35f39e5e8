// Buttons that search for better shares, and leave them as the split's unsaved changes.
import icons { Icon }
import widgets/toasts
import ../rules/search { Goal, Search }
import ../suggestion { report }
import ../workspace

pub view Suggest() {
  <div class="suggest">
    <h3>"Suggest shares"</h3>
    <p class="footnote" role="status">
      if suggest.running {
        "Searching…"
      } else {
        "Aims first to turn nobody away, and keeps your locks."
      }
    </p>
    <div class="row">
      for goal in Goal.all {
        <button data-tip={goal.detail} disabled={workspace.hides_draft} on.click={suggest(goal)}>
          <Icon name={icons.sparkles}/>{goal.label}
        </button>
      }
    </div>
  </div>
}

action suggest(goal: Goal) {
  restart if running

  (asked, before) = (search_for(goal), copy workspace.split)

  // The pause lets the page draw and hear clicks.
  found = await asked.climb(before.draft, () => await sleep(1ms))
  if search_for(goal) != asked or workspace.split != before {
    toasts.show("Something changed during the search, so its result wasn’t used.")
    return
  }

  if workspace.change(it => it.set_draft(workspace.split_at, found)) {
    report(asked, found, before.draft)
  }
}

fn search_for(goal: Goal) -> Search {
  Search {
    goal,
    traffic: workspace.plan.traffic,
    surge: workspace.surge,
    gateways: workspace.plan.gateways,
    incidents: workspace.plan.counted_incidents(),
  }
}
