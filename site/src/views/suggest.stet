// Buttons that search for better shares, and leave them as the split's unsaved changes.
import icons { Icon }
import widgets/toasts
import ../rules/methods { Method }
import ../rules/search { Goal, Search, strides }
import ../rules/shares { Shares, all_fit, keeps_locks }
import ../workspace

const max_passes = 25

pub view Suggest() {
  <div class="suggest">
    <h3>"Suggest shares"</h3>
    <p class="footnote" role="status">
      if suggest.running {
        "Searching…"
      } else {
        "Aims first to turn nobody away, and keeps your locks."
      }
    </p>
    <div class="row">
      for goal in Goal.all {
        <button data-tip={goal.detail} disabled={workspace.hides_draft} on.click={suggest(goal)}>
          <Icon name={icons.sparkles}/>{goal.label}
        </button>
      }
    </div>
  </div>
}

action suggest(goal: Goal) {
  restart if running

  (asked, before) = (search_for(goal), copy workspace.split)
  found = await climb(asked, before.draft)
  if search_for(goal) != asked or workspace.split != before {
    toasts.show("Something changed during the search, so its result wasn’t used.")
    return
  }

  if not workspace.change(it => it.set_draft(workspace.split_at, found)) { return }
  if found == before.draft {
    toasts.show("No better shares were found.")
  } else if asked.score(found).turned_away > 0 {
    toasts.show(
      "These are the best shares found, but they still turn payments away.",
      kind: :warning,
    )
  } else {
    toasts.show("These shares survive every outage. Save or discard them.", kind: :success)
  }
}

fn search_for(goal: Goal) -> Search {
  Search {
    goal,
    traffic: workspace.plan.traffic,
    surge: workspace.surge,
    gateways: workspace.plan.gateways,
  }
}

fn climb(asked: Search, start: Shares) -> Shares {
  require all_fit(start, asked.gateways)
  claim asked.is_fair_trade(result, start)
  claim every method: Method { keeps_locks(result.at(method), start.at(method)) }

  var best = start
  for _ in 0..max_passes {
    before = copy best
    for stride in strides {
      for method in Method.all {
        // The pause lets the page draw and hear clicks.
        await sleep(1ms)
        best = asked.improve(best, method, stride)
      }
    }

    if best == before { break }
  }

  best
}
