// Buttons that search for better shares, and leave them as the split's unsaved changes.
import icons { Icon }
import widgets/toasts
import ../rules/methods { Method }
import ../rules/search { Goal, Search, score_is_fair, strides }
import ../rules/shares { Shares, all_fit, keeps_locks }
import ../suggestion { report }
import ../workspace

const max_passes = 25

pub view Suggest() {
  <div class="suggest">
    <h3>"Suggest shares"</h3>
    <p class="footnote" role="status">
      if suggest.running {
        "Searching…"
      } else {
        "Aims first to turn nobody away, and keeps your locks."
      }
    </p>
    <div class="row">
      for goal in Goal.all {
        <button data-tip={goal.detail} disabled={workspace.hides_draft} on.click={suggest(goal)}>
          <Icon name={icons.sparkles}/>{goal.label}
        </button>
      }
    </div>
  </div>
}

action suggest(goal: Goal) {
  restart if running

  (asked, before) = (search_for(goal), copy workspace.split)
  found = await climb(asked, before.draft)
  if search_for(goal) != asked or workspace.split != before {
    toasts.show("Something changed during the search, so its result wasn’t used.")
    return
  }

  if workspace.change(it => it.set_draft(workspace.split_at, found)) {
    report(asked, found, before.draft)
  }
}

fn search_for(goal: Goal) -> Search {
  Search {
    goal,
    traffic: workspace.plan.traffic,
    surge: workspace.surge,
    gateways: workspace.plan.gateways,
    incidents: workspace.plan.counted_incidents(),
  }
}

fn climb(asked: Search, start: Shares) -> Shares {
  require all_fit(start, asked.gateways)
  claim asked.is_fair_trade(result, start)
  claim every method: Method { keeps_locks(result.at(method), start.at(method)) }

  at_start = asked.figures(start)
  var best = start, score = asked.score(start, at_start)
  for _ in 0..max_passes {
    // The score never rises, which is all that `score_is_fair` needs.
    invariant all_fit(best, asked.gateways)
      and score == asked.score(best, at_start)
      and score <= asked.score(start, at_start)

    before = score
    for stride in strides {
      for method in Method.all {
        // The pause lets the page draw and hear clicks.
        await sleep(1ms)
        best = asked.improve(best, at_start, method, stride)
      }
    }

    score = asked.score(best, at_start)
    if score == before { break }
  }

  proof score_is_fair(asked, best, start)
  best
}
