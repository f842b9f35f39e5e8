// Buttons that search for better shares, and leave them as the split's unsaved changes.
import icons { Icon }
import widgets/toasts
import ../rules/methods { Method }
import ../rules/search { Goal, Search, score_is_fair, strides }
import ../rules/shares { Shares, all_fit, keeps_locks }
import ../story { fee_note, trade_off }
import ../verdict { every_scenario }
import ../workspace

const max_passes = 25

pub view Suggest() {
  <div class="suggest">
    <h3>"Suggest shares"</h3>
    <p class="footnote" role="status">
      if suggest.running {
        "Searching…"
      } else {
        "Aims first to turn nobody away, and keeps your locks."
      }
    </p>
    <div class="row">
      for goal in Goal.all {
        <button data-tip={goal.detail} disabled={workspace.hides_draft} on.click={suggest(goal)}>
          <Icon name={icons.sparkles}/>{goal.label}
        </button>
      }
    </div>
  </div>
}

action suggest(goal: Goal) {
  restart if running

  (asked, before) = (search_for(goal), copy workspace.split)
  found = await climb(asked, before.draft)
  if search_for(goal) != asked or workspace.split != before {
    toasts.show("Something changed during the search, so its result wasn’t used.")
    return
  }

  if workspace.change(it => it.set_draft(workspace.split_at, found)) {
    report(asked, found, before.draft)
  }
}

fn report(asked: Search, found: Shares, start: Shares) {
  require all_fit(found, asked.gateways) and all_fit(start, asked.gateways)
  claim if asked.goes_against_goal(found, start) {
    any toasts.show(text, kind) returned _ {
      text.starts_with("This goes against") and kind == :warning
    }
  }

  // It never says that shares survive while a counted scenario turns a payment away.
  claim before toasts.show(text, kind) {
    if asked.figures(found).turned_away > 0 {
      kind != :success
        and (text.ends_with("they still turn payments away.")
          or text == "No better shares were found.")
    }
  }

  if found == start { return toasts.show("No better shares were found.") }

  (now, was) = (asked.figures(found), asked.figures(start))
  ending = if now.turned_away > 0 {
    "These are the best shares found, but they still turn payments away."
  } else {
    "These shares survive {every_scenario(asked.incidents.size)}. Save or discard them."
  }

  kind: toasts.Kind = if now.turned_away > 0 { :warning } else { :success }
  if now.go_against(asked.goal, was) {
    toasts.show(
      "This goes against “{asked.goal.label}”. {trade_off(asked.goal, now, was)} {ending}",
      kind: :warning,
      duration: 20s,
    )
  } else if asked.goal == :cheap and fee_note(now, was) is some(note) {
    toasts.show("{note} {ending}", kind: kind, duration: 20s)
  } else {
    toasts.show(ending, kind: kind)
  }
}

fn search_for(goal: Goal) -> Search {
  Search {
    goal,
    traffic: workspace.plan.traffic,
    surge: workspace.surge,
    gateways: workspace.plan.gateways,
    incidents: workspace.plan.counted_incidents(),
  }
}

fn climb(asked: Search, start: Shares) -> Shares {
  require all_fit(start, asked.gateways)
  claim asked.is_fair_trade(result, start)
  claim every method: Method { keeps_locks(result.at(method), start.at(method)) }

  at_start = asked.figures(start)
  var best = start, score = asked.score(start, at_start)
  for _ in 0..max_passes {
    // The score never rises, which is all that `score_is_fair` needs.
    invariant all_fit(best, asked.gateways)
      and score == asked.score(best, at_start)
      and score <= asked.score(start, at_start)

    before = score
    for stride in strides {
      for method in Method.all {
        // The pause lets the page draw and hear clicks.
        await sleep(1ms)
        best = asked.improve(best, at_start, method, stride)
      }
    }

    score = asked.score(best, at_start)
    if score == before { break }
  }

  proof score_is_fair(asked, best, start)
  best
}
