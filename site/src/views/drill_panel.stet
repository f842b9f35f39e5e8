// The drill of the split that's open: its verdict, its scenarios, and one of those in detail.
import icons { Icon }
import ../comparison { scenario_name, scenarios }
import ../format
import ../rules/methods { Method }
import ../story { Health }
import ../workspace
import ./flow { Flow }

pub view DrillPanel() {
  verdict = story.verdict(workspace.plan.gateways, workspace.results)

  <section id="drill" class="panel" aria-label="Outage drill">
    <header>
      <h2 class="verdict health-{verdict.health.name}">
        <HealthIcon health={verdict.health}/>{verdict.text}
      </h2>
    </header>
    <div class="scenarios" role="group" aria-label="Scenario">
      for position, down in scenarios(workspace.plan.gateways) key position {
        <Scenario down={down}/>
      }
    </div>
    <Flow/>
    <Story/>
  </section>
}

view HealthIcon(health: Health) {
  match health {
    :clear => <Icon name={icons.circle_check}/>
    :swamped => <Icon name={icons.triangle_alert}/>
    :losing => <Icon name={icons.octagon_x}/>
  }
}

view Scenario(down: Size?) {
  outcome = workspace.results.scenario(down)
  health = story.health(outcome)

  <button
    class="plain scenario health-{health.name}"
    aria-pressed={workspace.down == down}
    on.click={workspace.show_scenario(down)}
  >
    <b>{scenario_name(workspace.plan.gateways, down)}</b>
    <small>
      match health {
        :clear => "All placed"
        :swamped => "{outcome.swamped_count()} swamped"
        :losing => "{format.count(outcome.totals().turned_away)} turned away"
      }
    </small>
  </button>
}

view Story() {
  gateways = workspace.plan.gateways
  outcome = workspace.outcome

  <div class="story">
    <h3>"What happens each minute"</h3>
    <ol>
      for i, step in story.steps(gateways, outcome) key i { <li>{step}</li> }
    </ol>
    for method in Method.all {
      lost = outcome.turned_away.at(method)
      if lost > 0 {
        <p class="advice">
          <b>"{method.label}: {format.count(lost)} turned away. "</b>
          {story.advice(gateways, outcome, method)}
        </p>
      }
    }
  </div>
}
