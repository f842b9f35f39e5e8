// The drill of the split that's open: its verdict, its scenarios, and one of those in detail.
import icons { Icon }
import ../comparison { is_counted, scenario_name, scenarios }
import ../format
import ../rules/drill { Scenario }
import ../rules/methods { Method }
import ../steps { advice, steps }
import ../verdict { Health, health, verdict }
import ../workspace
import ./flow { Flow }

pub view DrillPanel() {
  overall = verdict(workspace.plan.gateways, workspace.results)

  <section id="drill" class="panel" aria-label="Outage drill">
    <header>
      <h2 class="verdict health-{overall.health.name}">
        <HealthIcon state={overall.health}/>{overall.text}
      </h2>
    </header>
    <div class="scenarios" role="group" aria-label="Scenario">
      for position, scenario in scenarios(workspace.plan) key position {
        <ScenarioButton scenario={scenario}/>
      }
    </div>
    <Flow/>
    <Story/>
  </section>
}

view HealthIcon(state: Health) {
  match state {
    :clear => <Icon name={icons.circle_check}/>
    :swamped => <Icon name={icons.triangle_alert}/>
    :losing => <Icon name={icons.octagon_x}/>
  }
}

view ScenarioButton(scenario: Scenario) {
  outcome = workspace.results.scenario(scenario)
  state = health(outcome)
  is_uncounted = not is_counted(workspace.plan, scenario)

  <button
    class="plain scenario health-{state.name}"
    class.uncounted={is_uncounted}
    aria-pressed={workspace.scenario == scenario}
    on.click={workspace.show_scenario(scenario)}
  >
    <b>{scenario_name(workspace.plan, scenario)}</b>
    <small>
      match state {
        :clear => "All placed"
        :swamped => "{outcome.swamped_count()} swamped"
        :losing => "{format.count(outcome.totals().turned_away)} turned away"
      }
    </small>
    if is_uncounted { <span class="badge">"Not counted"</span> }
  </button>
}

view Story() {
  gateways = workspace.plan.gateways
  outcome = workspace.outcome

  <div class="story">
    <h3>"What happens each minute"</h3>
    <ol>
      for i, step in steps(gateways, outcome) key i { <li>{step}</li> }
    </ol>
    for method in Method.all {
      lost = outcome.turned_away.at(method)
      if lost > 0 {
        <p class="advice">
          <b>"{method.label}: {format.count(lost)} turned away. "</b>
          {advice(gateways, outcome, method)}
        </p>
      }
    }
  </div>
}
