// Where a minute's payments go in the scenario that's open.
import ../diagram { Fate, Side, lay_out }
import ../format
import ../labels { fault_label }
import ../rules/faults { no_fault }
import ../rules/fees { fee_per_completed }
import ../rules/gateways { Gateway }
import ../rules/methods { Method, total }
import ../rules/outcome { all_types }
import ../workspace

const method_tones: [Literal; 3] = ["tone-card", "tone-bank", "tone-wallet"]
const fate_tones: [Literal; 3] = ["tone-completed", "tone-failed", "tone-turned_away"]

pub view Flow() {
  live layout = lay_out(workspace.results, workspace.scenario)
  totals = workspace.outcome.totals()

  <div class="diagram" style.--height="{@layout.height}px">
    <Nodes
      class="sources"
      side={@layout.sources}
      labels={Method.all.map(method => Text(method.label))}
      tones={method_tones}
    />
    <Ribbons class="inflow" side={@layout.sources} height={@layout.height} tones={method_tones}/>
    <ul class="loads" aria-label="Load on each gateway">
      for at, gateway in workspace.plan.gateways { <Load at={at} gateway={gateway}/> }
      <li class="nowhere" class.used={totals.turned_away > 0}>
        <b>"Nowhere to go"</b>
        <span>{format.count(totals.turned_away)}</span>
      </li>
    </ul>
    <Ribbons class="outflow" side={@layout.fates} height={@layout.height} tones={fate_tones}/>
    <Nodes
      class="fates"
      side={@layout.fates}
      labels={Fate.all.map(fate => Text(fate.label))}
      tones={fate_tones}
    />
  </div>
  <div class="caption">
    <p class="legend"><i></i>"Own share"<i class="spilled"></i>"Overflow from others"</p>
    <p class="fees">
      "Fees " <b>{format.money(totals.cost)}</b> " a minute"
      if fee_per_completed(totals) is some(fee) {
        ", or "
        <b>{format.money(fee.amount().rounded())}</b>
        " a completed payment"
      }
    </p>
  </div>
}

view Nodes(side: Side, labels: [Text], tones: [Literal], ...dl) {
  <dl class="nodes" ...>
    for i, node in side.nodes key i {
      <div
        class="node {tones[i]}"
        style.--top="{node.top}px"
        style.--thickness="{node.thickness}px"
      >
        <dt>{labels[i]}</dt>
        <dd>{format.count(node.amount)}</dd>
      </div>
    }
  </dl>
}

// Empty ribbons are drawn too, so that they can grow smoothly when the scenario changes.
view Ribbons(side: Side, height: F64, tones: [Literal], ...svg) {
  <svg class="ribbons" viewBox="0 0 100 {height}" preserveAspectRatio="none" aria-hidden="true" ...>
    for i, ribbon in side.ribbons key i {
      <path class={tones[ribbon.node]} class.flowing={ribbon.thickness > 0.0} d={ribbon.path()}/>
    }
  </svg>
}

view Load(at: Size, gateway: Gateway) {
  outcome = workspace.outcome
  work = outcome.work.get(at) else return
  load = all_types(work).received()
  (is_down, is_swamped) = (outcome.is_down(at), outcome.is_swamped(at))
  fault = outcome.faults[at]

  // A gateway that's down is drawn against the capacity that's been lost.
  capacity = if is_down { Int(gateway.capacity) } else { outcome.lanes[at].capacity }
  own = outcome.first_round[at].taken
  mix = Method.all.map(method => "{format.count(work.at(method).received())} {method.name}")
  summary = "{format.names(mix)}, of which {format.count(outcome.spilled_in(at))} came as overflow"

  <li class="load" class.down={is_down} class.swamped={is_swamped} tabindex="0" data-tip={summary}>
    <b>{gateway.name}</b>
    <span class="badge" class.danger={is_down} class.warning={is_swamped}>
      if is_down {
        "Down"
      } else if is_swamped {
        "Swamped"
      } else {
        {format.percent(load, capacity)}
      }
    </span>
    <span class="amount">"{format.count(load)} of {format.count(capacity)}"</span>
    if not is_down and fault != no_fault { <small class="fault">{fault_label(fault)}</small> }
    <div class="gauge-line">
      <div class="gauge" role="img" aria-label={summary}>
        for method in Method.all {
          <Part method={method} amount={own.at(method)} capacity={capacity}/>
        }
        for method in Method.all {
          <Part
            class="spilled"
            method={method}
            amount={work.at(method).received() - own.at(method)}
            capacity={capacity}
          />
        }
      </div>
      if gateway.is_last_resort { <small class="last-resort">"Last resort"</small> }
    </div>
  </li>
}

view Part(method: Method, amount: Int, capacity: Int, ...i) {
  <i
    class="tone-{method.name}"
    style.width="{F64(amount) * 100.0 / F64(max(capacity, 1))}%"
    ...
  ></i>
}
