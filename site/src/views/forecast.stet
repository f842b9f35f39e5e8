// The traffic that's expected, and how it compares with the gateways' capacity.
import ../format
import ../rules/methods { Method }
import ../workspace

pub view Forecast() {
  traffic = workspace.plan.traffic
  capacities = workspace.plan.gateways.map(gateway => Int(gateway.capacity))

  <section id="forecast" class="panel" aria-labelledby="forecast-title">
    <hgroup>
      <h2 id="forecast-title">"Forecast"</h2>
      <p>"The sale’s busiest minute."</p>
    </hgroup>
    <div class="demand">
      <span></span>
      <small>"Payments"</small>
      <small>"Average amount ₹"</small>
      for method in Method.all {
        <b>{method.label}</b>
        <input
          inputmode="numeric"
          data-entry=""
          aria-label="{method.label} payments a minute"
          value={traffic.at(method).per_minute}
          on.change={workspace.change(it => it.traffic.at(method).per_minute = value)}
        />
        <input
          inputmode="numeric"
          data-entry=""
          aria-label="Average {method.name} amount"
          value={traffic.at(method).average_rupees}
          on.change={workspace.change(it => it.traffic.at(method).average_rupees = value)}
        />
      }
    </div>
    <ul class="list sums">
      <Sum
        label="All payments"
        count={Method.all.sum(method => Int(traffic.at(method).per_minute))}
      />
      <Sum label="All capacity" count={capacities.sum()}/>
      <Sum
        label="Without the largest gateway"
        count={capacities.sum() - (capacities.max() else 0)}
      />
    </ul>
  </section>
}

view Sum(label: Str, count: Int) {
  <li><div>{label}</div><b>{format.count(count)}</b></li>
}
