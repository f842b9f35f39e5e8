// The sliders that set each gateway's share of each payment type.
import icons { Icon }
import ../format
import ../rules/methods { Method }
import ../rules/shares { Share, free_shares }
import ../workspace
import ./slider { Slider }
import ./split_actions { SaveBar, SplitMenu }
import ./suggest { Suggest }

pub view ShareEditor() {
  <section class="panel editor" aria-labelledby="shares-title">
    <header>
      <h2 id="shares-title">"Shares"</h2>
      <SplitMenu/>
    </header>
    for method in Method.all { <MethodShares method={method}/> }
    <SaveBar/>
    <Suggest/>
  </section>
}

view MethodShares(method: Method) {
  gateways = workspace.plan.gateways
  shares = workspace.shown.at(method)
  free_count = free_shares(shares, gateways, method).count(is_free => is_free)
  supporters = gateways.count(gateway => gateway.supports(method))

  <div class="method tone-{method.name}" role="group" aria-label="{method.label} shares">
    <h3>
      "{method.label} "
      <small>"{format.count(workspace.outcome.offered.at(method))} a minute"</small>
    </h3>
    for at, gateway in gateways {
      if gateway.supports(method) {
        <ShareRow
          method={method}
          name={gateway.name}
          share={shares[at]}
          can_trade={free_count > 1}
        />
      }
    }
    if supporters == 0 {
      <p class="footnote">
        "No gateway supports {method.name} payments, so they’re all turned away."
      </p>
    } else if supporters > 1 and free_count == 1 {
      <p class="footnote">"Unlock another share to move the one that’s left."</p>
    }
  </div>
}

view ShareRow(method: Method, name: Str, share: Share, can_trade: Bool) {
  at = workspace.plan.find_gateway(name) else return
  label = "{name}’s {method.name} share"
  is_fixed = share.is_locked or not can_trade or workspace.hides_draft

  <div class="share" class.unused={share.percent == 0}>
    <span>{name}</span>
    <Slider
      class="slider"
      aria-label={label}
      min="0"
      max="100"
      disabled={is_fixed}
      style.--percent="{share.percent}"
      position={share.percent}
      on.move={workspace.set_share(method, at, value)}
    />
    <input
      class="percent"
      inputmode="numeric"
      data-entry=""
      aria-label="{label} in percent"
      disabled={is_fixed}
      value={share.percent}
      on.change={workspace.set_share(method, at, value)}
    />
    <small>"%"</small>
    <button
      class="ghost icon small"
      aria-label="Lock {label}"
      aria-pressed={share.is_locked}
      data-tip="A locked share stays put while the others move"
      disabled={workspace.hides_draft}
      on.click={workspace.toggle_lock(method, at)}
    >
      <Icon name={if share.is_locked { icons.lock } else { icons.lock_open }}/>
    </button>
  </div>
}
