// The form that adds, changes or removes a gateway.
import unicode
import widgets/dialog
import widgets/toasts
import ../losses { loss_question, loss_warning }
import ../rules/gateways { FlatFee, Gateway, PerMinute, Rate, Terms, find_last_resort }
import ../rules/lineup { GatewayChange }
import ../rules/methods { Method, by_method }
import ../rules/names { max_gateway_name, name_problem }
import ../workspace
import ./forms { watch_saved }

// One payment type's terms, as far as they've been typed.
data TermsForm {
  is_supported: Bool = false,
  success_rate: Rate? = none,
  fee_rate: Rate? = 0,
  flat_fee: FlatFee? = 0,
}

fn form_for(at: Size?, method: Method) -> TermsForm {
  position = at else return TermsForm {}
  terms = workspace.plan.gateways[position].terms.at(method) else return TermsForm {}
  TermsForm {
    is_supported: true,
    success_rate: terms.success_rate,
    fee_rate: terms.fee_rate,
    flat_fee: terms.flat_fee,
  }
}

fn TermsForm.terms(self) -> Terms? {
  if not @is_supported { return none }
  Terms { success_rate: try @success_rate, fee_rate: try @fee_rate, flat_fee: try @flat_fee }
}

// The name of the last resort, unless that's the gateway at this position.
fn other_last_resort(at: Size?) -> Text? {
  holder = try find_last_resort(workspace.plan.gateways)
  if at == holder { none } else { Text(workspace.plan.gateways[holder].name) }
}

// `at` is the gateway's position, or none for a new one.
pub view GatewayDialog(at: Size?, on.close) {
  live current = at.map(i => copy workspace.plan.gateways[i])
  live old_name = @current.map(gateway => Text(gateway.name))
  live saved = watch_saved(@current, "gateway")
  var name: Text = @old_name else ""
  var capacity: PerMinute? = @current?.capacity
  var forms = Method.all.map(method => form_for(at, method))
  var is_last_resort = @current?.is_last_resort else false
  live losing_tick = if @is_last_resort { other_last_resort(at) } else { none }
  var last_resort_seen = other_last_resort(at)
  var problem: Text? = none

  fn find_problem() -> Text? {
    if @saved.take_warning() is some(warning) { return warning }
    if @losing_tick is some(holder) and @last_resort_seen != holder {
      return "Another browser tab has changed the last resort, which is now {holder}. Cancel to keep that, or save again to take the tick from it."
    }

    taken = workspace.plan.gateway_names().filter(other => other != @old_name)
    if name_problem(@name, taken, max_gateway_name) is some(problem) { return problem }
    if not @forms.any(form => form.is_supported) { return "Tick at least one payment type." }
    if @capacity is none or @forms.any(form => form.is_supported and form.terms() is none) {
      return "Fill in the capacity, and the terms of each type that’s ticked."
    }

    none
  }

  fn submit() {
    @problem = find_problem()
    if @is_last_resort { @last_resort_seen = @losing_tick }
    if @problem is none and @capacity is some(capacity) {
      terms = by_method(method => @forms[Int(method)].terms())
      gateway = Gateway {
        name: unicode.trim(@name),
        capacity,
        terms,
        is_last_resort: @is_last_resort,
      }

      change: GatewayChange = if at is some(i) { :update(i, gateway) } else { :add(gateway) }
      if await apply(change, "Save anyway") { await on.close() }
    }
  }

  title = if @old_name is some(known) { "Change {known}" } else { "New gateway" }

  // An AlertDialog ignores a click outside, which would lose a half-filled form.
  <dialog.AlertDialog class="gateway-dialog" aria-label={title} on.close={on.close()}>
    <form on.submit={await submit()}>
      <h2>{title}</h2>
      <div class="pair">
        <label>"Name" <input autofocus maxlength={max_gateway_name} value={edit @name}/></label>
        <label>"Capacity a minute" <input inputmode="numeric" value={edit @capacity}/></label>
      </div>
      <div class="terms-grid">
        <small>"Supports"</small>
        <small>"Success %"</small>
        <small>"Fee %"</small>
        <small>"Flat fee ₹"</small>
        for method in Method.all {
          // allow(old-index): There is one form for each payment type, and they never move.
          <TermsFields method={method} form={edit @forms[Int(method)]}/>
        }
      </div>
      <p class="footnote">
        "Both fees are paid on each completed payment. A type that you tick starts with a share of 0%, unless no other gateway supports it."
      </p>
      <div>
        <label><input type="checkbox" checked={edit @is_last_resort}/>"Last resort"</label>
        <p class="footnote">
          "After all the overflow, it’s sent whatever would be turned away, even if its shares are 0%."
        </p>
        <p class="losing-tick warning" role="status">
          if @losing_tick is some(holder) {
            "{holder} will lose the tick, since a plan has only one last resort."
          }
        </p>
      </div>
      if @problem is some(problem) { <p class="danger" role="alert">{problem}</p> }
      <footer>
        if at is some(position) and workspace.plan.gateways.size > 1 {
          <button
            type="button"
            class="ghost danger remove"
            on.click={if await remove(position) { await on.close() }}
          >
            "Remove"
          </button>
        }
        <button type="button" on.click={on.close()}>"Cancel"</button>
        <button class="primary">"Save gateway"</button>
      </footer>
    </form>
  </dialog.AlertDialog>
}

view TermsFields(method: Method, edit form: TermsForm) {
  is_off = not @form.is_supported

  <label>
    <input type="checkbox" aria-label="Supports {method.name}" checked={edit @form.is_supported}/>
    {method.label}
  </label>
  <input
    inputmode="decimal"
    aria-label="{method.label} success rate"
    disabled={is_off}
    value={edit @form.success_rate}
  />
  <input
    inputmode="decimal"
    aria-label="{method.label} fee rate"
    disabled={is_off}
    value={edit @form.fee_rate}
  />
  <input
    inputmode="decimal"
    aria-label="{method.label} flat fee"
    disabled={is_off}
    value={edit @form.flat_fee}
  />
}

fn remove(at: Size) -> Bool {
  name = copy workspace.plan.gateways[at].name
  is_removed = await apply(:remove(at), "Remove gateway")
  if is_removed {
    toasts.show("Removed {name} from every split. Undo brings it back.")
  }

  is_removed
}

// Asks first if a split would lose a share, or an incident a fault. Returns whether the change was
// made.
fn apply(change: GatewayChange, accept: Str) -> Bool {
  var plan = copy workspace.plan
  if loss_warning(plan, change) is some(warning) {
    if not await workspace.confirm_loss(loss_question(plan.gateways, change), warning, accept) {
      return false
    }
  }

  plan.change_gateways(change)
  if change is :remove(_) { return workspace.change(it => it = copy plan) }
  workspace.change_keeping_scenario(it => it = copy plan)
}
