// The gateways, with their capacities and terms.
import fields
import icons { Icon }
import extra/data_table { column }
import ../format
import ../rules/gateways { Terms }
import ../rules/methods { Method }
import ../rules/plan { max_gateways }
import ../workspace
import ./forms { Editing, OpenForm }
import ./gateway_dialog { GatewayDialog }

data Row { at: Size, name: Text, capacity: Int }
Row is fields.Fields

live gateways = workspace.plan.gateways

pub view GatewayTable() {
  var editing: Editing? = none
  live rows = List.filled_by(@gateways.size, at => Row {
    at,
    name: @gateways[at].name,
    capacity: @gateways[at].capacity,
  })

  live columns = [
    column("name", "Gateway", cell_class: "wrap"),
    column("capacity", "Capacity"),
    column("card", "Card", has_data: false),
    column("bank", "Bank", has_data: false),
    column("wallet", "Wallet", has_data: false),
    data_table.actions_column("Edit"),
  ]
  live table = data_table.table(@rows, row => row.name, @columns)
  is_full = @gateways.size == max_gateways

  <section id="gateways" class="panel" aria-labelledby="gateways-title">
    <header>
      <hgroup>
        <h2 id="gateways-title">"Gateways"</h2>
        <p>"Capacity is in payments a minute, and is shared by all the types."</p>
      </hgroup>
      <button disabled={is_full} on.click={@editing = :new}>
        <Icon name={icons.plus}/>"Add gateway"
      </button>
    </header>
    <data_table.Table table={@table} label="Gateways">
      view cell(row, field) {
        gateway = @gateways.get(row.at) else return
        if Method.from_name(field) is some(method) {
          <TermsCell terms={gateway.terms.at(method)}/>
        } else if field == "name" {
          <div>
            <strong class="gateway-name">{row.name}</strong>
            if gateway.is_last_resort {
              <div><span class="badge primary last-resort">"Last resort"</span></div>
            }
          </div>
        } else if field == "capacity" {
          <span class="capacity">{format.count(row.capacity)}</span>
        } else {
          <button
            class="ghost icon"
            aria-label="Edit {row.name}"
            on.click={@editing = :existing(row.name)}
          >
            <Icon name={icons.pencil}/>
          </button>
        }
      }
    </data_table.Table>
    if is_full {
      <p class="footnote">"A plan holds {max_gateways} gateways."</p>
    }
  </section>
  <OpenForm editing={@editing} names={workspace.plan.gateway_names()} is_full={is_full}>
    view form(at) { <GatewayDialog at={at} on.close={@editing = none}/> }
  </OpenForm>
}

view TermsCell(terms: Terms?) {
  <div class="terms">
    if terms is some(offered) {
      <div>"{offered.success_rate}% succeed"</div>
      <div class="muted">{fee_text(offered)}</div>
    } else {
      <span class="muted">"Not supported"</span>
    }
  </div>
}

fn fee_text(terms: Terms) -> Text {
  match (terms.fee_rate > 0, terms.flat_fee > 0) {
    (true, true) => "{terms.fee_rate}% + ₹{terms.flat_fee} fee"
    (true, false) => "{terms.fee_rate}% fee"
    (false, true) => "₹{terms.flat_fee} fee"
    (false, false) => "No fee"
  }
}
