// The saved plan, and the part of it that's being looked at.
import storage
import ./rules/drill { run_drill }
import ./rules/example { example_plan }
import ./rules/traffic { Surge }

live store = storage.slot("plan", example_plan())
pub live plan = @store.value

// Choices are kept by name, so that they stay right when something else is removed.
var split_name = ""
var down_name: Text? = @plan.gateways[0].name
pub var surge: Surge = 100

pub live split_at = @plan.find_split(@split_name) else 0
pub live split = @plan.splits[@split_at]
pub live down = if @down_name is some(name) { @plan.find_gateway(name) } else { none }
pub live results = run_drill(@plan.traffic, @surge, @plan.gateways, @split.draft)
pub live outcome = @results.scenario(@down)

pub fn show_split(name: Str) { @split_name = name }

pub fn show_scenario(down: Size?) { @down_name = down.map(at => Text(@plan.gateways[at].name)) }

pub fn set_surge(surge: Surge) { @surge = surge }
