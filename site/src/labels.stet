// Short names for faults and for sets of payment types.
import ./format { names }
import ./rules/faults { Fault }
import ./rules/methods { Method, Methods, no_methods }

// What's wrong with a gateway in a few words, which is empty if nothing is.
pub fn fault_label(fault: Fault) -> Text {
  :up(impairment) = fault else return "down"
  var parts = List<Text>()
  if impairment.capacity_percent is some(percent) { parts.push("keeps {percent}% of capacity") }
  if impairment.types_out != no_methods { parts.push("{type_names(impairment.types_out)} out") }
  if impairment.success_fall is some(points) {
    parts.push("success −{points.with_noun("point", "points")}")
  }

  parts.join(" · ")
}

// As in "card and bank".
pub fn type_names(types: Methods) -> Text {
  names(Method.all.filter(method => types.at(method)).map(method => Text(method.name)))
}
