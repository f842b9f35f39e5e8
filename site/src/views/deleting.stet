// Deletes a split or an incident, after asking.
import widgets/toasts
import ../workspace

// Each case has a position in the plan.
pub type Deletable = split(Size) | incident(Size)

pub fn delete(target: Deletable) {
  var plan = copy workspace.plan
  name = match target {
    :split(at) => copy plan.splits[at].name
    :incident(at) => copy plan.incidents[at].name
  }

  (question, accept) = match target {
    :split(_) => ("Delete “{name}”?", "Delete split")
    :incident(_) => ("Delete the incident “{name}”?", "Delete incident")
  }

  detail = "Undo only lasts until you leave the page."
  if not await workspace.confirm_loss(question, detail, accept) { return }

  match target {
    :split(at) => plan.remove_split(at)
    :incident(at) => plan.remove_incident(at)
  }

  if workspace.change(it => it = copy plan) {
    toasts.show("Deleted “{name}”. Undo brings it back.")
  }
}
