// What the forms for gateways and for incidents have in common.

// What a form is open for. That's kept by name, since another browser tab can change its position.
pub type Editing = new | existing(name: Text)

// Draws the form for that position among `names`, or for none if it's new. It draws nothing while
// another tab has taken the name away, or left no room for a new one.
pub view OpenForm(editing: Editing?, names: [Text], is_full: Bool, form: view(Size?)) {
  if editing is some(:new) and not is_full {
    form(none)
  } else if editing is some(:existing(name)) and names.find(name) is some(at) {
    form(at)
  }
}

// Watches what a form is open for, as it's saved in the plan. `noun` says what that is.
pub helper watch_saved<T: Copy + Owned + Equal>(saved: T, noun: Str) {
  var last_seen = saved

  // Gives one warning for each change that another tab makes, so that saving again replaces it.
  pub fn take_warning() -> Text? {
    if saved == @last_seen { return none }
    @last_seen = saved
    "Another browser tab has changed this {noun}. Cancel to keep that change, or save again to replace it."
  }
}
