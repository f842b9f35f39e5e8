// Says what a suggestion found, and what it gave up for that.
import widgets/toasts
import ./format { count, exact_money, rise }
import ./rules/search { Figures, Goal, Search }
import ./rules/shares { Shares, all_fit }
import ./verdict { every_scenario }

pub fn report(asked: Search, found: Shares, start: Shares) {
  require all_fit(found, asked.gateways) and all_fit(start, asked.gateways)
  claim if asked.goes_against_goal(found, start) {
    any toasts.show(text, kind) returned _ {
      text.starts_with("This goes against") and kind == :warning
    }
  }

  // It never says that shares survive while a counted scenario turns a payment away.
  claim before toasts.show(text, kind) {
    if asked.figures(found).turned_away > 0 {
      kind != :success
        and (text.ends_with("they still turn payments away.")
          or text == "No better shares were found.")
    }
  }

  if found == start { return toasts.show("No better shares were found.") }

  (now, was) = (asked.figures(found), asked.figures(start))
  ending = if now.turned_away > 0 {
    "These are the best shares found, but they still turn payments away."
  } else {
    "These shares survive {every_scenario(asked.incidents.size)}. Save or discard them."
  }

  kind: toasts.Kind = if now.turned_away > 0 { :warning } else { :success }
  if now.go_against(asked.goal, was) {
    toasts.show(
      "This goes against “{asked.goal.label}”. {trade_off(asked.goal, now, was)} {ending}",
      kind: :warning,
      duration: 20s,
    )
  } else if asked.goal == :cheap and fee_note(now, was) is some(note) {
    toasts.show("{note} {ending}", kind: kind, duration: 20s)
  } else {
    toasts.show(ending, kind: kind)
  }
}

// What a suggestion that goes against its goal gave up, and what it got for that.
fn trade_off(goal: Goal, now: Figures, was: Figures) -> Text {
  given_up = match (goal, was.price, now.price) {
    (:reliable, _, _) =>
      "The worst case fell from {count(was.worst_case)} to {count(now.worst_case)}"
    (:cheap, some(before), some(after)) =>
      "The price rose from {rise(before.amount(), after.amount())}"
    (:cheap, _, _) => panic("shares that place nothing have no price, and turn the most away")
  }

  "{given_up}, but the payments turned away, over all scenarios, fell from {count(was.turned_away)} to {count(now.turned_away)}."
}

// Completing more of a dear type raises the fees for each completed payment, even at a lower price.
fn fee_note(now: Figures, was: Figures) -> Text? {
  before = try was.fee_per_completed?.amount()
  after = now.fee_per_completed?.amount()
    else return "The fees for each completed payment were {exact_money(before)}. The price hasn’t risen, but now nothing completes in normal running."
  if not after.is_above(before) { return none }
  "The fees for each completed payment rose from {rise(before, after)}, but the price hasn’t risen."
}
