import ./example { example_plan }
import ./helpers { gateway }

fn renamed(from: Str, to: Str) -> Text { json.encode(example_plan()).replace(from, to) }

fn refusal(text: Str) -> Text? {
  _ = read_plan(text) catch problem { return problem.reason }
  none
}

test "a plan reads back as it was written" {
  expect read_plan(json.encode(example_plan())) == example_plan()
}

test "a file can't have a name that the forms refuse" {
  (from, to, reason) = each(
    ("Chenab", " ", "gateway 5: Enter a name."),
    ("Kaveri", "\u{a0}", "gateway 1: Enter a name."),
    ("Chenab", "kaveri ", "gateway 5: “Kaveri” is already in use."),
    ("Last Diwali", " ", "split 1: Enter a name."),
    ("Spread wide", " LOW fees", "split 3: “Low fees” is already in use."),
  )
  expect refusal(renamed(from, to)) == reason
}

test "a name in a file can be as long as in its form, and no longer" {
  (name, limit) = each(("Chenab", 24), ("Low fees", 40))
  expect read_plan(renamed(name, "क".repeat(limit))) succeeds
  expect read_plan(renamed(name, "क".repeat(limit + 1))) fails NotAPlan { .. }
}

test "a gateway in a file has to support a type, and any one will do" {
  var plan = example_plan()
  plan.change_gateways(:add(gateway("Tapi", 5, [Method.all[each(0..3)]])))
  expect read_plan(json.encode(plan)) == plan
  plan.change_gateways(:add(gateway("Beas", 5, [])))
  expect refusal(json.encode(plan)) == "gateway “Beas” supports no payment type"
}
