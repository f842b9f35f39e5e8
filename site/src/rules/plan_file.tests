import ./example { example_plan }
import ./gateways { Gateway }
import ./helpers {
  abc_plan, cards_out, flaky, gateway, last_resorts, same_bank, throttled, with_last_resort,
}
import ./incidents { Incident }

fn renamed(from: Str, to: Str) -> Text { json.encode(example_plan()).replace(from, to) }

fn refusal(text: Str) -> Text? {
  _ = read_plan(text) catch problem { return problem.reason }
  none
}

test "a plan reads back as it was written" {
  expect read_plan(json.encode(example_plan())) == example_plan()
}

test "a file can't have a name that the forms refuse" {
  (from, to, reason) = each(
    ("Chenab", " ", "gateway 5: Enter a name."),
    ("Kaveri", "\u{a0}", "gateway 1: Enter a name."),
    ("Chenab", "kaveri ", "gateway 5: “Kaveri” is already in use."),
    ("Last Diwali", " ", "split 1: Enter a name."),
    ("Spread wide", " LOW fees", "split 3: “Low fees” is already in use."),
  )
  expect refusal(renamed(from, to)) == reason
}

test "a name in a file can be as long as in its form, and no longer" {
  (name, limit) = each(("Chenab", 24), ("Low fees", 40))
  expect read_plan(renamed(name, "क".repeat(limit))) succeeds
  expect read_plan(renamed(name, "क".repeat(limit + 1))) fails NotAPlan { .. }
}

test "a gateway in a file has to support a type, and any one will do" {
  var plan = example_plan()
  plan.change_gateways(:add(gateway("Tapi", 5, [Method.all[each(0..3)]])))
  expect read_plan(json.encode(plan)) == plan
  plan.change_gateways(:add(gateway("Beas", 5, [])))
  expect refusal(json.encode(plan)) == "gateway “Beas” supports no payment type"
}

fn with_incidents() -> Plan {
  abc_plan(incidents: [throttled(), cards_out(), flaky(), same_bank(must_survive: false)])
}

test "incidents read back as they were written, and a file from before them has none" {
  expect read_plan(json.encode(with_incidents())) == with_incidents()
  older = json.encode(example_plan()).replace(`,"incidents":[]`, "")
  expect not older.contains("incidents") and read_plan(older) == example_plan()
}

test "an incident's name in a file is held to the rules for a split's" {
  text = json.encode(with_incidents())
  expect refusal(text.replace("Flaky", " throttled"))
    == "incident 3: “Throttled” is already in use."
  expect refusal(text.replace("Flaky", " ")) == "incident 3: Enter a name."
  expect refusal(text.replace("Flaky", "क".repeat(41))) == "incident 3: Use at most 40 characters."
  expect refusal(text.replace("Flaky", "क".repeat(40))) is none
}

test "a file can't have an incident that the form would refuse" {
  (good, bad) = each(
    ("Flaky", "Throttled"),
    (`"capacity_percent":50`, `"capacity_percent":0`),
    (`"capacity_percent":50`, `"capacity_percent":100`),
    (`"capacity_percent":50`, `"capacity_percent":49.5`),
    (`"success_fall":40`, `"success_fall":0`),
    (`"success_fall":40`, `"success_fall":101`),
    (`"card":true`, `"card":false`),
    (`"card":true,"bank":false,"wallet":false`, `"card":true,"bank":false,"wallet":true`),
    (`"down","down"`, `"down"`),
    (`"down","down"`, `"down","down","down"`),
  )
  expect read_plan(json.encode(with_incidents()).replace(good, bad)) fails NotAPlan { .. }
}

test "a file can have six incidents, and no more" {
  count = each(6, 7)
  incidents = List.filled_by(count, i => Incident { ..flaky(), name: "No{i}" })
  text = json.encode(abc_plan()).replace(`"incidents":[]`, "\"incidents\":{json.encode(incidents)}")
  expect (refusal(text) is none) == (count == 6)
}

test "the last resort reads back as it was written, and a file from before that has none" {
  plan = with_last_resort(example_plan(), "Chenab")
  expect last_resorts(read_plan(json.encode(plan))) == ["Chenab"]
  older = json.encode(example_plan()).replace(`,"is_last_resort":false`, "")
  expect not older.contains("last_resort") and read_plan(older) == example_plan()
  expect last_resorts(example_plan()).is_empty()
}

test "a file can't have two last resorts" {
  one = json.encode(with_last_resort(example_plan(), "Chenab"))
  kaveri = example_plan().gateways[0]
  two = one.replace(json.encode(kaveri), json.encode(Gateway { ..kaveri, is_last_resort: true }))
  expect refusal(one) is none
  expect read_plan(two) fails NotAPlan { .. }
}
