// Splits, gateways and incidents are known by their names.
import unicode

pub type Name = Text where not it.is_empty(), "Enter a name."

// The most characters that a name may have.
pub const max_gateway_name = 24
pub const max_split_name = 40
pub const max_incident_name = 40

pub fn are_distinct<T>(items: [T], name_of: fn(T) -> Text) -> Bool {
  every later in 0..items.size {
    every earlier in 0..later { name_of(items[earlier]) != name_of(items[later]) }
  }
}

// A name isn't blank or too long, and differs from the others by more than case or outer spaces.
pub spec fn is_usable(name: Str, others: [Text], max_length: Int) -> Bool {
  not unicode.trim(name).is_empty()
    and name.char_count() <= max_length
    and every other in others { unicode.name_key(other) != unicode.name_key(name) }
}

pub spec fn are_usable(names: [Text], max_length: Int) -> Bool {
  every i, name in names { is_usable(name, names[..i], max_length) }
}

// Says what's wrong with a name that's been typed, if anything.
pub fn name_problem(typed: Str, taken: [Text], max_length: Int) -> Text? {
  claim (result is none) == is_usable(typed, taken, max_length)

  if unicode.trim(typed).is_empty() { return "Enter a name." }
  if typed.char_count() > max_length { return "Use at most {max_length} characters." }
  clash = try taken.first_where(name => unicode.name_key(name) == unicode.name_key(typed))
  "“{clash}” is already in use."
}

// The number of the first name that would be refused if they were typed in turn, and why.
pub fn names_problem(names: [Text], max_length: Int) -> Text? {
  claim (result is none) == are_usable(names, max_length)

  for i, name in names {
    if name_problem(name, names[..i], max_length) is some(problem) { return "{i + 1}: {problem}" }
  }

  none
}

expect name_problem(" ", [], 10) == "Enter a name."
expect name_problem(" low FEES ", ["Low fees"], 10) == "“Low fees” is already in use."
expect name_problem("Last Diwali", [], 10) == "Use at most 10 characters."
expect name_problem("दिवाली", ["Low fees"], 10) is none
