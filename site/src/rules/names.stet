// Splits and gateways are known by their names.
import unicode

pub type Name = Text where not it.is_empty(), "Enter a name."

pub fn are_distinct<T>(items: [T], name_of: fn(T) -> Text) -> Bool {
  every later in 0..items.size {
    every earlier in 0..later { name_of(items[earlier]) != name_of(items[later]) }
  }
}

// Says what's wrong with a name that's been typed, if anything.
pub fn name_problem(typed: Str, taken: [Text]) -> Text? {
  if unicode.trim(typed).is_empty() { return "Enter a name." }
  clash = try taken.first_where(name => unicode.name_key(name) == unicode.name_key(typed))
  "“{clash}” is already in use."
}

expect name_problem(" ", []) == "Enter a name."
expect name_problem(" low FEES ", ["Low fees"]) == "“Low fees” is already in use."
expect name_problem("दिवाली", ["Low fees"]) is none
