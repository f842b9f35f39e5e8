// Figures as they're written in India, in lakhs and crores, whatever the browser's language.
import ./rules/fees { ExactPaise }

const lakh = 100_000
const crore = 10_000_000

// Groups digits as in 12,34,567.
pub fn count(number: Int) -> Text {
  require number >= 0

  if number < 1000 { return "{number}" }
  var text = (number % 1000).zero_pad(3), rest = number / 1000
  while rest >= 100 {
    text = "{(rest % 100).zero_pad(2)},{text}"
    rest /= 100
  }

  "{rest},{text}"
}

pub fn money(paise: Int) -> Text {
  if paise < 1000 * 100 { return "₹{hundredths(paise)}" }
  if rounded(paise, 100) < lakh { return "₹{count(rounded(paise, 100))}" }
  if rounded(paise, lakh) < 100 * 100 { return "₹{hundredths(rounded(paise, lakh))} lakh" }
  lakhs = rounded(paise, crore)
  "₹{count(lakhs / 100)}.{(lakhs % 100).zero_pad(2)} crore"
}

// In rupees, to this many decimal places.
pub fn exact_money(amount: ExactPaise, places: Int = 2) -> Text {
  require places >= 2

  scale = i128(10.pow(places - 2)) * 100
  units = (scale / 100 * amount.numerator + amount.denominator / 2) / amount.denominator
  "₹{count(Int(units / scale))}.{(units % scale).text().pad_start(places, '0')}"
}

// As in "₹1.00 to ₹1.09". A rise of less than a paisa gets as many places as it takes to show.
pub fn rise(before: ExactPaise, after: ExactPaise) -> Text {
  require after.is_above(before)

  var places = 2
  loop {
    (from, to) = (exact_money(before, places), exact_money(after, places))
    if from != to { return "{from} to {to}" }
    places += 1
  }
}

// A whole percentage, which is 0% or 100% only if that's exactly so.
pub fn percent(part: Int, whole: Int) -> Text {
  if part == 0 { return "0%" }
  if part == whole { return "100%" }
  match rounded(part * 100, whole) {
    0 => "<1%"
    100 => ">99%"
    other => "{other}%"
  }
}

pub fn hundredths(number: Int) -> Text { "{number / 100}.{(number % 100).zero_pad(2)}" }

// Joins names as in "A, B and C".
pub fn names(all: [Text]) -> Text {
  claim every name in all { result.contains(name) }

  if all.size < 2 { return all.join("") }
  "{all[..all.size - 1].join(", ")} and {all[all.size - 1]}"
}

fn rounded(number: Int, divisor: Int) -> Int { (number + divisor / 2) / divisor }

expect [0, 999, 1000, 100_005, 12_345_678].map(count)
  == ["0", "999", "1,000", "1,00,005", "1,23,45,678"]

expect [5, 99_999, 798_050].map(money) == ["₹0.05", "₹999.99", "₹7,981"]
expect [9_999_950, 187_177_905].map(money) == ["₹1.00 lakh", "₹18.72 lakh"]
expect money(999_999_999) == "₹1.00 crore"
expect exact_money(ExactPaise { numerator: 299_999, denominator: 3 }) == "₹1,000.00"
expect exact_money(ExactPaise { numerator: 200, denominator: 3 }, places: 4) == "₹0.6667"

expect [0, 1, 555, 999, 1000].map(part => percent(part, 1000))
  == ["0%", "<1%", "56%", ">99%", "100%"]

expect percent(0, 0) == "0%"
expect names(["A"]) == "A" and names(["A", "B", "C"]) == "A, B and C"
