// Reads the steps as a colleague would, from their words alone, and adds them up.
import ./rules/faults { Fault, no_fault }
import ./rules/gateways { Gateway }
import ./rules/helpers { card_traffic, gateway, impaired }
import ./rules/methods { Counts, Method, by_method, no_payments, plus, total }
import ./rules/outcome { Outcome, all_types, play }
import ./rules/shares { Share, Shares, all_fit, refit }
import ./story { steps }

// Round figures, so that a gateway is often exactly full.
type Thousands = Int where 0 <= it <= 6
type Fifths = Int where 0 <= it <= 5
type Position = Int where 0 <= it <= 3
type Trouble = fine | down | halved | out(Method) | halved_and_out(Method)

data Drawn { capacity: Thousands, lacks: List<Method>, trouble: Trouble }

data Draw {
  gateways: [Drawn; 4],
  traffic: [Thousands; 3],
  cuts: [[Fifths; 3]; 3],
  last_resort: Position?,
}

fn Draw.lineup(self) -> List<Gateway> {
  List.filled_by(4, i => {
    types = Method.all.filter(method => not @gateways[i].lacks.has(method))
    Gateway {
      ..gateway(["A", "B", "C", "D"][i], @gateways[i].capacity * 1000, types),
      is_last_resort: @last_resort == i,
    }
  })
}

fn Draw.shares(self) -> Shares {
  by_method(method => {
    cuts = [0] + @cuts[Int(method)].map(cut => cut * 20).sorted() + [100]
    refit(List.filled_by(4, i => Share { percent: cuts[i + 1] - cuts[i] }), @lineup(), method)
  })
}

fn Draw.played(self) -> Outcome {
  var traffic = card_traffic(0)
  for method in Method.all { traffic.at(method).per_minute = @traffic[Int(method)] * 1000 }

  (gateways, shares) = (@lineup(), @shares())
  faults = List.filled_by(4, i => match @gateways[i].trouble {
    :fine => no_fault
    :down => Fault.down
    :halved => impaired(keeps: 50)
    :out(method) => impaired(out: [method]).limited_to(gateways[i])
    :halved_and_out(method) => impaired(keeps: 50, out: [method]).limited_to(gateways[i])
  })

  if not all_fit(shares, gateways) { panic("the test's shares don't fit") }
  play(traffic, 100, gateways, shares, faults)
}

fn numbers_in(sentence: Str) -> List<Int> {
  sentence.words().list().filter_map(word => {
    word.replace(",", "").replace(".", "").replace("(", "").replace(")", "").to_int()
  })
}

// As in "500 card payments".
fn typed_count(sentence: Str) -> Counts {
  by_method(method => {
    number = numbers_in(sentence)[0]
    if sentence.replace(",", "").contains("{number} {method.name} payment") { number } else { 0 }
  })
}

// Where the sentences so far have put the payments that had to move.
data Books {
  waiting: Int = 0,
  spilling: Int = 0,
  stuck: Counts = no_payments,
  for_last_resort: Int = 0,
  caught: Int = 0,
  passed_over: Int = 0,
  turned_away: Int = 0,
}

fn Books.enter(edit self, sentence: Str) {
  numbers = numbers_in(sentence)
  if sentence.contains("has to go elsewhere") or sentence.contains(" over ") {
    @waiting += numbers[0]
  } else if sentence.contains("can’t spill, since") {
    @waiting -= numbers[0]
    @stuck = plus(@stuck, typed_count(sentence))
  } else if sentence.contains("since no gateway supports") {
    @stuck = plus(@stuck, typed_count(sentence))
  } else if sentence.starts_with("An overflow of") {
    expect numbers[0] == @waiting
    (@spilling, @waiting) = (@spilling + @waiting, 0)
  } else if sentence.starts_with("That swamps") {
    (@spilling, @waiting) = (@spilling - numbers[0], numbers[0])
  } else if sentence.starts_with("In all") {
    expect numbers[0] == total(@stuck) and (numbers.size == 1 or numbers[1..].sum() == numbers[0])
    if sentence.contains("last resort") {
      @for_last_resort = numbers[0]
    } else {
      @turned_away = numbers[0]
    }
  } else if sentence.contains("as the last resort") {
    @caught = if sentence.contains("took none") { 0 } else { numbers[numbers.size - 1] }
    if sentence.contains("it’s down") { @passed_over = @for_last_resort }
  } else if sentence.starts_with("It had no room for") or sentence.starts_with("It wasn’t sent") {
    @passed_over += numbers[0]
  } else if sentence.starts_with("In the end") {
    expect numbers[0] == @passed_over
    @turned_away = numbers[0]
  }
}

fn sentences_of(told: [Text]) -> List<Text> {
  told.flat_map(step => step.split_text(". ").list().map(sentence => Text(sentence)))
}

test "in any scenario, the steps account once for each payment that has to move" (draw: Draw) {
  outcome = draw.played()
  told = steps(draw.lineup(), outcome)
  var books = Books {}
  for sentence in sentences_of(told) { books.enter(sentence) }

  // The figures to agree with are those of the gateways, and not of the rounds.
  received = outcome.work.sum(work => all_types(work).received())
  own = outcome.first_round.sum(offer => total(offer.taken))
  expect books.waiting == 0 and books.spilling + books.caught == received - own
  expect books.stuck == plus(outcome.turned_away, outcome.caught())
  expect books.for_last_resort == books.caught + books.passed_over
  expect books.turned_away == total(outcome.turned_away)
  expect told[told.size - 1].contains("turned away") == (books.turned_away > 0)
}

test "the reason that the steps give for a type that can't spill is true" (draw: Draw) {
  (gateways, shares, outcome) = (draw.lineup(), draw.shares(), draw.played())
  for sentence in sentences_of(steps(gateways, outcome)) {
    if not sentence.contains("can’t") { continue }
    method = Method.all.first_where(it => typed_count(sentence).at(it) > 0) else panic("no type")
    expect sentence.contains("no gateway supports") == not gateways.any(it => it.supports(method))
    out = sentence.cut_text(" out at ").1 else ""
    for i, it in gateways {
      has_share = shares.at(method)[i].percent > 0
      is_out = outcome.faults[i].types_out().at(method)
      expect out.contains(it.name) == (has_share and is_out)
      if has_share and not is_out {
        expect all_types(outcome.work[i]).received() == outcome.faults[i].capacity_left(it.capacity)
      }
    }
  }
}
