// Finds the lowest price that a haggle can end at, by trying every way to play it.
import ./forecasts { rounds_from }
import ./haggle { Haggle, Move, Round, Standing }
import ./ladders { Ladders }
import ./neighbors { Neighbors }
import ./prices { Prices }
import ./rules { keeps_the_rules, replay, standing_after }
import ./words { Word }

// The haggle, played out to its lowest price in the fewest moves.
pub fn best_ending(start: Haggle) -> Haggle {
  claim result.is_agreed() and result.comes_from(start)
  claim nobody_pays_less(start.prices, start.standing(), start.prices.of_word(result.ask))
  claim if start.rounds.is_empty() and has_a_bargain(start) {
    start.prices.of_word(result.ask) < start.prices.of_word(start.ask)
  }

  play_out(start, cheapest_plan(start.prices, start.standing()))
}

// However the haggle goes on from here, it can't end in a deal below this price.
pub spec fn nobody_pays_less(prices: Prices, first: Standing, price: Int) -> Bool {
  every rounds: List<Round> {
    if replay(prices, first, rounds) is some(last) and last.ask == last.offer {
      prices.of_word(last.ask) >= price
    }
  }
}

// Whether some haggle from this opening ends in a deal below the merchant's first ask.
pub spec fn has_a_bargain(opening: Haggle) -> Bool {
  any deal: Haggle {
    deal.comes_from(opening)
      and deal.is_agreed()
      and opening.prices.of_word(deal.ask) < opening.prices.of_word(opening.ask)
  }
}

pub fn can_be_beaten_down(opening: Haggle) -> Bool {
  proved require opening.rounds.is_empty()
  claim result == has_a_bargain(opening)

  // Most merchants give way before any tea is spent, and that search is far shorter.
  for tea in 0..opening.patience {
    if is_beaten_down_with(opening, tea) { return true }
  }

  is_beaten_down_with(opening, opening.patience)
}

// A plan counts only once it has been played by the real rules.
fn is_beaten_down_with(opening: Haggle, tea: Size) -> Bool {
  plan = cheapest_plan(opening.prices, Standing { ..opening.standing(), patience: tea })
  plan.price < opening.prices.of_word(opening.ask) and play_out(opening, plan).is_agreed()
}

data Plan { price: Int, moves: List<Move> }

// The search only proposes moves. Playing them by the real rules shows that the price can be had.
fn play_out(start: Haggle, plan: Plan) -> Haggle {
  claim result.price_agreed() == plan.price and result.comes_from(start)

  var haggle = start
  for move in plan.moves {
    haggle.play(move) catch _ { panic("the search proposed a move that isn't allowed") }
  }

  if haggle.price_agreed() != plan.price { panic("the search's moves don't reach its price") }
  haggle
}

fn cheapest_plan(prices: Prices, first: Standing) -> Plan {
  claim nobody_pays_less(prices, first, result.price)

  neighbors = Neighbors()
  var ladders = Map<Word, Ladders>()
  var seen = Set.of([first])
  var waiting = Deque<(Standing, List<Move>)>()
  var plans = List<Plan>()
  waiting.push_back((first, []))
  while waiting.pop_front() is some((standing, moves)) {
    invariant seen.has(first) and every word, to_word in ladders { to_word.goal == word }
    invariant every other in seen {
      is_waiting(waiting.items(), other) or is_explored(prices, seen, plans, other)
    }

    if standing.ask == standing.offer {
      plans.push(Plan { price: prices.of_word(standing.ask), moves })
      continue
    }

    if not ladders.has(standing.ask) {
      ladders[standing.ask] = Ladders.search(neighbors, standing.ask)
    }

    queue_unseen(
      edit waiting,
      edit seen,
      moves,
      rounds_from(standing, prices, ladders[standing.ask]),
    )
    prove is_explored(prices, seen, plans, standing)
  }

  prove every rounds: List<Round> {
    if replay(prices, first, rounds) is some(last) { seen.has(last) }
  } by {
    nothing_is_missed(prices, seen, plans, first, rounds)
  }

  // The plans were found in order of length, so the first of the cheapest is the shortest.
  plans.min_by(plan => plan.price) else panic("every haggle can end")
}

fn queue_unseen(
  edit waiting: Deque<(Standing, List<Move>)>,
  edit seen: Set<Standing>,
  moves: List<Move>,
  rounds: [(Move, Standing)],
) {
  claim every round in rounds { seen.has(round.1) }
  claim every other in old seen { seen.has(other) }
  claim every other in seen {
    is_waiting(waiting.items(), other)
      or ((old seen).has(other) and not is_waiting((old waiting).items(), other))
  }

  for (move, next) in rounds {
    if seen.add(next) { waiting.push_back((next, moves + [move])) }
  }
}

spec fn is_waiting(waiting: [(Standing, List<Move>)], standing: Standing) -> Bool {
  any entry in waiting { entry.0 == standing }
}

// A deal is explored once it has a plan, and any other standing once all that can follow it is
// seen.
spec fn is_explored(
  prices: Prices,
  seen: Set<Standing>,
  plans: [Plan],
  standing: Standing,
) -> Bool {
  if standing.ask == standing.offer {
    any plan in plans { plan.price == prices.of_word(standing.ask) }
  } else {
    every round: Round {
      if keeps_the_rules(prices, standing, round) { seen.has(standing_after(standing, round)) }
    }
  }
}

// Once all that's been seen is explored, no haggle can lead anywhere else.
proof fn nothing_is_missed(
  prices: Prices,
  seen: Set<Standing>,
  plans: [Plan],
  first: Standing,
  rounds: [Round],
) {
  require seen.has(first) and every standing in seen { is_explored(prices, seen, plans, standing) }
  claim if replay(prices, first, rounds) is some(last) { seen.has(last) }

  if rounds.size > 0 {
    nothing_is_missed(prices, seen, plans, first, rounds[..rounds.size - 1])
  }
}
