// A day's shopping: a visit to each of a market's stalls in turn.
import ./bargains { best_ending, has_a_bargain, nobody_pays_less }
import ./haggle { Haggle, Move, Refusal }
import ./market { Market, MarketNumber, Stall }
import ./rules { is_allowed }

pub type Tries = Int where it >= 1

pub type Visit {
  pub readonly stall: Stall,
  pub readonly opening: Haggle,
  pub readonly haggle: Haggle,
  pub readonly best: Haggle,
  pub readonly tries: Tries = 1,
  // Whether the shopper has asked which word the best price is at.
  pub readonly has_tip: Bool = false,
  // Whether this merchant has already forgiven a slip.
  pub readonly has_taken_back: Bool = false,
}
  claim @opening.rounds.is_empty() and @haggle.comes_from(@opening)
  // The best price can be had, nobody can pay less, and it's below the first ask.
  claim @best.comes_from(@opening) and @best.is_agreed()
  claim nobody_pays_less(@opening.prices, @opening.start, @opening.prices.of_word(@best.ask))
  claim @opening.prices.of_word(@best.ask) < @opening.prices.of_word(@opening.ask)

fn Visit.new(stall: Stall, opening: Haggle) -> Visit {
  proved require opening.rounds.is_empty() and has_a_bargain(opening)

  Visit { stall, opening, haggle: opening, best: best_ending(opening) }
}

pub fn Visit.asking_price(self) -> Int { @opening.prices.of_word(@opening.ask) }

pub fn Visit.best_price(self) -> Int { @best.prices.of_word(@best.ask) }

pub fn Visit.can_take_back(self) -> Bool { not @has_taken_back and not @haggle.rounds.is_empty() }

pub type Day {
  pub readonly market: Market,
  pub readonly purchases: List<Visit> = [],
  // This is none once everything has been paid for.
  pub readonly visit: Visit?,
}
  // Nothing is paid for before it's agreed, or paid for twice.
  claim every place, purchase in @purchases {
    purchase.haggle.is_agreed() and Int(purchase.stall) == place
  }
  claim if @visit is some(visit) {
    Int(visit.stall) == @purchases.size
  } else {
    @purchases.size == Stall.all.size
  }
  // Each visit is to its own stall in this market.
  claim every purchase in @purchases { is_at(@market, purchase) }
  claim if @visit is some(visit) { is_at(@market, visit) }
  // The market never changes, and nor does anything that's been paid for.
  claim every method {
    @market == old @market and @purchases.starts_with(old @purchases)
  }
  claim every method except [pay] { @purchases == old @purchases }
  // A stall's take-back is never given again, and nothing else uses it up.
  claim every method except [pay] {
    if is_forgiven(old @visit) { is_forgiven(@visit) }
  }
  claim every method except [pay, take_back, restore_take_back] {
    is_forgiven(@visit) == is_forgiven(old @visit)
  }
  // Short of starting over, a visit loses one round at most, and only by using its take-back.
  claim every method except [pay, start_over] {
    if old @visit is some(before) and @visit is some(after) {
      after.haggle.rounds.starts_with(before.haggle.rounds)
        or (not before.has_taken_back
          and after.has_taken_back
          and after.haggle.rounds.size == before.haggle.rounds.size - 1)
    }
  }

spec fn is_forgiven(visit: Visit?) -> Bool { visit?.has_taken_back == true }

spec fn is_at(market: Market, visit: Visit) -> Bool {
  visit.opening == market.openings[Int(visit.stall)] and visit.haggle.prices == market.prices()
}

spec fn is_untouched(visit: Visit) -> Bool {
  visit.haggle == visit.opening
    and visit.tries == 1
    and not visit.has_tip
    and not visit.has_taken_back
}

pub fn Day.new(number: MarketNumber) -> Day {
  claim result.market.number == number and result.purchases.is_empty()
  claim result.visit is some(visit) and is_untouched(visit)

  market = Market(number)
  Day { visit: visit_at(market, 0), market }
}

fn visit_at(market: Market, place: Size) -> Visit? {
  Visit(try Stall.all.get(place), market.openings[place])
}

pub fn Day.play(edit self, move: Move) fails Refusal {
  claim succeeds == (old @visit is some(before) and is_allowed(before.haggle.standing(), move))
  claim if fails { identical(self, old self) }

  // It adds a round with this move, and the claim on a haggle's rounds settles the rest.
  claim if succeeds and old @visit is some(before) {
    @visit is some(after)
      and after.haggle.rounds.last() is some(round)
      and round.move == move
      and after.haggle.rounds == before.haggle.rounds + [round]
      and (after.tries, after.has_tip) == (before.tries, before.has_tip)
  }

  // Whatever the move, taking it back would give exactly the haggle that it was made in.
  claim if succeeds and old @visit is some(before) {
    @visit is some(after) and after.haggle.before_last_move() == before.haggle
  }

  if edit @visit is some(visit) { visit.haggle.play(move) } else { fail Refusal.already_agreed }
}

// Goes back to this stall's opening offers, which counts as another try.
pub fn Day.start_over(edit self) {
  claim if old @visit is some(before) {
    @visit is some(after)
      and after.haggle.rounds.is_empty()
      and after.haggle.standing() == before.opening.standing()
      and after.tries == min(before.tries + Int(before.haggle.rounds.size > 0), Int.max_value())
      and after.has_tip == before.has_tip
  }

  if edit @visit is some(visit) and not visit.haggle.rounds.is_empty() {
    visit.haggle = visit.opening

    // A saved day can hold any count, even the largest.
    if visit.tries < Int.max_value() { visit.tries += 1 }
  }
}

// Takes back the last move and its answer, once at each stall. Returns whether it did.
pub fn Day.take_back(edit self) -> Bool {
  claim result
    == (old @visit is some(before) and before.haggle.rounds.size > 0 and not before.has_taken_back)
  claim if not result { identical(self, old self) }

  // It isn't a try, and it leaves the tip alone.
  claim if result and old @visit is some(before) {
    @visit == Visit { ..before, haggle: before.haggle.before_last_move(), has_taken_back: true }
  }

  if edit @visit is some(visit) and visit.can_take_back() {
    visit.haggle = visit.haggle.before_last_move()
    visit.has_taken_back = true
    return true
  }

  false
}

pub fn Day.restore_tries(edit self, tries: Tries) {
  claim if old @visit is some(before) { @visit == Visit { ..before, tries } }

  if edit @visit is some(visit) { visit.tries = tries }
}

// Uses up this stall's take-back, for a saved day that had.
pub fn Day.restore_take_back(edit self) {
  claim if old @visit is some(before) { @visit == Visit { ..before, has_taken_back: true } }

  if edit @visit is some(visit) { visit.has_taken_back = true }
}

pub fn Day.take_tip(edit self) {
  claim if old @visit is some(before) { @visit == Visit { ..before, has_tip: true } }

  if edit @visit is some(visit) { visit.has_tip = true }
}

// Pays for the item and goes on to the next stall, if there's a deal.
pub fn Day.pay(edit self) {
  claim if old @visit is some(before) and before.haggle.is_agreed() {
    @purchases == old @purchases + [before] and if @visit is some(next) { is_untouched(next) }
  } else {
    identical(self, old self)
  }

  visit = @visit else return
  if not visit.haggle.is_agreed() { return }
  @purchases.push(visit)
  @visit = visit_at(@market, @purchases.size)
}
