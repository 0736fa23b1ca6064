// A day's shopping: a visit to each of a market's stalls in turn.
import ./bargains { best_ending }
import ./haggle { Haggle, Move, Refusal }
import ./market { Market, MarketNumber, Stall }

pub type Tries = Int where it >= 1

pub type Visit {
  pub readonly stall: Stall,
  pub readonly opening: Haggle,
  pub readonly haggle: Haggle,
  pub readonly best: Haggle,
  pub readonly tries: Tries = 1,
  // Whether the shopper has asked which word the best price is at.
  pub readonly has_tip: Bool = false,
}

fn Visit.new(stall: Stall, opening: Haggle) -> Visit {
  Visit { stall, opening, haggle: opening, best: best_ending(opening) }
}

pub fn Visit.asking_price(self) -> Int { @opening.prices.of_word(@opening.ask) }

pub fn Visit.best_price(self) -> Int { @best.prices.of_word(@best.ask) }

pub type Day {
  pub readonly market: Market,
  pub readonly purchases: List<Visit> = [],
  // This is none once everything has been paid for.
  pub readonly visit: Visit?,
}
  // Nothing is paid for before it's agreed, or paid for twice.
  claim every place, purchase in @purchases {
    purchase.haggle.is_agreed() and Int(purchase.stall) == place
  }
  claim if @visit is some(visit) {
    Int(visit.stall) == @purchases.size
  } else {
    @purchases.size == Stall.all.size
  }

pub fn Day.new(number: MarketNumber) -> Day {
  market = Market(number)
  Day { visit: visit_at(market, 0), market }
}

fn visit_at(market: Market, place: Size) -> Visit? {
  Visit(try Stall.all.get(place), market.openings[place])
}

pub fn Day.play(edit self, move: Move) fails Refusal {
  if edit @visit is some(visit) { visit.haggle.play(move) } else { fail Refusal.already_agreed }
}

// Goes back to this stall's opening offers, which counts as another try.
pub fn Day.start_over(edit self) {
  if edit @visit is some(visit) and not visit.haggle.rounds.is_empty() {
    visit.haggle = visit.opening
    visit.tries += 1
  }
}

pub fn Day.restore_tries(edit self, tries: Tries) {
  if edit @visit is some(visit) { visit.tries = tries }
}

pub fn Day.take_tip(edit self) {
  if edit @visit is some(visit) { visit.has_tip = true }
}

// Pays for the item and goes on to the next stall, if there's a deal.
pub fn Day.pay(edit self) {
  visit = @visit else return
  if not visit.haggle.is_agreed() { return }
  @purchases.push(visit)
  @visit = visit_at(@market, @purchases.size)
}
