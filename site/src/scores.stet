// What a finished day's receipt comes to. Scores aren't saved: each is read from the receipt of the
// resumed day, so the two can't disagree.
import ./market { MarketNumber }
import ./receipt { Receipt }
import ./saving { SavedVisit, resume }

pub const stars_a_day = 15

pub data Score { stars: Int, paid: Int, best: Int, is_flawless: Bool }

fn Score.new(receipt: Receipt) -> Score {
  claim result.stars == receipt.lines.sum(line => line.verdict().stars)
  claim result.paid == receipt.paid and result.best == receipt.best
  claim result.is_flawless
    == (result.stars == 15 and every line in receipt.lines { not line.has_tip and line.tries < 2 })

  stars = receipt.lines.sum(line => line.verdict().stars)
  had_help = receipt.lines.any(line => line.has_tip or line.tries > 1)
  Score {
    stars,
    paid: receipt.paid,
    best: receipt.best,
    is_flawless: stars == stars_a_day and not had_help,
  }
}

// A day that was saved as finished has no receipt if its moves no longer fit.
pub type Figures = pending | no_receipt | scored(Score)

// This lays out the market and searches each stall, which is too slow for drawing a month.
pub fn work_out(market: MarketNumber, visits: List<SavedVisit>) -> Figures {
  day = resume(market, visits)
  if day.visit is none { :scored(Score(Receipt(day))) } else { :no_receipt }
}

pub type Reckoning { market: MarketNumber, visits: List<SavedVisit>, figures: Figures }
  claim @figures == work_out(@market, @visits)

pub fn Reckoning.new(market: MarketNumber, visits: List<SavedVisit>) -> Reckoning {
  Reckoning { market, visits, figures: work_out(market, visits) }
}

// The days that have been worked out so far.
pub type Scores { reckonings: Map<Int, Reckoning> }

pub fn Scores.new() -> Scores { Scores { reckonings: Map() } }

pub fn Scores.add(edit self, reckoning: Reckoning) { @reckonings[reckoning.market] = reckoning }

pub fn Scores.look_up(self, market: MarketNumber, visits: List<SavedVisit>) -> Figures {
  // No figure is another market's, or is left over from moves that have since been replaced.
  claim result == :pending or result == work_out(market, visits)

  known = @reckonings.get(market) else return :pending
  if known.market == market and known.visits == visits { known.figures } else { :pending }
}
