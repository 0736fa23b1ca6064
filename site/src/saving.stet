// A day is saved as the moves that were made, and resumed by making them again. So whatever is in
// the browser's storage, a resumed day has kept to the rules.
import json { Json }
import ./day { Day, Tries, Visit }
import ./haggle { Move }
import ./market { MarketNumber }
import ./words { read_word, spell }

// A move is saved as the word that was offered, or as this.
const walked_away = "-"

pub data SavedVisit { moves: List<Text>, tries: Tries, has_tip: Bool, is_paid: Bool }
pub SavedVisit is Json

pub data Diary { markets: Map<Int, List<SavedVisit>> = Map() }
pub Diary is Json

pub fn Diary.visits_to(self, market: MarketNumber) -> List<SavedVisit> {
  @markets.get(market) else []
}

// Whether some other day than `known` is saved at this market. Having nothing saved isn't news.
pub fn Diary.has_news(self, market: MarketNumber, known: List<SavedVisit>) -> Bool {
  @markets.get(market) is some(saved) and saved != known
}

// Saves a day that has gone on from `known`. Returns false if another tab has saved something else
// at this market since.
pub fn Diary.record(
  edit self,
  market: MarketNumber,
  known: List<SavedVisit>,
  visits: List<SavedVisit>,
) -> Bool {
  claim result == (not (old @markets).has(market) or (old @markets).get(market) == known)
  claim if result { @markets.get(market) == visits } else { identical(self, old self) }

  // Nothing is erased that this tab hasn't seen, at this market or any other.
  claim every number, saved in old @markets {
    @markets.get(number) == saved or (number == market and saved == known)
  }

  if @has_news(market, known) { return false }
  @markets[market] = copy visits
  true
}

pub fn saved_visits(day: Day) -> List<SavedVisit> {
  var saved = day.purchases.map(visit => saved_visit(visit, is_paid: true))
  if day.visit is some(visit) { saved.push(saved_visit(visit)) }
  saved
}

fn saved_visit(visit: Visit, is_paid: Bool = false) -> SavedVisit {
  moves = visit.haggle.rounds.map(round => write_move(round.move))
  SavedVisit { moves, tries: visit.tries, has_tip: visit.has_tip, is_paid }
}

// Goes as far as the saved moves are allowed.
pub fn resume(market: MarketNumber, visits: [SavedVisit]) -> Day {
  var day = Day(market)
  for place, visit in visits {
    if day.purchases.size != place { break }
    day.restore_tries(visit.tries)
    if visit.has_tip { day.take_tip() }
    for text in visit.moves {
      move = read_move(text) else return day
      day.play(move) catch _ { return day }
    }

    if visit.is_paid { day.pay() }
  }

  day
}

fn write_move(move: Move) -> Text {
  match move {
    :offer(word) => spell(word)
    :walk_away => walked_away
  }
}

fn read_move(text: Str) -> Move? {
  if text == walked_away { :walk_away } else { :offer(try read_word(text)) }
}
