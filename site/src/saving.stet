// A day is saved as the moves that were made, and resumed by making them again. So whatever is in
// the browser's storage, a resumed day has kept to the rules.
import json { Json }
import ./day { Day, Tries, Visit }
import ./haggle { Move }
import ./market { Market, MarketNumber, Stall }
import ./words { read_word, spell }

// A move is saved as the word that was offered, or as this.
const walked_away = "-"

// A move that was taken back isn't among the moves.
pub data SavedVisit {
  moves: List<Text>,
  tries: Tries,
  has_tip: Bool,
  is_paid: Bool,
  has_taken_back: Bool = false,
}

pub SavedVisit is Json

// `late` has the markets whose days were begun or finished too late. A diary from before the ledger
// has none, so what's in it counts as done on each market's own date.
pub data Diary { markets: Map<Int, List<SavedVisit>> = Map(), late: Set<Int> = Set() }
pub Diary is Json

// A tab that has been open since before the ledger drops the diary's late marks whenever it saves.
// It doesn't know of this copy.
pub data LateMarkets { numbers: Set<Int> = Set() }
pub LateMarkets is Json

// In the same way, a tab from before there were take-backs drops every `has_taken_back`. This copy
// has each such visit's market, and its place in the day.
pub data TakeBacks { visits: Set<(Int, Int)> = Set() }
pub TakeBacks is Json

pub fn TakeBacks.add(edit self, market: Int, visits: [SavedVisit]) {
  for place, visit in visits {
    if visit.has_taken_back { @visits.add((market, place)) }
  }
}

// All that the diary says of one day.
pub data Entry { visits: List<SavedVisit>, is_late: Bool }

// The entry after a step that leaves the day with these visits. Each date has one market, so dates
// are compared by their markets' numbers.
pub fn Entry.after_step(
  self,
  visits: List<SavedVisit>,
  market: MarketNumber,
  today: MarketNumber,
) -> Entry {
  claim result.visits == visits
  claim result.is_late
    == (@is_late
      or (today > market and is_begun(visits) and not is_begun(@visits))
      or (today > market + 1 and is_finished(visits) and not is_finished(@visits)))

  // Whatever the date, a finished day is settled. And nobody is late for shopping on the day, or
  // early.
  claim if is_finished(@visits) or today <= market { result.is_late == @is_late }

  days_since = today - market
  begins_late = days_since > 0 and is_begun(visits) and not is_begun(@visits)
  ends_late = days_since > 1 and is_finished(visits) and not is_finished(@visits)
  Entry { visits, is_late: @is_late or begins_late or ends_late }
}

pub fn Diary.entry_at(self, market: MarketNumber) -> Entry {
  Entry { visits: @visits_to(market), is_late: @late.has(market) }
}

pub fn Diary.visits_to(self, market: MarketNumber) -> List<SavedVisit> {
  @markets.get(market) else []
}

// Whether some other day than `known` is saved at this market. Having nothing saved isn't news.
pub fn Diary.has_news(self, market: MarketNumber, known: List<SavedVisit>) -> Bool {
  @markets.get(market) is some(saved) and saved != known
}

// Saves a day that has gone on from `known`. Returns false if another tab has saved something else
// at this market since.
pub fn Diary.record(
  edit self,
  market: MarketNumber,
  known: List<SavedVisit>,
  entry: Entry,
) -> Bool {
  claim result == (not (old @markets).has(market) or (old @markets).get(market) == known)
  claim if result { @markets.get(market) == entry.visits } else { identical(self, old self) }

  // Nothing is erased that this tab hasn't seen, at this market or any other.
  claim every number, saved in old @markets {
    @markets.get(number) == saved or (number == market and saved == known)
  }

  // No day stops being late, and no other becomes so.
  claim every number: Int {
    @late.has(number)
      == ((old @late).has(number) or (result and number == market and entry.is_late))
  }

  if @has_news(market, known) { return false }
  @markets[market] = copy entry.visits
  if entry.is_late { @late.add(market) }
  true
}

// Puts a day in place of another that began separately. The other's late mark goes with it.
pub fn Diary.put(edit self, market: Int, entry: Entry) {
  claim @markets.get(market) == entry.visits and @late.has(market) == entry.is_late
  claim every number: Int {
    if number != market {
      @markets.get(number) == (old @markets).get(number)
        and @late.has(number) == (old @late).has(number)
    }
  }

  @markets[market] = copy entry.visits
  if entry.is_late { @late.add(market) } else { @late.swap_remove(market) }
}

pub fn Diary.with_take_backs(self, used: TakeBacks) -> Diary {
  var whole = self
  for (market, place) in used.visits {
    if edit whole.markets.get(market) is some(visits) and 0 <= place < visits.size {
      visits[place].has_taken_back = true
    }
  }

  whole
}

pub fn Diary.with_late_marks(self, late: Set<Int>) -> Diary {
  claim result.markets == @markets
  claim every number: Int {
    result.late.has(number) == (@late.has(number) or late.has(number))
  }

  var whole = self
  whole.late.add_all(late)
  whole
}

// The diary with the day that a tab still has open at this market, if storage was cleared under it.
pub fn Diary.with_open_day(self, market: MarketNumber, open: Entry) -> Diary {
  claim every number, visits in @markets {
    result.markets.get(number) == visits and result.late.has(number) == @late.has(number)
  }

  var whole = self
  if not @markets.has(market) { _ = whole.record(market, [], open) }
  whole
}

// This goes by what was saved, and resumes nothing. Laying out each market would be slow, and a
// finished day whose moves no longer fit would seem unfinished.
pub fn Diary.latest_unfinished(self, today: MarketNumber) -> MarketNumber? {
  claim never uses Market.new
  claim if result is some(latest) {
    latest < today and @markets.get(latest) is some(visits) and is_unfinished(visits)
  }

  claim every number, visits in @markets {
    if 1 <= number < today and is_unfinished(visits) { result is some(latest) and number <= latest }
  }

  var found: MarketNumber? = none
  for number, visits in @markets {
    // The diary may have been edited by hand.
    market = MarketNumber.of(number) else continue
    if market < today and is_unfinished(visits) { found = max(market, found else market) }
  }

  found
}

fn is_unfinished(visits: [SavedVisit]) -> Bool {
  spec was_only_looked_at = every visit in visits {
    visit.moves.size == 0
      and visit.tries == 1
      and not visit.has_tip
      and not visit.is_paid
      and not visit.has_taken_back
  }

  claim result == (not was_only_looked_at and visits.count(visit => visit.is_paid) < 5)

  is_begun(visits) and not is_finished(visits)
}

pub fn is_begun(visits: [SavedVisit]) -> Bool {
  claim result == any visit in visits {
    visit.moves.size > 0
      or visit.tries > 1
      or visit.has_tip
      or visit.is_paid
      or visit.has_taken_back
  }

  visits.any(visit => visit.is_begun())
}

pub fn is_finished(visits: [SavedVisit]) -> Bool {
  claim result == (visits.count(visit => visit.is_paid) >= 5)

  count_bought(visits) >= Stall.all.size
}

pub fn count_bought(visits: [SavedVisit]) -> Int { visits.count(visit => visit.is_paid) }

// This counts what would be on the screen, since a saved purchase may no longer fit. That means
// laying out the market, which is skipped where the other day has all of our purchases.
pub fn has_more_bought(market: MarketNumber, ours: [SavedVisit], theirs: [SavedVisit]) -> Bool {
  not theirs.starts_with(ours.filter(visit => visit.is_paid))
    and resume(market, ours).purchases.size > resume(market, theirs).purchases.size
}

fn SavedVisit.is_begun(self) -> Bool {
  not @moves.is_empty() or @has_tip or @tries > 1 or @is_paid or @has_taken_back
}

pub fn saved_visits(day: Day) -> List<SavedVisit> {
  // Nobody is sent back to a receipt, and no shopping that was broken off is forgotten.
  claim if day.visit is none { not is_unfinished(result) }
  claim is_finished(result) == (day.visit is none)
  claim if day.visit is some(visit) {
    is_unfinished(result)
      == (day.purchases.size > 0
        or visit.haggle.rounds.size > 0
        or visit.tries > 1
        or visit.has_tip
        or visit.has_taken_back)
  }

  // The open stall's take-back is saved as used just when it is.
  claim if day.visit is some(visit) { result.last()?.has_taken_back == visit.has_taken_back }

  var saved = day.purchases.map(visit => saved_visit(visit, is_paid: true))
  if day.visit is some(visit) { saved.push(saved_visit(visit)) }
  saved
}

fn saved_visit(visit: Visit, is_paid: Bool = false) -> SavedVisit {
  moves = visit.haggle.rounds.map(round => write_move(round.move))
  SavedVisit {
    moves,
    tries: visit.tries,
    has_tip: visit.has_tip,
    is_paid,
    has_taken_back: visit.has_taken_back,
  }
}

// Goes as far as the saved moves are allowed.
pub fn resume(market: MarketNumber, visits: [SavedVisit]) -> Day {
  var day = Day(market)
  for place, visit in visits {
    if day.purchases.size != place { break }
    day.restore_tries(visit.tries)
    if visit.has_tip { day.take_tip() }
    if visit.has_taken_back { day.restore_take_back() }
    for text in visit.moves {
      move = read_move(text) else return day
      day.play(move) catch _ { return day }
    }

    if visit.is_paid { day.pay() }
  }

  day
}

fn write_move(move: Move) -> Text {
  match move {
    :offer(word) => spell(word)
    :walk_away => walked_away
  }
}

fn read_move(text: Str) -> Move? {
  if text == walked_away { :walk_away } else { :offer(try read_word(text)) }
}
