// A second copy of the saved days, which is kept where a killed browser can't undo it. Either copy
// may be the older one, so they're compared a day at a time.
import json { Json }
import ./damage { Damage }
import ./market { MarketNumber }
import ./saving { Diary, SavedVisit, has_more_bought }

pub data Backup { diary: Diary = Diary {}, damage: Damage = Damage {} }
pub Backup is Json { is_saved = true }

// The backup's days that should take the place of what this diary has at their markets.
pub fn Backup.days_lost_by(self, diary: Diary) -> Diary {
  claim every number, visits in result.markets {
    @diary.markets.get(number) == visits and result.late.has(number) == @diary.late.has(number)
  }

  // A day that the diary lacks always comes back, and none ever takes away what's been bought.
  claim every number, _ in @diary.markets {
    if number >= 1 and not diary.markets.has(number) { result.markets.has(number) }
  }

  claim every number, visits in result.markets {
    number >= 1
      and if diary.markets.get(number) is some(own) { not has_more_bought(number, own, visits) }
  }

  var lost = Diary {}
  for number, visits in @diary.markets {
    market = MarketNumber.of(number) else continue
    if diary.markets.get(market) is some(own) {
      if diary.entry_at(market) == @diary.entry_at(market) { continue }

      // Anything else is older, or was pressed on an older day before the backup had been read.
      if is_later(own, visits) or has_more_bought(market, own, visits) { continue }
    }

    lost.put(market, @diary.entry_at(market))
  }

  lost
}

// Whether some steps could have led from the earlier of these days to the later.
fn is_later(later: [SavedVisit], earlier: [SavedVisit]) -> Bool {
  for place, before in earlier {
    after = later.get(place) else return false
    if not goes_on_from(after, before) { return false }
  }

  later != earlier
}

fn goes_on_from(after: SavedVisit, before: SavedVisit) -> Bool {
  if before.is_paid { return after == before }
  if after.tries < before.tries or (before.has_tip and not after.has_tip) { return false }
  if after.has_taken_back != before.has_taken_back { return after.has_taken_back }
  after.tries > before.tries or after.moves.starts_with(before.moves)
}
