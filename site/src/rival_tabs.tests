// Two tabs whose days began separately, because storage was cleared between them.
import json
import test_tabs { css, wait }
import ./fixtures { best_moves, saved_purchases }
import ./playing {
  buy, clear_storage, clock_at, in_ledger, make_moves, open_market, standing, text_of,
}
import ./saving { Diary, Entry, LateMarkets, resume, saved_visits }

with test_tabs

const overruled = "Another tab got there first, so that step wasn’t taken."

test "a tab with four things bought keeps them, and a new tab catches up" with Clock = clock_at(8) {
  set_time_limit(120s)
  first = open_market()
  buy(first, best_moves[..4])
  clear_storage(first)
  second = open_market()
  make_moves(second, "BAND")
  expect second.is_visible(overruled) and not first.is_visible(overruled)
  for _ in 0..2 {
    for tab in [first, second] {
      expect text_of(tab, ".basket b") == "11 | 18 | 10 | 13"
      expect standing(tab) == "SHIP, 24 coins against SALT, with 4 tea"
      tab.reload()
    }
  }

  buy(each(first, second), best_moves[4..])
  for tab in [first, second] { expect text_of(tab, ".total") == "Total paid 57" }
}

test "with equally many bought, the saved day wins" {
  first = open_market()
  make_moves(first, "BAND")
  clear_storage(first)
  second = open_market()
  second.click("Walk away")
  for tab in [first, second] {
    expect standing(tab) == "BOLD, 24 coins against SAND, with 2 tea"
    expect not tab.is_visible(overruled)
  }
}

test "a payment stands, though a save at another market hadn't been heard of" {
  tab = open_market()
  make_moves(tab, "BAND BALD")
  elsewhere = `[[9,[{"moves":["-"],"tries":1,"has_tip":false,"is_paid":false}]],[8,`
  saved = (tab.stored(:local, "diary") else "").replace("[[8,", elsewhere)
  tab.store(:local, "diary", saved, is_heard: false)
  tab.click("Pay 19 coins")
  expect text_of(tab, ".basket b") == "19"
}

fn diary_with(haggles: [Text], is_late: Bool) -> Diary {
  var diary = Diary {}
  diary.put(8, Entry { visits: saved_visits(resume(8, saved_purchases(haggles))), is_late })
  diary
}

test "a tab keeps its day, and its lateness, just when it has more bought than the saved one"
    with Clock = clock_at(8) {
  set_time_limit(120s)
  (own_count, rival_count) = each((1, 0), (2, 1), (4, 3), (1, 1), (1, 2))
  (is_own_late, is_heard) = (each(false, true), each(true, false))
  own = diary_with(best_moves[..own_count], is_own_late)
  rival = diary_with((["BAND BALD"] + best_moves[1..])[..rival_count], not is_own_late)
  tab = open_market()
  tab.store(:local, "diary", json.encode(own))
  clear_storage(tab, is_heard)
  tab.store(:local, "late", json.encode(LateMarkets { numbers: rival.late }), is_heard)
  tab.store(:local, "diary", json.encode(rival), is_heard)

  // A tab that has missed the save finds it at its next step.
  if not is_heard { tab.click("Ask for a tip") }
  is_kept = own_count > rival_count
  prices = if is_kept { ["11", "18", "10", "13"][..own_count] } else { ["19", "18"][..rival_count] }
  for it in [tab, open_market()] {
    expect text_of(it, ".basket b") == prices.join(" | ")
    expect it.count(css(".tip")) == Int(is_kept and not is_heard)
    expect it.is_visible(overruled) == (it == tab and not is_kept and not is_heard)
  }

  tab.reload()
  buy(tab, best_moves[prices.size..])
  expect in_ledger(tab, 8).contains("late") == (is_own_late == is_kept)
}

test "a day that was on time stays so, when a new tab begins it again too late"
    with Clock = clock_at(8) {
  set_time_limit(120s)
  first = open_market()
  buy(first, best_moves)
  clear_storage(first)
  wait(24h)
  second = open_market()
  second.click("Walk away")
  for tab in [first, second, open_market()] {
    expect in_ledger(tab, 8) == "8 January, 15 of 15 stars, flawless; 1 day"
  }
}
