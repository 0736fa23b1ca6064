// Two tabs whose days began separately, because storage was cleared between them.
import test_tabs { css, open_tab, wait }
import ./fixtures { best_moves }
import ./playing {
  buy, clear_storage, clock_at, in_ledger, make_moves, open_market, standing, text_of,
}

with test_tabs

const overruled = "Another tab got there first, so that step wasn’t taken."

test "a tab with four things bought keeps them, and a new tab catches up" with Clock = clock_at(8) {
  set_time_limit(120s)
  first = open_market()
  buy(first, best_moves[..4])
  clear_storage(first)
  second = open_market()
  make_moves(second, "BAND")
  expect second.is_visible(overruled) and not first.is_visible(overruled)
  for _ in 0..2 {
    for tab in [first, second] {
      expect text_of(tab, ".basket b") == "11 | 18 | 10 | 13"
      expect standing(tab) == "SHIP, 24 coins against SALT, with 4 tea"
      tab.reload()
    }
  }

  buy(each(first, second), best_moves[4..])
  for tab in [first, second] { expect text_of(tab, ".total") == "Total paid 57" }
}

test "with equally many bought, the saved day wins" {
  first = open_market()
  make_moves(first, "BAND")
  clear_storage(first)
  second = open_market()
  second.click("Walk away")
  for tab in [first, second] {
    expect standing(tab) == "BOLD, 24 coins against SAND, with 2 tea"
    expect not tab.is_visible(overruled)
  }
}

test "a payment stands, though a save at another market hadn't been heard of" {
  tab = open_market()
  make_moves(tab, "BAND BALD")
  elsewhere = `[[9,[{"moves":["-"],"tries":1,"has_tip":false,"is_paid":false}]],[8,`
  saved = (tab.stored(:local, "diary") else "").replace("[[8,", elsewhere)
  tab.store(:local, "diary", saved, is_heard: false)
  tab.click("Pay 19 coins")
  expect text_of(tab, ".basket b") == "19"
}
