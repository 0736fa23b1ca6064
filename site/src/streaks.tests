import test_tabs { BrowserTab, open_tab, wait }
import ./playing { clock_at, finish, text_of }

// A letter for each day from market 1: F is finished and b is begun, both in time, L is finished
// and l is begun, both late, and a dot is a day that wasn't played.
fn streaks_of(days: Str, today: MarketNumber) -> (Int, Int) {
  paid = SavedVisit { moves: ["BAND"], tries: 1, has_tip: false, is_paid: true }
  var diary = Diary {}
  for index, letter in days.bytes {
    if letter == '.' { continue }
    diary.markets[index + 1] = List.filled(if letter is 'F' | 'L' { 5 } else { 4 }, paid)
    if letter is 'L' | 'l' { diary.late.add(index + 1) }
  }

  streaks = Streaks(diary, today)
  (streaks.current, streaks.longest)
}

test "today is open until it ends, and yesterday too if it was begun in time" {
  expect streaks_of("", 1) == (0, 0)
  expect streaks_of("FF.", 3) == (2, 2)
  expect streaks_of("FF..", 4) == (0, 2)
  expect streaks_of("FFb.", 4) == (2, 2)
  expect streaks_of("FFl.", 4) == (0, 2)
  expect streaks_of("FFb..", 5) == (0, 2)
}

test "an open day parts two runs, and a missed one ends all before it" {
  expect streaks_of("FFbF", 4) == (2, 2)
  expect streaks_of("FFbF.", 5) == (1, 2)
  expect streaks_of("FFFLFF", 6) == (2, 3)
  expect streaks_of("FFF.FFbF", 8) == (2, 3)
}

test "a day after today counts for nothing" {
  expect streaks_of("FFFF", 2) == (2, 2)
  expect streaks_of("FFLF", 2) == (2, 2)
}

// The streak on the receipt, and whatever is between the totals and the link in its copy.
fn boasts(tab: BrowserTab) -> (Text, Text) {
  tab.click("Copy for a friend")
  copied = tab.copied() else ""
  lines = copied.lines()
  expect lines[6].starts_with("I paid") and lines[lines.size - 1].starts_with("http")
  (text_of(tab, ".slip .streak"), lines[7..lines.size - 1].join("\n"))
}

test "only today's receipt has the streak, from two days up" with test_tabs, Clock = clock_at(59) {
  set_time_limit(120s)
  tab = open_tab("/")
  finish(tab, 59)
  expect boasts(tab) == ("", "")
  wait(24h)
  tab.click("Go to today’s")
  finish(tab, 60)
  expect boasts(tab) == ("Streak: 2 days", "Streak: 2 days")
  expect boasts(open_tab("/?market=59")) == ("", "")
  wait(24h)
  expect boasts(tab) == ("", "")
}

test "a market that was played early joins the streak when its date comes" with test_tabs {
  set_time_limit(120s)
  tab = open_tab("/?market=61")
  finish(tab, 61)
  tab.click("Go to today’s")
  finish(tab, 60)
  expect boasts(tab) == ("", "") and boasts(open_tab("/?market=61")) == ("", "")
  wait(24h)
  tab.visit("/")
  expect text_of(tab, ".total") == "Total paid 67"
  expect boasts(tab) == ("Streak: 2 days", "Streak: 2 days")
}
