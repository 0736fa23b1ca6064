// A test's clock starts at 09:00 UTC on 1 March 2027, which is market 60.
import json
import test_tabs { BrowserTab, becomes_true, css, open_blank_tab, open_tab, wait }
import ../day { Day }
import ../fixtures { best_moves_at, saved_purchases, take_step }
import ../playing { asking, buy, clock_at, drafted, finish, make_moves, pick, text_of }
import ../saving { Diary, saved_visits }

with test_tabs

fn link_to(market: Int) -> Text { css(".ledger a[href$='?market={market}']") }

fn month_shown(tab: BrowserTab) -> Text { text_of(tab, ".ledger h3") }

fn first_week(tab: BrowserTab) -> Text { text_of(tab, ".ledger tbody tr:first-child td") }

fn streaks(tab: BrowserTab) -> Text { text_of(tab, ".streaks dd") }

fn wait_for_figures(tab: BrowserTab) {
  expect becomes_true(5s, () => not tab.has_text(css(".ledger"), "…"))
}

// The days finished, their stars, the coins paid and the best possible.
fn totals(tab: BrowserTab) -> Text {
  wait_for_figures(tab)
  text_of(tab, ".sums dd")
}

// What a market's date shows, under its number.
fn marks(tab: BrowserTab, market: Int) -> Text {
  wait_for_figures(tab)
  text_of(tab, ".ledger a[href$='?market={market}'] > :not(.date)")
}

test "the ledger opens at today's month, over a haggle that it leaves alone" {
  tab = open_tab("/")
  make_moves(tab, "BAND")
  pick(tab, "BEND")
  (shown, saved) = (tab.screen(), tab.stored(:local, "diary"))
  tab.click("Ledger")
  expect month_shown(tab) == "March 2027" and tab.is_disabled("Next month")
  expect text_of(tab, ".ledger th") == "Mon | Tue | Wed | Thu | Fri | Sat | Sun"
  expect first_week(tab) == "1 0 of 5 | 2 | 3 | 4 | 5 | 6 | 7"
  expect tab.name_of(css("[aria-current=date]")) == "1 March, today, 0 of 5 bought"
  expect tab.count(css(".ledger a")) == 1
  expect text_of(tab, ".streaks div") == "Streak 0 days | Longest streak 0 days"
  for key in ["-", "o", "backspace", "left", "escape"] { tab.press(key) }
  expect asking(tab) == "BOLD, 26 coins" and drafted(tab) == "BEND"
  expect tab.count(css(".glass.full")) == 3 and tab.screen() == shown

  tab.click("Ledger")
  for _ in 0..2 { tab.click("Previous month") }
  expect month_shown(tab) == "January 2027" and tab.is_disabled("Previous month")
  expect text_of(tab, ".ledger tr:first-child td:nth-child(5)") == "1"
  tab.click("8 January")
  expect tab.count(css("dialog")) == 0 and tab.is_visible("Night market no. 8")
  expect asking(tab) == "GOLD, 23 coins" and tab.stored(:local, "diary") == saved

  tab.click("Ledger")
  tab.click(link_to(60))
  expect asking(tab) == "BOLD, 26 coins" and drafted(tab) == "BAND"
}

test "the link to the market that's on the screen just closes the ledger" {
  tab = open_tab(each("/", "/?market=60"))
  pick(tab, "BAND")
  tab.click("Ledger")
  tab.click(each("1 March, today", "Close"))
  expect tab.count(css("dialog")) == 0 and drafted(tab) == "BAND"
  expect tab.stored_keys(:local).is_empty() and tab.stored_file("backup") is none
}

test "opening a date in another tab leaves the ledger open" {
  tab = open_tab("/?market=8")
  tab.click("Ledger")
  tab.key_down("ctrl")
  tab.click(link_to(60))
  expect month_shown(tab) == "March 2027" and tab.address() == "/?market=8"
}

test "the ledger works from the keyboard, and keeps the focus at its first and last months" {
  tab = open_tab("/")
  tab.press_in("Ledger", "enter")
  for key in ["tab", "tab", "enter", "enter", "enter", "-"] { tab.press(key) }
  expect month_shown(tab) == "January 2027" and tab.is_focused("Previous month")
  for key in ["tab", "enter", "enter", "enter"] { tab.press(key) }
  expect month_shown(tab) == "March 2027" and tab.is_focused("Next month")
  tab.press("escape")
  expect tab.is_focused("Ledger") and tab.count(css(".glass.full")) == 3
  for key in ["enter", "tab", "tab", "enter", "tab", "tab", "tab", "enter"] { tab.press(key) }
  expect tab.count(css("dialog")) == 0 and tab.is_visible("Night market no. 33")
  tab.press("-")
  expect tab.count(css(".glass.full")) == 2
}

test "an open ledger can turn to a new month after midnight" with Clock = clock_at(59) {
  tab = open_tab("/")
  tab.click("Ledger")
  wait(15h + 1m)
  expect month_shown(tab) == "February 2027" and tab.count(css("[aria-current=date]")) == 0
  tab.click("Next month")
  tab.click("1 March, today")
  expect text_of(tab, "hgroup p") == "Night market no. 60"
}

test "each day has its receipt's stars, and a late one counts in its month"
    with Clock = clock_at(59) {
  set_time_limit(120s)
  tab = open_tab("/")
  buy(tab, ["BAND BALD"])
  buy(tab, best_moves_at(59)[1..])
  wait(24h)
  tab.visit("/")
  finish(tab, 60)
  expect tab.is_visible("Streak: 2 days")
  tab.click("Ledger")
  expect text_of(tab, ".sums div") == "Days finished 1 | Stars … | Coins paid … | Best possible …"
  expect marks(tab, 60) == "★15/15 | flawless" and totals(tab) == "1 | 15 of 15 | 58 | 58"
  expect tab.name_of(link_to(60)) == "1 March, today, 15 of 15 stars, flawless"
  tab.click("Previous month")
  expect marks(tab, 59) == "★13/15" and totals(tab) == "1 | 13 of 15 | 76 | 70"
  tab.click("28 February, 13 of 15 stars")
  expect text_of(tab, ".total") == "Total paid 76" and text_of(tab, ".streak") == ""

  tab.click("Ledger")
  tab.click("Previous month")
  tab.click("27 February")
  tab.click("Ask for a tip")
  finish(tab, 58)
  tab.click("Ledger")
  tab.click("Previous month")
  expect marks(tab, 58) == "★15/15 | late" and totals(tab) == "2 | 28 of 30 | 142 | 136"
  expect tab.name_of(link_to(58)) == "27 February, 15 of 15 stars, late"
  expect streaks(tab) == "2 days | 2 days"
}

test "a market that was played early counts for nothing until its date comes" {
  set_time_limit(120s)
  tab = open_tab("/")
  finish(tab, 60)
  tab.visit("/?market=61")
  finish(tab, 61)
  tab.click("Ledger")
  expect totals(tab) == "1 | 15 of 15 | 58 | 58" and streaks(tab) == "1 day | 1 day"
  expect first_week(tab).contains("| 2 | 3 |") and tab.count(link_to(61)) == 0
  wait(24h)
  expect totals(tab) == "2 | 30 of 30 | 125 | 125" and streaks(tab) == "2 days | 2 days"
}

// From 27 February, finishes each day's market but 1 March's, where it buys only the rug.
fn shop_until_2_march() -> BrowserTab {
  tab = open_tab("/")
  for market in 58..=60 {
    if market == 60 { buy(tab, best_moves_at(60)[..1]) } else { finish(tab, market) }
    wait(24h)
    tab.click("Go to today’s")
  }

  finish(tab, 61)
  tab
}

test "a day that's finished on the next date joins two runs" with Clock = clock_at(58) {
  set_time_limit(120s)
  tab = shop_until_2_march()
  tab.click("Ledger")
  expect marks(tab, 60) == "1 of 5" and totals(tab) == "1 | 15 of 15 | 67 | 67"
  expect streaks(tab) == "2 days | 2 days"
  tab.click("Close")
  tab.click("Finish market no. 60")
  buy(tab, best_moves_at(60)[1..])
  tab.click("Ledger")
  expect marks(tab, 60) == "★15/15 | flawless" and totals(tab) == "2 | 30 of 30 | 125 | 125"
  expect streaks(tab) == "4 days | 4 days"
}

test "a day is missed at its second midnight, and is then late" with Clock = clock_at(58) {
  set_time_limit(120s)
  tab = shop_until_2_march()
  tab.click("Finish market no. 60")
  buy(tab, best_moves_at(60)[1..4])
  make_moves(tab, best_moves_at(60)[4])
  tab.click("Ledger")
  expect marks(tab, 60) == "4 of 5" and streaks(tab) == "2 days | 2 days"
  wait(15h + 1m)
  expect tab.name_of(css("a[aria-current=date]")) == "3 March, today"
  expect streaks(tab) == "1 day | 2 days"
  tab.click("Close")
  tab.click("Pay 11 coins")
  tab.click("Ledger")
  expect marks(tab, 60) == "★15/15 | flawless | late" and streaks(tab) == "1 day | 2 days"
}

test "looking doesn't begin a day, but a move that's taken back does" with Clock = clock_at(59) {
  set_time_limit(120s)
  is_begun = each(false, true)
  tab = open_tab("/")
  finish(tab, 59)
  wait(24h)
  tab.visit("/?market=60")
  if is_begun {
    make_moves(tab, "BAND")
    tab.click("Start over")
  }

  tab.click("Ledger")
  wait(24h)
  expect streaks(tab) == if is_begun { "1 day | 1 day" } else { "0 days | 1 day" }
  tab.reload()
  finish(tab, 60)
  tab.click("Ledger")
  expect marks(tab, 60) == if is_begun { "★15/15" } else { "★15/15 | flawless | late" }
  expect streaks(tab) == if is_begun { "2 days | 2 days" } else { "0 days | 1 day" }
}

// A diary as the page wrote it before there was a ledger, with these purchases at these markets.
fn old_diary(days: [(Int, List<Text>)]) -> Text {
  saved = days.map(((market, haggles)) => "[{market},{json.encode(saved_purchases(haggles))}]")
  "\{\"markets\":[{saved.join(",")}]\}"
}

test "old days count as done on their dates, and the ledger follows another tab"
    with Clock = clock_at(61) {
  set_time_limit(120s)
  tab = open_blank_tab()
  rug: List<Text> = ["SEND FEND FOND"]
  tab.store(:local, "diary", old_diary([(59, best_moves_at(59)), (58, rug), (60, rug)]))
  tab.visit("/")
  tab.click("Ledger")
  expect marks(tab, 60) == "1 of 5" and totals(tab) == "0 | 0 of 0 | 0 | 0"
  tab.click("Previous month")
  expect marks(tab, 59) == "★15/15 | flawless" and marks(tab, 58) == "1 of 5"
  expect streaks(tab) == "1 day | 1 day"

  for market in [60, 58] {
    buy(open_tab("/?market={market}"), best_moves_at(market)[1..])
  }

  expect marks(tab, 58) == "★15/15 | flawless | late" and streaks(tab) == "2 days | 2 days"
  tab.click("Next month")
  expect marks(tab, 60) == "★15/15 | flawless"
}

test "a finished day whose moves no longer fit counts as saved, with no figures"
    with Clock = clock_at(62) {
  tab = open_tab("/")
  saved = old_diary([(60, best_moves_at(60)), (61, best_moves_at(59))])
  tab.store(:local, "diary", saved)
  tab.click("Ledger")
  expect marks(tab, 61) == "no receipt" and streaks(tab) == "2 days | 2 days"
  expect totals(tab) == "2 | 15 of 15 | 58 | 58"
  expect tab.is_visible("Stars and coins leave out 1 day with no receipt.")
  tab.click("2 March, finished, no receipt")
  expect tab.stored(:local, "diary") == saved
}

// It's 3 March. 1 March was begun in time, and its fifth thing is paid for only now.
fn finish_too_late() -> BrowserTab {
  tab = open_blank_tab()
  tab.store(:local, "diary", old_diary([(60, best_moves_at(60)[..4])]))
  wait(39h + 1m)
  tab.visit("/?market=60")
  buy(tab, best_moves_at(60)[4..])
  tab
}

// A test can't set a page's clock back, so this takes the diary to where it's still 2 March.
test "a late day is still late when the date goes back" {
  set_time_limit(120s)
  saved = finish_too_late().stored(:local, "diary")
  tab = open_blank_tab(browser: "flown west")
  tab.set_time_zone("America/New_York")
  tab.store(:local, "diary", saved)
  tab.visit("/")
  tab.click("Ledger")
  expect tab.is_visible("2 March, today") and marks(tab, 60) == "★15/15 | flawless | late"
  expect streaks(tab) == "0 days | 0 days"
}

test "a late day is still late after a tab from before the ledger has saved" {
  tab = finish_too_late()
  tab.store(:local, "diary", old_diary([(60, best_moves_at(60)), (61, best_moves_at(61))]))
  tab.visit("/")
  tab.click("Ledger")
  expect marks(tab, 60) == "★15/15 | flawless | late" and streaks(tab) == "1 day | 1 day"
}

test "the ledger agrees with the receipt behind it, when storage is full or has been cleared" {
  set_time_limit(120s)
  is_full = each(true, false)
  tab = open_tab("/?market=59")
  tab.set_storage_full(is_full)
  finish(tab, 59)
  if not is_full {
    for key in tab.stored_keys(:local) { tab.store(:local, key, none) }
  }

  tab.click("Ledger")
  tab.click("Previous month")
  expect marks(tab, 59) == "★15/15 | flawless | late" and totals(tab) == "1 | 15 of 15 | 70 | 70"
}

test "a date's fullest marks fit its square on a small phone" {
  set_time_limit(120s)
  tab = finish_too_late()
  tab.resize(320, 568)
  tab.tap("Ledger")
  expect marks(tab, 60) == "★15/15 | flawless | late"
  expect not tab.overflows_horizontally(css(".ledger, .ledger td, .ledger a"))
  book = tab.bounding_box(css(".ledger"))
  expect book.x >= 0.0 and book.x + book.width <= 320.0 and book.y + book.height <= 568.0
  tab.tap("3 March, today")
  expect text_of(tab, "hgroup p") == "Night market no. 62"
}

test "a week of uneven days has just the stars and sums that their receipts show" {
  set_time_limit(120s)
  var diary = Diary {}
  for market in 1..=7 {
    var day = Day(market)
    while day.visit is not none { take_step(edit day, :buy(u8(market))) }
    diary.markets[market] = saved_visits(day)
  }

  (tab, other) = (open_tab("/"), open_blank_tab())
  tab.store(:local, "diary", json.encode(diary))
  tab.click("Ledger")
  for _ in 0..2 { tab.click("Previous month") }
  var stars = 0, paid = 0, best = 0
  for market in 1..=7 {
    other.visit("/?market={market}")
    won = text_of(other, ".working").split_text("★").list().size - 1
    expect marks(tab, market) == "★{won}/15"
    coins = other.texts(css(".totals .amount > :last-child")).filter_map(text => text.to_int())
    (stars, paid, best) = (stars + won, paid + coins[0], best + coins[3])
  }

  expect totals(tab) == "7 | {stars} of 105 | {paid} | {best}" and streaks(tab) == "0 days | 7 days"
}
