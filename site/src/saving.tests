import test_tabs { BrowserTab, css, open_tab, wait }
import ./drafts { choices_in }
import ./fixtures { Step, Steps, best_moves, play_all, take_step }
import ./playing { asking, buy, drafted, make_moves, open_market, pick, text_of }

fn paid_after(moves: List<Text>) -> SavedVisit {
  SavedVisit { moves, tries: 1, has_tip: false, is_paid: true }
}

test "a saved day is resumed only as far as it kept the rules" {
  damaged = paid_after(each(["BAND", "BARK"], ["BAND", "????"], ["BAND"]))
  day = resume(8, [damaged, paid_after(["BALD"])])
  expect day.purchases.is_empty() and saved_visits(day)[0].moves == ["BAND"]
}

fn diary_text(day: Day) -> Text {
  var diary = Diary {}
  diary.markets[day.market.number] = saved_visits(day)
  json.encode(diary)
}

fn reloaded(day: Day) -> Day {
  resume(day.market.number, json.decode<Diary>(diary_text(day)).visits_to(day.market.number))
}

test "any day is resumed just as it was left" (market: MarketNumber, steps: Steps) {
  set_time_limit(120s)
  var day = Day(market)
  for step in steps { take_step(edit day, step) }
  expect reloaded(day) == day
}

test "a finished day is resumed just as it was left" {
  var day = Day(each(1, 8, 61, 654_321, Int.max_value()))
  pick: u8 = each(0, 3, 7)
  while day.visit is not none { take_step(edit day, :buy(pick)) }
  expect reloaded(day) == day
}

test "a resumed day has a take-back at just the stalls where it wasn't used" {
  var day = day_after([:walk, :take_back, :walk])
  expect reloaded(day) == day and reloaded(day).visit?.can_take_back() == false
  for step in [Step.buy(0), :walk] { take_step(edit day, step) }
  expect reloaded(day) == day and reloaded(day).visit?.can_take_back() == true
}

fn started_over(tries: Tries) -> SavedVisit {
  var day = resume(8, [SavedVisit { moves: ["BAND"], tries, has_tip: false, is_paid: false }])
  day.start_over()
  saved_visits(day)[0]
}

test "a stall can be started over, whatever count of tries was saved" (tries: Tries) {
  visit = started_over(tries)
  expect visit.moves.is_empty() and visit.tries >= tries
}

expect started_over(Int.max_value()).tries == Int.max_value()

test "a diary from the first release is still read" with test_tabs {
  rug = `{"moves":["BAND","BARD","-"],"tries":2,"has_tip":false,"is_paid":true}`
  teapot = `{"moves":["-","RUGS"],"tries":1,"has_tip":true,"is_paid":false}`
  tab = open_market()
  tab.store(:local, "diary", "\{\"markets\":[[8,[{rug},{teapot}]]]\}")
  tab.reload()
  expect text_of(tab, ".basket b") == "11" and drafted(tab) == "RUGS"
  expect text_of(tab, ".tip") == "Psst! Meet at RUNS." and tab.count(css(".glass.full")) == 1
}

test "each kind of step is saved at once" with test_tabs {
  tab = open_market()
  make_moves(tab, "BAND")
  tab.reload()
  expect drafted(tab) == "BAND"
  tab.click("Start over")
  tab.reload()
  expect drafted(tab) == "SAND"
  buy(tab, ["BAND BALD"])
  tab.reload()
  expect text_of(tab, ".basket b") == "19"
}

test "a reload keeps the haggle, the tries and the tip, and at last the receipt" with test_tabs {
  set_time_limit(120s)
  tab = open_market()
  make_moves(tab, "WAND")
  tab.click("Start over")
  make_moves(tab, "BAND walk")
  tab.click("Ask for a tip")
  tab.reload()
  expect asking(tab) == "BOND, 23 coins" and drafted(tab) == "BAND"
  expect tab.count(css(".glass.full")) == 2 and text_of(tab, ".lit.stride-closer .makes") == "↑BOND"
  buy(tab, ["walk"])
  buy(tab, best_moves[1..])
  tab.reload()
  expect tab.texts(css(".slip small"))[0] == "Asked GOLD 23, best 11, 2 tries, with a tip"
  expect text_of(tab, ".total") == "Total paid 64"
}

test "two tabs at one market take turns at the same haggle" with test_tabs {
  (first, second) = (open_market(), open_market())
  pick(second, "WAND")
  make_moves(first, "BAND")
  expect asking(second) == "BOLD, 24 coins" and drafted(second) == "BAND"
  buy(second, ["BALD"])
  expect text_of(first, ".basket b") == "19"
}

test "a tab that hasn't heard of a purchase doesn't undo it" with test_tabs {
  var elsewhere = Day(8)
  play_all(edit elsewhere, best_moves[0])
  elsewhere.pay()
  tab = open_market()
  tab.store(:local, "diary", diary_text(elsewhere), is_heard: false)
  tab.click("Walk away")
  expect tab.is_visible("Another tab got there first, so that step wasn’t taken.")
  tab.reload()
  expect text_of(tab, ".basket b") == "11" and asking(tab) == "PONY, 27 coins"
}

// A day that's untouched, in the middle of a haggle, at a deal, or past its first purchase.
const stages: List<List<Step>> = [[], [:walk], [:settle(0)], [:buy(0), :walk]]

fn day_after(steps: [Step]) -> Day {
  var day = Day(8)
  for step in steps { take_step(edit day, step) }
  day
}

// Opens the page on this day, and drafts an offer if one can be made.
fn open_with_draft(day: Day) -> BrowserTab {
  tab = open_market()
  if day != Day(8) { tab.store(:local, "diary", diary_text(day)) }
  choices = day.visit.map(visit => choices_in(visit.haggle)) else []
  if choices.first_where(choice => choice.is_allowed) is some(choice) {
    pick(tab, spell(choice.word))
  }

  tab
}

test "any step in a tab that's behind leaves the saved day alone, and catches up" with test_tabs {
  set_time_limit(120s)
  heard = each(stages)
  missed: Step = each(:walk, :start_over, :take_tip, :buy(0))
  (behind, newest) = (day_after(heard), day_after(heard + [missed]))
  if behind == newest { return }
  tab = open_with_draft(behind)
  tab.store(:local, "diary", diary_text(newest), is_heard: false)

  // Every button at a stall takes a step, apart from the tiles and letters.
  buttons = tab.texts(css("main button:enabled:not(.plain)"))
  expect buttons.size <= 5
  button = buttons.get(each(0..5)) else return
  tab.click(css("main button", text: button))
  expect tab.stored(:local, "diary") == diary_text(newest)
  expect text_of(tab, "main") == text_of(open_market(), "main")
}

test "a tab that hasn't heard of a take-back doesn't get a second" with test_tabs {
  // The second of these has the same moves as the day that the tab knows.
  newest = day_after(each([:walk, :walk, :take_back], [:walk, :walk, :take_back, :walk]))
  tab = open_market()
  make_moves(tab, "walk walk")
  tab.store(:local, "diary", diary_text(newest), is_heard: false)
  tab.click("Take back")
  expect tab.is_visible("Another tab got there first, so that step wasn’t taken.")
  expect tab.stored(:local, "diary") == diary_text(newest) and tab.is_disabled("Taken back")
  expect text_of(tab, "main") == text_of(open_market(), "main")
}

// The diary as a tab from before there were take-backs would save it.
fn as_older_tab_saves(tab: BrowserTab) -> Text {
  saved = tab.stored(:local, "diary") else ""
  expect saved.contains(`,"has_taken_back":true`)
  saved.replace(`,"has_taken_back":true`, "").replace(`,"has_taken_back":false`, "")
}

test "an older tab's save gives no second take-back, and takes none away" with test_tabs {
  set_time_limit(120s)
  tab = open_market()
  make_moves(tab, "BAND walk")
  tab.click("Take back")
  tab.store(:local, "diary", as_older_tab_saves(tab).replace(`"BAND"`, `"BAND","BARD"`))
  if each(false, true) { tab.reload() }
  expect drafted(tab) == "BARD" and tab.is_disabled("Taken back")
  buy(tab, ["walk"])
  for market in [8, 9] {
    tab.visit("/?market={market}")
    tab.click("Walk away")
    tab.store(:local, "diary", as_older_tab_saves(tab))
    tab.reload()
    tab.click("Take back")
  }
}

test "an older tab's save at another market doesn't drop a draft" with test_tabs {
  tab = open_market()
  make_moves(tab, "BAND walk")
  tab.click("Take back")
  pick(tab, "BALD")
  tab.store(:local, "diary", as_older_tab_saves(tab))
  tab.click("Offer BALD")
  expect tab.is_visible("Pay 19 coins") and tab.is_disabled("Taken back")
}

test "a take-back is still used after storage is cleared under its tab" with test_tabs {
  tab = open_market()
  tab.click("Walk away")
  tab.click("Take back")
  for key in tab.stored_keys(:local) { tab.store(:local, key, none) }
  tab.click("Walk away")
  tab.store(:local, "diary", as_older_tab_saves(tab))
  tab.reload()
  expect tab.is_disabled("Taken back")
}

test "the copy of the take-backs may name visits that the diary doesn't have" {
  var diary = Diary {}
  diary.markets[8] = [paid_after(["BAND"])]
  visits = Set.of([(8, -1), (8, 1), (8, Int.max_value()), (9, 0)])
  expect diary.with_take_backs(TakeBacks { visits }) == diary
}

test "a move at another market doesn't drop this one's first draft" with test_tabs {
  (tab, other) = (open_market(), open_tab("/?market=9"))
  pick(tab, "BAND")
  other.click("Walk away")
  expect drafted(tab) == "BAND"
}

test "a saved day that no longer fits doesn't drop a draft, or stop a move" with test_tabs {
  (tab, other) = (open_market(), open_tab("/?market=9"))
  var diary = Diary {}
  diary.markets[8] = [paid_after(["BAND", "BARK"])]
  tab.store(:local, "diary", json.encode(diary))
  pick(tab, "BALD")
  other.click("Walk away")
  tab.click("Offer BALD")
  tab.reload()
  expect tab.is_visible("Pay 19 coins")
}

test "a day isn't lost when its diary is cleared under it" with test_tabs {
  tab = open_market()
  buy(tab, ["BAND BALD"])
  tab.store(:local, "diary", none)
  expect text_of(tab, ".basket b") == "19"
}

test "a diary with no news of this market changes nothing here, and saving goes on" with test_tabs {
  set_time_limit(120s)
  var day = day_after(each(stages))
  tab = open_with_draft(day)
  shown = tab.screen()
  text = each(none, some("not JSON"), some(diary_text(Day(9))))
  tab.store(:local, "diary", text, is_heard: each(true, false))
  expect tab.screen() == shown

  tab.click("Ask for a tip")
  day.take_tip()
  diary = json.decode<Diary>(tab.stored(:local, "diary") else "")
  expect diary.visits_to(8) == saved_visits(day)
  expect diary.markets.has(9) == (text == diary_text(Day(9)))
}

test "the page goes on when storage is unreadable, or full" with test_tabs {
  tab = open_market()
  tab.store(:local, "diary", "not JSON")
  tab.reload()
  tab.set_storage_full(true)
  buy(tab, ["BAND BALD"])
  expect asking(tab) == "PONY, 27 coins"
}

test "each kind of step leaves a day unfinished, until the last thing is paid for" {
  expect not is_unfinished(saved_visits(day_after([:start_over, :pay])))
  expect is_unfinished(saved_visits(day_after([:walk])))
  expect is_unfinished(saved_visits(day_after([:take_tip])))
  expect is_unfinished(saved_visits(day_after([:walk, :start_over])))
  expect is_unfinished(saved_visits(day_after([:walk, :take_back])))
  expect is_unfinished(saved_visits(day_after([:buy(0)])))

  var day = day_after([:buy(0), :buy(0), :buy(0), :buy(0), :settle(0)])
  expect is_unfinished(saved_visits(day))
  day.pay()
  expect not is_unfinished(saved_visits(day))
}

test "no unfinished day is found in a diary's odd entries" {
  var diary = Diary {}
  expect diary.latest_unfinished(61) is none
  for number in [Int.max_value(), 0, 61, -3] { diary.markets[number] = [paid_after(["BAND"])] }
  diary.markets[7] = []
  diary.markets[8] = saved_visits(Day(8))
  expect diary.latest_unfinished(61) is none and diary.latest_unfinished(1) is none
  expect diary.latest_unfinished(62) == 61
}

test "a day that was saved as finished isn't unfinished, though its moves no longer fit" {
  var diary = Diary {}
  diary.markets[331] = List.filled(5, paid_after(["BAND", "BARK"]))
  expect resume(331, diary.visits_to(331)).purchases.is_empty()
  expect diary.latest_unfinished(332) is none
}

test "a day is late unless it's begun by its own date, and finished by the next" {
  (begun, middle, finished) = (each(7..=9), each(7, 20), each(7..=10))
  var day = Day(8), entry = Entry { visits: [], is_late: false }
  day.take_tip()
  entry = entry.after_step(saved_visits(day), 8, begun)
  for bought in 1..=5 {
    visits = List.filled(bought, paid_after(["BAND"]))
    entry = entry.after_step(visits, 8, if bought == 5 { finished } else { middle })
  }

  expect entry.is_late == (begun == 9 or finished == 10)
}

fn late_markets(tab: BrowserTab) -> List<Int> {
  json.decode<Diary>(tab.stored(:local, "diary") else "").late.keys()
}

// A test's clock starts at 09:00 on the date of market 60.
test "a day is begun at the moment of its first step, even just by midnight" with test_tabs {
  tab = open_tab("/")
  is_after_midnight = each(false, true)
  wait(10s)
  tab.reload()
  wait(if is_after_midnight { 15h - 9s } else { 15h - 15s })
  tab.click(each("Walk away", "Ask for a tip"))
  expect late_markets(tab).has(60) == is_after_midnight
}

test "a beginning outlasts starting over, and a reload or a cleared diary" with test_tabs {
  market = each(59, 60)
  tab = open_tab("/?market={market}")
  tab.click("Walk away")
  tab.click("Start over")
  wait(24h)
  if each(true, false) { tab.reload() } else { tab.store(:local, "diary", none) }
  tab.click("Walk away")
  expect late_markets(tab).has(market) == (market == 59)
}

test "a day whose only move was taken back was still begun in time" with test_tabs {
  tab = open_tab("/")
  tab.click("Walk away")
  tab.click("Take back")
  if each(false, true) { tab.store(:local, "diary", as_older_tab_saves(tab)) }
  wait(24h)
  tab.reload()
  tab.click("Ledger")
  expect tab.is_visible("1 March, 0 of 5 bought")
  tab.click("Close")
  tab.click("Finish market no. 60")
  tab.click("Walk away")
  expect late_markets(tab).is_empty()
}

test "a step that's dropped doesn't make a day late" with test_tabs {
  var elsewhere = Day(60)
  elsewhere.take_tip()
  tab = open_tab("/")
  tab.store(:local, "diary", diary_text(elsewhere), is_heard: false)
  wait(24h)
  tab.click("Walk away")
  expect tab.is_visible("Another tab got there first, so that step wasn’t taken.")
  tab.click("Walk away")
  expect tab.count(css(".glass.full")) == 2 and late_markets(tab).is_empty()
}
