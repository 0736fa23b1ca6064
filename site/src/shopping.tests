// A test's clock starts at 09:00 UTC on 1 March 2027, which is market 60.
import json
import test_tabs { BrowserTab, css, open_blank_tab, open_tab, wait }
import ./playing { asking, buy, drafted, make_moves, pick, text_of }
import ./day { Day }
import ./fixtures { take_step }
import ./market { MarketNumber }
import ./saving { Diary, saved_visits }

with test_tabs

const until_midnight = 15h

fn heading(tab: BrowserTab) -> Text { text_of(tab, "hgroup p") }

fn open_before_midnight(address: Str) -> BrowserTab {
  tab = open_blank_tab()
  wait(until_midnight - 5s)
  tab.visit(address)
  tab
}

test "only a market that isn't today's links to today's, whatever the address says" {
  (address, expected) = each(
    ("/", "Night market no. 60"),
    ("/?market=60", "Night market no. 60"),
    ("/?market=rug", "Night market no. 60"),
    ("/?market=59", "Night market no. 59 · Go to today’s"),
    ("/?market=61", "Night market no. 61 · Go to today’s"),
  )
  expect heading(open_tab(address)) == expected
}

test "midnight adds a link to the new market, and changes nothing else" {
  tab = open_tab(each("/", "/?market=60"))
  wait(until_midnight - 5s)
  make_moves(tab, "BAND")
  pick(tab, "BEND")
  (shown, saved) = (text_of(tab, "main"), tab.stored(:local, "diary"))
  expect heading(tab) == "Night market no. 60"
  wait(1m)
  expect heading(tab) == "Night market no. 60 · Go to today’s"
  expect asking(tab) == "BOLD, 26 coins" and drafted(tab) == "BEND"
  expect text_of(tab, "main") == shown and tab.is_focused(css("#key-E"))
  tab.click("Go to today’s")
  expect heading(tab) == "Night market no. 61 · Finish market no. 60" and tab.address() == "/"
  expect asking(tab) == "GOLD, 26 coins" and drafted(tab) == "SAND"
  expect tab.stored(:local, "diary") == saved
}

test "midnight is by the shopper's own clock, and tomorrow's market then loses its link" {
  tab = open_blank_tab()
  tab.set_time_zone("Asia/Tokyo")
  tab.visit("/?market=61")
  wait(6h - 5s)
  expect heading(tab) == "Night market no. 61 · Go to today’s"
  wait(1m)
  expect heading(tab) == "Night market no. 61"
}

test "the link opens the new market, even before the page has noticed midnight" {
  tab = open_before_midnight("/?market=8")
  wait(6s)
  tab.click("Go to today’s")
  expect heading(tab) == "Night market no. 61"
}

test "the link works from the keyboard, and so does the market that it opens" {
  tab = open_before_midnight("/")
  wait(1m)
  tab.press_in("Go to today’s", "enter")
  for key in ["b", "enter"] { tab.press(key) }
  expect heading(tab) == "Night market no. 61" and asking(tab).starts_with("BOLD")
}

// Meta opens another tab only on a Mac. Elsewhere the browser loads the link in this one.
test "opening the link in another tab leaves this one at its market" {
  tab = open_before_midnight("/")
  wait(1m)
  tab.key_down(each("ctrl", "shift"))
  tab.click("Go to today’s")
  expect heading(tab) == "Night market no. 60 · Go to today’s"
}

test "a day that's left at the teapot can be finished the next day" {
  set_time_limit(120s)
  tab = open_before_midnight("/")
  buy(tab, ["SEND FEND FOND"])
  make_moves(tab, "BEAN")
  (shown, saved) = (text_of(tab, "main"), tab.stored(:local, "diary"))
  wait(1m)
  tab.reload()
  expect heading(tab) == "Night market no. 61 · Finish market no. 60"
  expect asking(tab) == "GOLD, 26 coins"

  tab.click("Finish market no. 60")
  expect heading(tab) == "Night market no. 60 · Go to today’s" and text_of(tab, ".basket b") == "14"
  expect asking(tab) == "BASH, 24 coins" and drafted(tab) == "BEAN"
  expect tab.is_visible("Patience: 0 of 2 glasses of tea")
  expect text_of(tab, "main") == shown and tab.stored(:local, "diary") == saved

  buy(tab, ["BEAK BECK BACK", "BUNK BANK BACK RACK"])
  buy(tab, ["WEAN WEAK PEAK PERK PORK", "FLED FEED FEND FIND walk"])
  expect heading(tab) == "Night market no. 60 · Go to today’s"
  expect text_of(tab, ".basket b") == "14 | 15 | 7 | 11 | 11"
  expect text_of(tab, ".total") == "Total paid 58"
  finished = tab.stored(:local, "diary")

  tab.click("Go to today’s")
  expect heading(tab) == "Night market no. 61" and text_of(tab, ".basket b") == ""
  expect asking(tab) == "GOLD, 26 coins" and tab.is_disabled("Start over")
  expect tab.stored(:local, "diary") == finished
}

test "starting over leaves a day unfinished" {
  tab = open_before_midnight("/")
  make_moves(tab, "BAND")
  tab.click("Start over")
  wait(1m)
  tab.visit("/?market=61")
  expect heading(tab) == "Night market no. 61 · Finish market no. 60"
}

// Saves a finished day, as another tab would.
fn finish_elsewhere(tab: BrowserTab, market: MarketNumber) {
  var finished = Day(market)
  while finished.visit is not none { take_step(edit finished, :buy(0)) }
  var saved = json.decode<Diary>(tab.stored(:local, "diary") else "")
  saved.markets[market] = saved_visits(finished)
  tab.store(:local, "diary", json.encode(saved))
}

test "today's market links to the latest unfinished day before it, at the receipt too" {
  set_time_limit(120s)
  tab = open_before_midnight("/?market=60")
  wait(1m)
  for market in [62, 59, 100_000] {
    tab.visit("/?market={market}")
    tab.click("Walk away")
  }

  tab.visit("/?market=8")
  tab.click("Ask for a tip")
  tab.visit("/")
  expect heading(tab) == "Night market no. 61 · Finish market no. 59"
  finish_elsewhere(tab, 61)
  expect tab.is_visible("Receipt") and heading(tab) == "Night market no. 61 · Finish market no. 59"
  finish_elsewhere(tab, 59)
  expect heading(tab) == "Night market no. 61 · Finish market no. 8"
  tab.click("Finish market no. 8")
  expect text_of(tab, ".tip") == "Psst! Meet at BARD."
  tab.visit("/?market=62")
  expect heading(tab) == "Night market no. 62 · Go to today’s"
}

test "neither midnight nor a link undoes a save that this tab hasn't heard" {
  tab = open_before_midnight("/")
  make_moves(tab, "BAND")
  newest = (tab.stored(:local, "diary") else "").replace(`"BAND"`, `"BAND","BARD"`)
  tab.store(:local, "diary", newest, is_heard: false)
  wait(1m)
  tab.click("Go to today’s")
  tab.click("Finish market no. 60")
  expect tab.stored(:local, "diary") == newest
}

test "a double click on one link doesn't also follow the other" {
  tab = open_before_midnight("/")
  make_moves(tab, "BAND")
  wait(1m)
  tab.double_click("Go to today’s")
  expect heading(tab) == "Night market no. 61 · Finish market no. 60"
  tab.double_click("Finish market no. 60")
  expect heading(tab) == "Night market no. 60 · Go to today’s"
}
