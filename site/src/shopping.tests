// A test's clock starts at 09:00 UTC on 1 March 2027, which is market 60.
import test_tabs { BrowserTab, css, open_blank_tab, open_tab, wait }
import ./playing { asking, drafted, make_moves, pick, text_of }

with test_tabs

const until_midnight = 15h

fn heading(tab: BrowserTab) -> Text { text_of(tab, "hgroup p") }

fn open_before_midnight(address: Str) -> BrowserTab {
  tab = open_blank_tab()
  wait(until_midnight - 5s)
  tab.visit(address)
  tab
}

test "only a market that isn't today's links to today's, whatever the address says" {
  (address, expected) = each(
    ("/", "Night market no. 60"),
    ("/?market=60", "Night market no. 60"),
    ("/?market=rug", "Night market no. 60"),
    ("/?market=59", "Night market no. 59 · Go to today’s"),
    ("/?market=61", "Night market no. 61 · Go to today’s"),
  )
  expect heading(open_tab(address)) == expected
}

test "midnight adds a link to the new market, and changes nothing else" {
  tab = open_tab(each("/", "/?market=60"))
  wait(until_midnight - 5s)
  make_moves(tab, "BAND")
  pick(tab, "BEND")
  (shown, saved) = (text_of(tab, "main"), tab.stored(:local, "diary"))
  expect heading(tab) == "Night market no. 60"
  wait(1m)
  expect heading(tab) == "Night market no. 60 · Go to today’s"
  expect asking(tab) == "BOLD, 26 coins" and drafted(tab) == "BEND"
  expect text_of(tab, "main") == shown and tab.is_focused(css("#key-E"))
  tab.click("Go to today’s")
  expect heading(tab) == "Night market no. 61" and tab.address() == "/"
  expect asking(tab) == "GOLD, 26 coins" and drafted(tab) == "SAND"
  expect tab.stored(:local, "diary") == saved
}

test "midnight is by the shopper's own clock, and tomorrow's market then loses its link" {
  tab = open_blank_tab()
  tab.set_time_zone("Asia/Tokyo")
  tab.visit("/?market=61")
  wait(6h - 5s)
  expect heading(tab) == "Night market no. 61 · Go to today’s"
  wait(1m)
  expect heading(tab) == "Night market no. 61"
}

test "the link opens the new market, even before the page has noticed midnight" {
  tab = open_before_midnight("/?market=8")
  wait(6s)
  tab.click("Go to today’s")
  expect heading(tab) == "Night market no. 61"
}

test "the link works from the keyboard, and so does the market that it opens" {
  tab = open_before_midnight("/")
  wait(1m)
  tab.press_in("Go to today’s", "enter")
  for key in ["b", "enter"] { tab.press(key) }
  expect heading(tab) == "Night market no. 61" and asking(tab).starts_with("BOLD")
}

// Meta opens another tab only on a Mac. Elsewhere the browser loads the link in this one.
test "opening the link in another tab leaves this one at its market" {
  tab = open_before_midnight("/")
  wait(1m)
  tab.key_down(each("ctrl", "shift"))
  tab.click("Go to today’s")
  expect heading(tab) == "Night market no. 60 · Go to today’s"
}
