// Steps and questions that the page tests share. They shop at market 8, whose prices are
//
//   A1 B8 C7 D1 E8 F7 G7 H4 I5 J3 K9 L9 M2 N8 O6 P9 Q5 R1 S6 T2 U3 V3 W4 X6 Y4 Z2
import clock { FakeClock }
import test_tabs { BrowserTab, becomes_true, css, open_tab, wait }
import ./fixtures { best_moves_at }

pub fn open_market() -> BrowserTab { open_tab("/?market=8") }

pub fn text_of(tab: BrowserTab, selector: Str) -> Text { tab.texts(css(selector)).join(" | ") }

pub fn asking(tab: BrowserTab) -> Text { tab.name_of(css(".speech .priced-word")) }

// The letters on the shopper's tiles.
pub fn drafted(tab: BrowserTab) -> Text {
  tab.texts(css(".offer .tile")).map(tile => "{Char(tile[0])}").join("")
}

// Both words, and the glasses of tea that are left.
pub fn standing(tab: BrowserTab) -> Text {
  "{asking(tab)} against {drafted(tab)}, with {tab.count(css(".glass.full"))} tea"
}

// Clicks the tile and the letter that turn the shopper's word into this one.
pub fn pick(tab: BrowserTab, word: Str) {
  for position, letter in drafted(tab).bytes {
    if letter == word[position] { continue }
    tab.click(css("#position-{position}"))
    tab.click(css("#key-{Char(word[position])}"))
  }
}

// Makes moves such as "BAND BARD walk".
pub fn make_moves(tab: BrowserTab, moves: Str) {
  for move in moves.words() {
    if move == "walk" {
      tab.click("Walk away")
    } else {
      pick(tab, move)
      tab.click("Offer {move}")
    }
  }
}

// Makes each list of moves at a stall, and pays.
pub fn buy(tab: BrowserTab, haggles: [Text]) {
  for moves in haggles {
    make_moves(tab, moves)
    tab.click(css(".deal .primary"))
  }
}

// Buys everything at its best price, at the market that's on the screen.
pub fn finish(tab: BrowserTab, market: Int) { buy(tab, best_moves_at(market)) }

// A clock that starts at 09:00 UTC on this market's date, where a test's own starts on market 60's.
pub fn clock_at(market: Int) -> FakeClock {
  FakeClock { ms: FakeClock().ms + (24h * (market - 60)).ms() }
}

// What the ledger says of a date in January, and its streak.
pub fn in_ledger(tab: BrowserTab, market: Int) -> Text {
  tab.click("Ledger")
  expect becomes_true(5s, () => not tab.has_text(css(".ledger"), "…"))
  date = tab.name_of(css(".ledger a[href$='?market={market}']"))
  streak = tab.texts(css(".streaks dd"))[0]
  tab.click("Close")
  "{date}; {streak}"
}

pub type LocalTexts = List<(Text, Text)>

pub fn local_texts(tab: BrowserTab) -> LocalTexts {
  tab.stored_keys(:local).map(key => (key, tab.stored(:local, key) else ""))
}

// A browser that's killed opens again with its files, but with the texts of some earlier moment.
pub fn kill_and_reopen(tab: BrowserTab, on_disk: LocalTexts) {
  wait(1s)
  for key in tab.stored_keys(:local) { tab.store(:local, key, none, is_heard: false) }
  for (key, text) in on_disk { tab.store(:local, key, text, is_heard: false) }
  tab.reload()
  wait(2s)
}

pub fn clear_storage(tab: BrowserTab, is_heard: Bool = true) {
  tab.store_file("backup", none)
  for key in tab.stored_keys(:local) { tab.store(:local, key, none, is_heard) }
}
