import test_tabs { css, role }
import ../fixtures { best_moves }
import ../playing { asking, buy, make_moves, open_market, text_of }

with test_tabs

test "the day ends with an itemized receipt" {
  set_time_limit(120s)
  tab = open_market()
  make_moves(tab, "walk")
  tab.click("Start over")
  buy(tab, ["BAND BALD"])
  tab.click("Ask for a tip")
  buy(tab, best_moves[1..])
  expect tab.texts(css(".slip li")) == [
    "Woven rug at BALD 19 B8 + A1 + L9 + D1 ★☆☆ Asked GOLD 23, best 11, 2 tries",
    "Glazed teapot at RUNS 18 R1 + U3 + N8 + S6 ★★★ Asked PONY 27, best 18, with a tip",
    "Brass lantern at MARS 10 M2 + A1 + R1 + S6 ★★★ Asked MOON 22, best 10",
    "Walnut lute at SAID 13 S6 + A1 + I5 + D1 ★★★ Asked SILK 29, best 13",
    "Old spyglass at DART 5 D1 + A1 + R1 + T2 ★★★ Asked SHIP 24, best 5",
  ]
  expect text_of(tab, ".totals .amount")
    == "Total paid 65 | First asked 125 | Haggled off 60 | Best possible 57"
  expect text_of(tab, ".thanks") == "Thank you! No refunds."
}

test "the receipt knows a perfect day, and one that cost more than was asked" {
  set_time_limit(120s)

  // These end at BONK 31, BOOK 29, BEGS 29, SOUK 24 and SANE 23.
  poor_moves: List<Text> = [
    "BAND BANG BANK BONK",
    "BAGS BOGS BOOS BOOK",
    "OUTS BUTS BUDS BEDS BEGS",
    "SPED SPUD SPUR SOUR SOUK",
    "SALE KALE PALE SALE SAFE SANE",
  ]
  (moves, paid, haggled, thanks) = each(
    (best_moves, 57, "off 68", "Please never come back."),
    (poor_moves, 136, "up 11", "Thank you! No refunds."),
  )
  tab = open_market()
  buy(tab, moves)
  expect text_of(tab, ".totals .amount")
    == "Total paid {paid} | First asked 125 | Haggled {haggled} | Best possible 57"
  expect text_of(tab, ".thanks") == thanks
}

test "each stall's best haggle is shown at the end" {
  set_time_limit(120s)
  tab = open_market()
  buy(tab, ["BAND BALD"])
  buy(tab, best_moves[1..])
  expect text_of(tab, ".best-moves") == "Moves: BAND, BARD, walk away."
  expect tab.name_of(css(".ladder")) == "GOLD, BOLD, BALD, BARD (walked), BAND, SAND"
  expect text_of(tab, ".both text") == "BARD | 11 | walked | 2 tea"
  tab.click(role(:tab, "Walnut lute"))
  expect tab.name_of(css(".ladder")) == "SILK, SINK, SANK, SAND, SAID, SLID, SLED, SEED, SPED, SPUD"
  expect text_of(tab, ".best") == "Best price: 13"
}

test "a result can be copied without its words, and then there's another market" {
  set_time_limit(120s)
  tab = open_market()
  tab.click("Ask for a tip")
  buy(tab, ["BAND BALD"])
  buy(tab, best_moves[1..])
  tab.click("Copy for a friend")
  copied = tab.copied() else ""
  lines = copied.lines()
  expect lines[..7] == [
    "Meet Me at a Word, market no. 8",
    "★☆☆ Woven rug: 19 (with a tip)",
    "★★★ Glazed teapot: 18",
    "★★★ Brass lantern: 10",
    "★★★ Walnut lute: 13",
    "★★★ Old spyglass: 5",
    "I paid 65 coins. The best possible is 57.",
  ]
  expect lines[7].starts_with("http") and lines[7].ends_with("/?market=8")
  tab.click("Another market")
  expect asking(tab).starts_with("GOLD") and text_of(tab, ".basket b") == ""
}
