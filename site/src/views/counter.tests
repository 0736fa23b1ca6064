import test_tabs { css }
import ../playing { asking, drafted, make_moves, open_market, pick, text_of }

with test_tabs

test "the board posts every price, and lights the letters that make a word" {
  tab = open_market()
  expect tab.texts(css(".key .letter")).join(" ")
    == "A1 B8 C7 D1 E8 F7 G7 H4 I5 J3 K9 L9 M2 N8 O6 P9 Q5 R1 S6 T2 U3 V3 W4 X6 Y4 Z2"
  expect text_of(tab, ".lit .makes") == "↑BAND | →HAND | →LAND | →WAND"
  expect tab.count(css("#position-0 i")) == 4 and tab.count(css("#position-1 i")) == 1
  tab.click("Change letter 3, N")
  expect text_of(tab, ".lit .makes") == "↓SAID"
}

test "a draft says what it would do, and offering it does that" {
  tab = open_market()
  expect tab.is_disabled("Make an offer")
  pick(tab, "BAND")
  expect text_of(tab, ".advice") == "BAND is a step closer. Humphrey would answer BOLD (24)."
  expect text_of(tab, ".offer .coins") == "18 coins" and asking(tab) == "GOLD, 23 coins"
  tab.click("Offer BAND")
  expect asking(tab) == "BOLD, 24 coins" and drafted(tab) == "BAND"
  expect tab.is_disabled("Make an offer") and tab.count(css(".glass.full")) == 3
  pick(tab, "BALD")
  expect text_of(tab, ".advice") == "BALD is a step closer. You’d have a deal at BALD (19)."
}

test "a second click on a letter offers it" {
  tab = open_market()
  tab.double_click(css("#key-B"))
  expect asking(tab) == "BOLD, 24 coins"
}

test "a draft that isn't a word can't be offered, and picking another tile drops it" {
  tab = open_market()
  tab.double_click(css("#key-Q"))
  expect text_of(tab, ".advice") == "QAND isn’t in the market’s word list."
  expect tab.is_disabled("Make an offer") and asking(tab) == "GOLD, 23 coins"
  tab.click("Change letter 2, A")
  expect drafted(tab) == "SAND"
}

test "walking away wins the concession that it promises, and drops the draft" {
  tab = open_market()
  make_moves(tab, "BAND")
  expect text_of(tab, ".moves small") == "1 tea, for BOND (23)"
  pick(tab, "HAND")
  tab.click("Walk away")
  expect asking(tab) == "BOND, 23 coins" and drafted(tab) == "BAND"
  expect tab.is_visible("Patience: 2 of 3 glasses of tea") and tab.count(css(".glass.full")) == 2
}

test "a merchant with no tea left hears only offers that come closer" {
  tab = open_market()
  make_moves(tab, "SAID walk")
  expect tab.is_disabled("Walk away") and tab.name_of(css(".scene svg")) == "Humphrey looks cross"
  pick(tab, "MAID")
  expect tab.has_text(css(".advice"), "Humphrey hasn’t the patience for that.")
  expect tab.is_disabled("Make an offer") and tab.count(css(".lit")) == 0
  tab.click(css("#key-M"))
  tab.click(css("#position-2"))
  expect drafted(tab) == "SAID" and text_of(tab, ".lit .makes") == "↑SAND"
}

test "a double click walks away only once" {
  tab = open_market()
  tab.double_click("Walk away")
  expect tab.count(css(".glass.full")) == 2
}

test "a draft that isn't closer costs the tea that it says it will" {
  (word, warning, left) = each(
    ("WAND", "WAND is no closer, and costs a glass of tea.", 2),
    ("SAID", "SAID is a step back, and costs two glasses of tea.", 1),
  )
  tab = open_market()
  pick(tab, word)
  expect text_of(tab, ".advice").starts_with(warning)
  tab.click("Offer {word}")
  expect tab.count(css(".glass.full")) == left
}
