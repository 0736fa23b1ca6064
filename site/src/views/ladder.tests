import test_tabs { BrowserTab, css }
import ../playing { make_moves, open_market, pick, text_of }

with test_tabs

fn place_of(tab: BrowserTab, side: Str) -> Text? {
  tab.attribute(css("g:has(> .{side})"), "transform")
}

test "the opening words hang at their prices, with a blank for each word between" {
  tab = open_market()
  expect tab.is_visible("You’re 4 steps apart") and tab.count(css(".missing")) == 3
  expect text_of(tab, ".plank .word") == "GOLD | SAND"
    and text_of(tab, ".plank .price") == "23 | 16"

  // Each coin is 10 along the scale, and a rung's middle is 42 to the left of its price.
  expect tab.attribute(css(".tick", text: "25"), "x") == "312"
  expect place_of(tab, "merchant") == "translate(250 90)"
  expect place_of(tab, "shopper") == "translate(180 490)"
  expect text_of(tab, ".best") == "Best price: 11"
  expect tab.attribute(css(".best"), "transform") == "translate(172)"
}

test "a draft and its answer are previewed, until they're played" {
  tab = open_market()
  pick(tab, "BAND")
  expect text_of(tab, ".preview .word") == "BOLD | BAND"
    and tab.is_visible("You’d be 2 steps apart")
  tab.click("Offer BAND")
  expect tab.count(css(".preview")) == 0 and tab.is_visible("You’re 2 steps apart")
  expect tab.name_of(css(".ladder")) == "GOLD, BOLD, blank, BAND, SAND"
}

test "the two ladders join at the agreed word, and show where the tea went" {
  tab = open_market()
  make_moves(tab, "BAND BARD")
  expect tab.is_visible("You’re 1 step apart") and text_of(tab, ".shopper .tea") == "1 tea"
  make_moves(tab, "walk")
  expect text_of(tab, ".plank .word") == "GOLD | BOLD | BALD | BARD | BAND | SAND"
  expect text_of(tab, ".both text") == "BARD | 11 | 2 tea" and tab.is_visible("You’ve met")
}
