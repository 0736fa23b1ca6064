import test_tabs { BoundingBox, BrowserTab, css }
import ../fixtures { best_moves }
import ../playing { buy, make_moves, open_market, pick, text_of }

with test_tabs

fn place_of(tab: BrowserTab, side: Str) -> Text? {
  tab.attribute(css("g:has(> .{side})"), "transform")
}

test "the opening words hang at their prices, with a blank for each word between" {
  tab = open_market()
  expect tab.is_visible("You’re 4 steps apart") and tab.count(css(".missing")) == 3
  expect text_of(tab, ".plank .word") == "GOLD | SAND"
    and text_of(tab, ".plank .price") == "23 | 16"

  // Each coin is 10 along the scale, and a rung's middle is 42 to the left of its price.
  expect tab.attribute(css(".tick", text: "25"), "x") == "312"
  expect place_of(tab, "merchant") == "translate(250 90)"
  expect place_of(tab, "shopper") == "translate(180 490)"
  expect text_of(tab, ".best") == "Best price: 11"
  expect tab.attribute(css(".best"), "transform") == "translate(172)"
}

test "a draft and its answer are previewed, until they're played" {
  tab = open_market()
  pick(tab, "BAND")
  expect text_of(tab, ".preview .word") == "BOLD | BAND"
    and tab.is_visible("You’d be 2 steps apart")
  tab.click("Offer BAND")
  expect tab.count(css(".preview")) == 0 and tab.is_visible("You’re 2 steps apart")
  expect tab.name_of(css(".ladder")) == "GOLD, BOLD, blank, BAND, SAND"
}

test "the two ladders join at the agreed word, and show where the tea went" {
  tab = open_market()
  make_moves(tab, "BAND BARD")
  expect tab.is_visible("You’re 1 step apart") and text_of(tab, ".shopper .tea") == "1 tea"
  make_moves(tab, "walk")
  expect text_of(tab, ".plank .word") == "GOLD | BOLD | BALD | BARD | BAND | SAND"
  expect text_of(tab, ".both text") == "BARD | 11 | walked | 2 tea" and tab.is_visible("You’ve met")
}

// All that's written on the rungs that have a note.
fn noted(tab: BrowserTab) -> Text { text_of(tab, ".plank:has(.note) text") }

test "a walk is marked on the merchant's word, and a step sideways isn't" {
  tab = open_market()
  make_moves(tab, "BAND walk")
  expect noted(tab) == "BOND | 23 | walked | 1 tea"
  expect tab.name_of(css(".ladder")) == "GOLD, BOLD, BOND (walked), BAND, SAND"
  tab.click("Start over")
  make_moves(tab, "HAND")
  expect noted(tab) == "HAND | 14 | 1 tea"
  expect tab.name_of(css(".ladder")) == "GOLD, BOLD, blank, blank, HAND, SAND"
}

test "a walked word keeps its mark when the shopper goes on to name it" {
  tab = open_market()
  make_moves(tab, "BAND walk")
  pick(tab, "BOND")
  expect noted(tab) == "BOND | 23 | walked | 1 tea"
  tab.click("Offer BOND")
  expect noted(tab) == "BOND | 23 | walked | 1 tea" and tab.is_visible("You’ve met")
}

test "the longest note stays on the chart at every price" {
  length = walked_width + tea_width
  for price in 4..=36 {
    expect 0 <= x_of(price) - coin_x + start_of_note(price, length) <= width - length
  }
}

fn is_within(inner: BoundingBox, outer: BoundingBox) -> Bool {
  outer.x <= inner.x
    and inner.x + inner.width <= outer.x + outer.width
    and outer.y <= inner.y
    and inner.y + inner.height <= outer.y + outer.height
}

fn check_notes(tab: BrowserTab, count: Int) {
  tags = tab.bounding_boxes(css(".note rect"))
  planks = tab.bounding_boxes(css(".plank > rect"))
  texts = tab.bounding_boxes(css(".note text"))
  expect tags.size == count
  for tag in tags {
    expect is_within(tag, tab.bounding_box(css(".ladder")))
    expect not planks.any(plank => plank.overlaps(tag))
  }

  for text in texts {
    expect tags.any(tag => is_within(text, tag)) and texts.count(other => other.overlaps(text)) == 1
  }
}

test "on a phone, each note is on its tag and clear of the rungs, even on the longest ladder" {
  set_time_limit(120s)
  tab = open_market()
  tab.resize(375, 667)
  make_moves(tab, "walk walk walk")
  check_notes(tab, 3)
  tab.click("Start over")
  buy(tab, best_moves[..4])
  make_moves(tab, best_moves[4])
  check_notes(tab, 3)
  tab.click("Start over")
  make_moves(tab, "HALT SALT SILT HILT HALT HAFT")
  expect text_of(tab, ".note") == "2 tea | 2 tea"
  check_notes(tab, 2)
}
