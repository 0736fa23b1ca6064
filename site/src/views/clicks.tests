import test_tabs { BoundingBox, BrowserTab, css }
import ../fixtures { best_moves }
import ../playing { asking, buy, make_moves, open_market, pick, text_of }

with test_tabs

// Stet itself drops a second click on a new button for half a second, so `double_click` never gets
// as far as `is_first_click`. This sends the second half of a slower one, which does.
fn second_click(tab: BrowserTab, button: Str) { tab.fire_event(button, "click", detail: "2") }

test "Pay ignores a second click" {
  tab = open_market()
  make_moves(tab, "BAND BALD")
  second_click(tab, "Pay 19 coins")
  expect text_of(tab, ".basket b") == ""
  tab.click("Pay 19 coins")
  expect text_of(tab, ".basket b") == "19"
}

test "Haggle again ignores a second click" {
  tab = open_market()
  make_moves(tab, "BAND BALD")
  second_click(tab, "Haggle again")
  expect asking(tab) == "BALD, 19 coins"
  tab.click("Haggle again")
  expect asking(tab) == "GOLD, 23 coins"
}

test "Take back ignores a second click" {
  tab = open_market()
  make_moves(tab, "BAND")
  second_click(tab, "Take back")
  expect asking(tab) == "BOLD, 24 coins"
  tab.click("Take back")
  expect asking(tab) == "GOLD, 23 coins"
}

test "so does the Take back that a narrow screen has at a deal" {
  tab = open_market()
  tab.resize(375, 667)
  make_moves(tab, "BAND BOND")
  second_click(tab, css(".deal .take-back"))
  expect asking(tab) == "BOND, 23 coins"
}

test "Another market ignores a second click" {
  set_time_limit(120s)
  tab = open_market()
  buy(tab, best_moves)
  second_click(tab, "Another market")
  expect tab.is_visible("Receipt")
  tab.click("Another market")
  expect not tab.is_visible("Receipt")
}

// Makes a deal to see where one of its buttons appears, and then starts over.
fn place_after(tab: BrowserTab, moves: Str, button: Str) -> BoundingBox {
  make_moves(tab, moves)
  place = tab.bounding_box(button)
  tab.click("Start over")
  place
}

// Aims so that the second click lands on the button that the first one brings up.
fn double_click_over(tab: BrowserTab, button: Str, coming: BoundingBox) {
  place = tab.bounding_box(button)
  expect place.overlaps(coming)
  x = (max(place.x, coming.x) + min(place.x + place.width, coming.x + coming.width)) / 2.0
  y = (max(place.y, coming.y) + min(place.y + place.height, coming.y + coming.height)) / 2.0
  tab.point_at(button, x - place.x, y - place.y)
  tab.double_click(button)
}

test "a double click that makes a deal doesn't also pay for it" {
  tab = open_market()
  pay = place_after(tab, "BAND BALD", "Pay 19 coins")
  make_moves(tab, "BAND")
  pick(tab, "BALD")
  double_click_over(tab, "Offer BALD", pay)
  expect text_of(tab, ".basket b") == ""
  tab.click("Pay 19 coins")
  expect text_of(tab, ".basket b") == "19"
}

test "a double click that makes a deal doesn't also throw it away" {
  tab = open_market()
  haggle_again = place_after(tab, "BAND walk walk", "Haggle again")
  make_moves(tab, "BAND walk")
  double_click_over(tab, "Walk away", haggle_again)
  expect tab.is_visible("Pay 18 coins")
}

test "a double click on Haggle again doesn't also walk away" {
  tab = open_market()
  walk_away = tab.bounding_box("Walk away")
  make_moves(tab, "BAND BALD")
  double_click_over(tab, "Haggle again", walk_away)
  expect asking(tab) == "GOLD, 23 coins" and tab.count(css(".glass.full")) == 3
}

test "a double click on Pay buys one thing, and makes no move at the next stall" {
  tab = open_market()
  tab.resize(each(1280, 320), 800)
  make_moves(tab, "BAND BALD")
  tab.double_click("Pay 19 coins")
  expect text_of(tab, ".basket b") == "19"
  expect asking(tab) == "PONY, 27 coins" and tab.is_disabled("Start over")
}
