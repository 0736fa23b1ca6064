import test_tabs { BrowserTab, css, open_blank_tab, open_tab, wait }
import ./fixtures { best_moves }
import ./playing { asking, buy, clock_at, make_moves, open_market }

with test_tabs

test "the day opens with a merchant who asks GOLD for a rug" {
  tab = open_tab("/?market=8")
  expect tab.is_visible("Humphrey · Woven rug")
  expect tab.name_of(css(".speech .priced-word")) == "GOLD, 23 coins"
  expect tab.texts(css(".speech .tile")) == ["G 7", "O 6", "L 9", "D 1"]
  expect tab.count(css(".glass.full")) == 3
}

// A test's clock starts on 1 March 2027.
test "the market is today's, unless the address names a real one" {
  tab = open_tab(each("/", "/?market=0", "/?market=rug"))
  expect tab.is_visible("Night market no. 60")
}

test "each market keeps its own haggle, as the address changes" {
  tab = open_market()
  make_moves(tab, "BAND")
  tab.click("Go to today’s")
  expect tab.is_visible("Night market no. 60") and asking(tab).starts_with("GOLD")
  expect not tab.is_visible("Go to today’s")
  make_moves(tab, "walk walk")
  tab.back()
  expect asking(tab) == "BOLD, 24 coins" and tab.count(css(".glass.full")) == 3
}

test "midnight doesn't interrupt a haggle, but the next visit is to a new market" {
  tab = open_tab("/")
  wait(24h)
  make_moves(tab, "BAND")
  expect tab.is_visible("Night market no. 60")
  tab.reload()
  expect tab.is_visible("Night market no. 61")
}

test "every screen fits a small phone, and so does the longest ladder" {
  set_time_limit(120s)
  tab = open_market()
  tab.resize(320, 640)
  for moves in best_moves[..4] {
    expect not tab.overflows_horizontally(css(".booth"))
    make_moves(tab, moves)
    expect not tab.overflows_horizontally(css(".booth"))
    tab.click(css(".deal .primary"))
  }

  make_moves(tab, "HALT SALT SILT HILT HALT HAFT")
  planks = tab.bounding_boxes(css(".plank > rect"))
  expect planks.size == 12
  for index in 1..planks.size { expect not planks[index].overlaps(planks[index - 1]) }
  tab.click(css(".deal .primary"))
  expect tab.is_visible("Receipt") and not tab.overflows_horizontally(css("html"))
}

test "random clicks, keys and reloads don't break the page" {
  set_time_limit(120s)
  open_tab("/?market={each(1, 8, 100)}").run_random_steps(150)
}

// Where Offer and Walk away were at 375 by 667, before the best price and the Finish link came.
const top_of_moves = 623.2

// Where they were on a touch screen, whose buttons are taller, before the ledger came.
const top_of_moves_by_touch = 633.6

fn check_first_screen(tab: BrowserTab, best: Int) {
  expect tab.is_visible(css(".aim")) and tab.texts(css(".aim")) == ["Best price: {best}"]
  aim = tab.bounding_box(css(".aim"))
  expect 0.0 <= aim.x
    and aim.x + aim.width <= 375.0
    and 0.0 <= aim.y
    and aim.y + aim.height <= 667.0
  top_of_page = tab.bounding_box(css(".page")).y
  for button in ["Make an offer", "Walk away"] {
    expect tab.bounding_box(button).y - top_of_page <= top_of_moves
  }
}

test "a phone shows the best price on its first screen, with the moves no further down" {
  set_time_limit(120s)
  tab = open_market()
  tab.resize(375, 667)
  check_first_screen(tab, 11)
  buy(tab, ["BAND BARD walk"])
  check_first_screen(tab, 18)
  tab.click("Go to today’s")
  expect tab.is_visible("Finish market no. 8")
  check_first_screen(tab, 14)
}

test "nothing in the heading overlaps, at any width" with Clock = clock_at(2000) {
  set_time_limit(120s)
  tab = open_tab("/?market=1999")
  tab.click("Walk away")
  tab.visit(each("/", "/?market={Int.max_value()}"))

  // These are on both sides of each width at which the layout changes.
  for width in [320, 368, 369, 375, 640, 641, 660, 928, 929, 1280] {
    tab.resize(width, 667)
    expect not tab.overflows_horizontally(css("html, header, hgroup, h1, hgroup p"))
    parts = tab.bounding_boxes(css("h1, hgroup p, .basket li, header button"))
    expect parts.size == 9
    for index, part in parts { expect not parts[..index].any(other => other.overlaps(part)) }
  }
}

test "the longest link for years to come doesn't push a phone's moves down"
    with Clock = clock_at(2000) {
  has_touch = each(false, true)
  tab = open_blank_tab()
  if has_touch { tab.add_touch_screen() }
  tab.visit("/?market=1999")
  tab.click("Walk away")
  tab.resize(375, 667)
  tab.visit("/")
  expect tab.is_visible("Finish market no. 1999")
  top = tab.bounding_box("Walk away").y - tab.bounding_box(css(".page")).y
  expect top <= if has_touch { top_of_moves_by_touch } else { top_of_moves }
}

test "no price on the shopping list overlaps the next thing" {
  set_time_limit(120s)
  tab = open_blank_tab()
  if each(false, true) { tab.add_touch_screen() }
  tab.visit("/?market=8")
  buy(tab, best_moves[..1])
  for width in [320, 369, 641] {
    tab.resize(width, 667)
    price = tab.bounding_box(css(".basket b"))
    expect not price.overlaps(tab.bounding_box(css(".basket [aria-current]")))
  }
}
