import test_tabs { BrowserTab, css, open_blank_tab, open_tab }
import ../fixtures { best_moves }
import ../playing { asking, buy, drafted, make_moves, open_market, pick, standing, text_of }

with test_tabs

test "a deal is rated, and paying for it leads to the next stall" {
  tab = open_market()
  make_moves(tab, "BAND BALD")
  expect tab.name_of(css(".deal .priced-word")) == "BALD, 19 coins"
  expect text_of(tab, ".rating, .deal h2") == "★☆☆ | A fair price"
  expect tab.is_visible("Humphrey first asked 23. The best haggler would pay 11.")
  expect text_of(tab, ".basket b") == ""
  tab.click("Pay 19 coins")
  expect text_of(tab, ".basket b") == "19"
  expect tab.name_of(css(".basket [aria-current] svg")) == "Glazed teapot"
  expect asking(tab) == "PONY, 27 coins" and drafted(tab) == "RAGS"
}

test "haggling again can turn a poor deal into the best one" {
  tab = open_market()
  make_moves(tab, "BAND BOND")
  expect text_of(tab, ".rating, .deal h2") == "☆☆☆ | Fleeced"
  tab.click("Haggle again")
  make_moves(tab, "BAND BARD walk")
  expect text_of(tab, ".rating, .deal h2") == "★★★ | A steal"
  expect tab.is_visible("Humphrey first asked 23. Nobody could have paid less than you.")
  expect tab.is_visible("Pay 11 coins") and not tab.is_visible("Haggle again")
}

test "a steal at market 61's teapot costs less than Lily asked" {
  tab = open_tab("/?market=61")
  buy(tab, ["walk BAND BEND"])
  make_moves(tab, "BUST BUNT HUNT")
  expect text_of(tab, ".rating, .deal h2") == "★★★ | A steal" and tab.is_visible("Pay 12 coins")
  expect tab.is_visible("Lily first asked 25. Nobody could have paid less than you.")
}

test "starting over refills the tea, and drops a draft" {
  tab = open_market()
  expect tab.is_disabled("Start over")
  make_moves(tab, "walk WAND")
  pick(tab, "WARD")
  tab.click("Start over")
  expect asking(tab) == "GOLD, 23 coins" and drafted(tab) == "SAND"
  expect tab.count(css(".glass.full")) == 3
}

test "a tip names the best word, for this stall alone" {
  tab = open_market()
  tab.click("Ask for a tip")
  expect text_of(tab, ".tip") == "Psst! Meet at BARD."
  make_moves(tab, "BAND BALD")
  tab.click("Pay 19 coins")
  expect tab.is_visible("Ask for a tip")
}

// The labels of the buttons that are whole on a screen of 375 by 667, as it's scrolled now.
fn in_sight(tab: BrowserTab) -> List<Text> {
  buttons = css("main button")
  var labels = List<Text>()
  boxes = tab.bounding_boxes(buttons)
  for index, label in tab.texts(buttons) {
    box = boxes[index]
    if box.x >= 0.0
        and box.x + box.width <= 375.0
        and box.y >= 0.0
        and box.y + box.height <= 667.0 {
      labels.push(label)
    }
  }

  labels
}

test "on a phone, a slip into a deal can be taken back without scrolling, once" {
  tab = open_market()
  tab.resize(375, 667)
  make_moves(tab, "BAND BOND")
  expect in_sight(tab) == ["Pay 23 coins", "Haggle again", "Take back"]
  tab.click(css(".deal button", text: "Take back"))
  expect standing(tab) == "BOLD, 24 coins against BAND, with 3 tea"
  make_moves(tab, "BOND")
  tab.press("ctrl+z")
  expect in_sight(tab) == ["Pay 23 coins", "Haggle again"] and tab.is_disabled("Taken back")
}

// These end in a deal at each stall of market 8, and none at its best price.
const dearer_moves: List<Text> = [
  "HAND SAND WAND BAND",
  "GAGS BAGS BANS BANK",
  "CATS FATS HATS MATS BATS",
  "STUD STUB STAB STAR SOAR",
  "MALT MELT WELT WILT SILT SIFT",
]

test "at every stall's deal, a phone shows all that can be done about it" {
  set_time_limit(120s)
  tab = open_blank_tab()
  if each(false, true) { tab.add_touch_screen() }

  // The heading has its link, and the page its warning.
  tab.store(:local, "diary", "not JSON")
  tab.visit("/?market=8")
  tab.resize(375, 667)
  is_best = each(true, false)
  for moves in if is_best { best_moves } else { dearer_moves } {
    make_moves(tab, moves)
    expected: List<Text> = if is_best { ["Take back"] } else { ["Haggle again", "Take back"] }
    shown = in_sight(tab)
    expect shown[0].starts_with("Pay") and shown[1..] == expected

    // They're also on the first screen, wherever making the moves has scrolled to.
    top = tab.bounding_box(css(".page")).y
    for box in tab.bounding_boxes(css(".deal button")) { expect box.y + box.height - top <= 667.0 }
    tab.click(css(".deal .primary"))
  }
}
