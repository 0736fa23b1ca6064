import test_tabs { BrowserTab, css, open_blank_tab }
import ../fixtures { best_moves }
import ../playing { buy, make_moves, open_market, pick, standing, text_of }

with test_tabs

fn rungs(tab: BrowserTab) -> Text { tab.name_of(css(".ladder")) }

test "Take back undoes a walk and its answer, and puts a picked letter back" {
  tab = open_market()
  expect tab.is_disabled("Take back")
  make_moves(tab, "BAND")
  before = text_of(tab, "main")
  make_moves(tab, "walk")
  expect standing(tab) == "BOND, 23 coins against BAND, with 2 tea"
  expect rungs(tab).contains("walked")
  pick(tab, "BEND")
  tab.click("Take back")
  expect standing(tab) == "BOLD, 24 coins against BAND, with 3 tea"
  expect tab.count(css(".key[aria-pressed=true]")) == 0 and tab.is_focused("Change letter 2, A")
  expect tab.is_visible("You’re 2 steps apart") and rungs(tab) == "GOLD, BOLD, blank, BAND, SAND"
  expect text_of(tab, "main") == before.replace("Take back", "Taken back")
}

test "neither haggling again, a reload nor another tab gives a second take-back" {
  set_time_limit(120s)
  tab = open_market()
  make_moves(tab, "BAND BARD")
  expect tab.count(css(".glass.full")) == 2
  tab.click("Take back")
  expect tab.count(css(".glass.full")) == 3
  make_moves(tab, "BALD")
  expect tab.is_visible("Pay 19 coins") and tab.is_disabled("Taken back")
  tab.click("Haggle again")
  make_moves(tab, "BAND")
  expect tab.is_disabled("Taken back")
  tab.reload()
  expect tab.is_disabled("Taken back") and open_market().is_disabled("Taken back")
  buy(tab, ["BARD walk"])
  buy(tab, best_moves[1..])
  expect tab.texts(css(".slip small"))[0] == "Asked GOLD 23, best 11, 2 tries"
}

test "a deal from before there were take-backs can be taken back, and both tabs follow" {
  rug = `{"moves":["BAND","BARD","-"],"tries":1,"has_tip":false,"is_paid":false}`
  open_blank_tab().store(:local, "diary", "\{\"markets\":[[8,[{rug}]]],\"late\":[]\}")
  tabs = [open_market(), open_market()]
  for tab in tabs { expect tab.is_visible("Pay 11 coins") }
  tabs[0].click("Take back")
  for tab in tabs {
    expect standing(tab) == "BALD, 19 coins against BARD, with 2 tea"
    expect tab.is_disabled("Taken back")
  }
}

test "Start over, Take back and the tip are whole and apart, at any width" {
  set_time_limit(120s)
  tab = open_blank_tab()
  if each(false, true) { tab.add_touch_screen() }
  tab.visit("/?market=8")
  make_moves(tab, "BAND BARD")
  if each(false, true) {
    for button in ["Ask for a tip", "Take back"] { tab.click(button) }
  }

  // The panel is narrowest at 320, and again where it first stands beside the stall.
  for width in [320, 375, 414, 640, 992, 993, 1100, 1280] {
    tab.resize(width, 667)
    expect not tab.overflows_horizontally(css("html, .standing, .standing .row, .standing button"))
    panel = tab.bounding_box(css(".standing"))
    parts = tab.bounding_boxes(css(".standing button, .tip"))
    expect parts.size == 3 and parts[1].y == parts[0].y
    for index, part in parts {
      expect not parts[..index].any(other => other.overlaps(part))
      expect part.x >= panel.x and part.x + part.width <= panel.x + panel.width
      expect part.y + part.height <= panel.y + panel.height
    }
  }
}
