import test_tabs { becomes_true, css }
import ../playing {
  asking, buy, clock_at, drafted, make_moves, open_market, pick, standing, text_of,
}

with test_tabs

test "a whole purchase can be made from the keyboard" {
  tab = open_market()
  for key in ["b", "enter"] { tab.press(key) }
  expect asking(tab) == "BOLD, 24 coins" and tab.is_focused("Change letter 2, A")
  for key in ["right", "r", "enter", "-"] { tab.press(key) }
  expect tab.is_visible("Pay 11 coins")
  for key in ["x", "-", "tab", "enter"] { tab.press(key) }
  expect asking(tab) == "PONY, 27 coins" and drafted(tab) == "RAGS"
}

test "the arrows wrap around, and Backspace puts the letter back" {
  tab = open_market()
  for key in ["left", "k"] { tab.press(key) }
  expect drafted(tab) == "SANK"
  tab.press("backspace")
  expect drafted(tab) == "SAND"
  for key in ["right", "shift+h"] { tab.press(key) }
  expect drafted(tab) == "HAND"
}

test "a key that's held down walks away only once" {
  tab = open_market()
  tab.key_down("-")
  tab.key_repeat("-")
  tab.key_up("-")
  expect tab.count(css(".glass.full")) == 2
}

test "keys do nothing behind the help" {
  tab = open_market()
  tab.click("How to haggle")
  expect tab.has_text(css("dialog"), "Patience is measured in tea.")
  expect tab.has_text(css("dialog"), "Keep up a streak")
  for key in ["b", "-", "escape"] { tab.press(key) }
  expect tab.count(css("dialog")) == 0
  expect drafted(tab) == "SAND" and asking(tab) == "GOLD, 23 coins"
}

test "a deal is taken back from the keyboard, and the day can still be flawless"
    with Clock = clock_at(8) {
  set_time_limit(120s)
  tab = open_market()
  make_moves(tab, "BAND BOND")
  expect tab.is_visible("Pay 23 coins")
  tab.press("ctrl+z")
  expect standing(tab) == "BOLD, 24 coins against BAND, with 3 tea"
  for key in ["right", "r", "enter", "-", "ctrl+z"] { tab.press(key) }
  expect asking(tab) == "BARD, 11 coins" and tab.count(css(".glass.full")) == 1

  tab.click("Pay 11 coins")
  expect tab.is_disabled("Take back")
  tab.press("ctrl+z")
  expect text_of(tab, ".basket b") == "11"
  make_moves(tab, "RAMS walk")
  expect asking(tab) == "PUNS, 26 coins" and tab.is_visible("Patience: 0 of 2 glasses of tea")
  tab.click("Take back")
  expect standing(tab) == "PUNY, 24 coins against RAMS, with 1 tea"

  buy(tab, [
    "RUMS RUNS",
    "CATS MATS MANS MARS",
    "SPED SEED SLED SLID SAID",
    "HALT HAFT DAFT DART walk",
  ])
  tab.press("ctrl+z")
  expect text_of(tab, ".total") == "Total paid 57"
  tab.click("Copy for a friend")
  for text in [text_of(tab, ".slip"), tab.copied() else ""] {
    expect text.contains("57")
    for word in ["try", "tries", "take"] { expect not text.lower_ascii().contains(word) }
  }

  tab.click("Ledger")
  expect becomes_true(5s, () => tab.is_visible("8 January, today, 15 of 15 stars, flawless"))
}

test "Ctrl+Z and ⌘Z take a move back, but a plain Z and the keys for redoing don't" {
  (key, is_taken) = each(("ctrl+z", true), ("meta+z", true), ("z", false), ("ctrl+shift+z", false))
  tab = open_market()
  make_moves(tab, each("BAND", "BAND BOND"))
  tab.press(key)
  expect tab.is_visible("Taken back") == is_taken
}

test "with nothing to take back, Ctrl+Z keeps the picked letter and saves nothing" {
  tab = open_market()
  if each(false, true) {
    make_moves(tab, "BAND walk")
    tab.press("ctrl+z")
  }

  pick(tab, "HAND")
  (shown, saved) = (tab.screen(), tab.stored(:local, "diary"))
  tab.press("ctrl+z")
  expect tab.screen() == shown and tab.stored(:local, "diary") == saved
}

test "Ctrl+Z does nothing behind the ledger or the help, and taking back leaves the tip" {
  tab = open_market()
  make_moves(tab, "BAND BARD")
  tab.click("Ask for a tip")
  for button in ["Ledger", "How to haggle"] {
    tab.click(button)
    tab.press("ctrl+z")
    tab.click(css("dialog h2"))
    for key in ["ctrl+z", "escape"] { tab.press(key) }
  }

  expect standing(tab) == "BALD, 19 coins against BARD, with 2 tea"
  tab.click("Take back")
  expect standing(tab) == "BOLD, 24 coins against BAND, with 3 tea"
  expect text_of(tab, ".tip") == "Psst! Meet at BARD."
}

test "the help explains taking back, and lists its keys" {
  tab = open_market()
  tab.click("How to haggle")
  expect tab.has_text(css("dialog ol"), "Take back one slip at each stall, until you pay.")
  expect text_of(tab, "dialog dl").ends_with("Take back Ctrl Z")
}
