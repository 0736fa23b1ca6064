import test_tabs { css }
import ../playing { asking, drafted, open_market }

with test_tabs

test "a whole purchase can be made from the keyboard" {
  tab = open_market()
  for key in ["b", "enter"] { tab.press(key) }
  expect asking(tab) == "BOLD, 24 coins" and tab.is_focused("Change letter 2, A")
  for key in ["right", "r", "enter", "-"] { tab.press(key) }
  expect tab.is_visible("Pay 11 coins")
  for key in ["x", "-", "tab", "enter"] { tab.press(key) }
  expect asking(tab) == "PONY, 27 coins" and drafted(tab) == "RAGS"
}

test "the arrows wrap around, and Backspace puts the letter back" {
  tab = open_market()
  for key in ["left", "k"] { tab.press(key) }
  expect drafted(tab) == "SANK"
  tab.press("backspace")
  expect drafted(tab) == "SAND"
  for key in ["right", "shift+h"] { tab.press(key) }
  expect drafted(tab) == "HAND"
}

test "a key that's held down walks away only once" {
  tab = open_market()
  tab.key_down("-")
  tab.key_repeat("-")
  tab.key_up("-")
  expect tab.count(css(".glass.full")) == 2
}

test "keys do nothing behind the help" {
  tab = open_market()
  tab.click("How to haggle")
  expect tab.has_text(css("dialog"), "Patience is measured in tea.")
  expect tab.has_text(css("dialog"), "Keep up a streak")
  for key in ["b", "-", "escape"] { tab.press(key) }
  expect tab.count(css("dialog")) == 0
  expect drafted(tab) == "SAND" and asking(tab) == "GOLD, 23 coins"
}
