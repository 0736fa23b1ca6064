import test_tabs { css, open_tab }

with test_tabs

test "the day opens with a merchant who asks GOLD for a rug" {
  tab = open_tab("/?market=8")
  expect tab.is_visible("Humphrey · Woven rug")
  expect tab.name_of(css(".speech .priced-word")) == "GOLD, 23 coins"
  expect tab.texts(css(".speech .tile")) == ["G 7", "O 6", "L 9", "D 1"]
  expect tab.count(css(".glass.full")) == 3
}

// A test's clock starts on 1 March 2027.
test "the market is today's, unless the address names a real one" {
  tab = open_tab(each("/", "/?market=0", "/?market=rug"))
  expect tab.is_visible("Night market no. 60")
}
