import test_tabs { css, open_blank_tab }
import ../fixtures { best_moves }
import ../playing { buy }

test "the warning covers no control or word, and doesn't push a stall down" with test_tabs {
  set_time_limit(120s)
  tab = open_blank_tab()
  if each(false, true) { tab.add_touch_screen() }
  tab.store(:local, "diary", "not JSON")
  tab.visit("/?market=8")
  is_at_receipt = each(false, true)
  if is_at_receipt { buy(tab, best_moves) }
  for width in [320, 375, 641, 993, 1280] {
    tab.resize(width, 667)
    warning = tab.bounding_box(css(".warning"))
    expect not tab.overflows_horizontally(css("html, .warning"))
    for part in tab.bounding_boxes(css("header, .speech, .ledge, .counter, .standing, .slip")) {
      expect not part.overlaps(warning)
    }

    expect is_at_receipt or tab.bounding_box(css("main")).y < warning.y
  }
}
