import test_tabs { css }
import ../fonts { Fonts }
import ./helpers { FakeFonts, go_to, tab_with }

with test_tabs, Fonts = FakeFonts {}

test "the slider and the sun both set the time" {
  tab = tab_with([])
  go_to(tab, "Convert")
  expect tab.texts(css(".readout")) == ["ጠዋት 2:00 = 08:00"]
  expect tab.texts(css(".outer"))[5..9] == ["11", "12", "1", "2"]
  expect tab.texts(css(".inner"))[5..9] == ["05", "06", "07", "08"]
  tab.type("Time of day", "1170")
  expect tab.texts(css(".readout")) == ["ማታ 1:30 = 19:30"]

  // Dawn is on the left, and noon at the top.
  tab.point_at(css(".dial"), -142, 0)
  tab.pointer_down()
  expect tab.texts(css(".readout")) == ["ጠዋት 12:00 = 06:00"]
  tab.point_at(css(".dial"), 0, -142)
  tab.pointer_up()
  tab.point_at(css(".dial"), 100, 0)
  expect tab.texts(css(".readout")) == ["ከሰዓት 6:00 = 12:00"]
  expect tab.attribute(css(".sun"), "cy") == "-142"
}
