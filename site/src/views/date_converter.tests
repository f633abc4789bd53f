import test_tabs { css }
import ../fonts { Fonts }
import ./helpers { FakeFonts, go_to, tab_with }

with test_tabs, Fonts = FakeFonts {}

test "a date converts either way, through both leap days" {
  tab = tab_with([])
  go_to(tab, "Convert")
  tab.type("Month", "Pagume")
  expect tab.value("Day") == "6" and tab.value("Gregorian") == "2027-09-11"
  expect tab.texts(css(".cell small")).join(", ") == "6 Sep, 7 Sep, 8 Sep, 9 Sep, 10 Sep, 11 Sep"
  expect tab.has_text(css(".converters"), "in 2019 Pagume has 6.")
  tab.click("Next month")
  expect tab.has_text(css(".converters"), "in 2020 Pagume has 5.")
  expect tab.value("Year") == "2020" and tab.value("Gregorian") == "2027-09-17"

  tab.type("Gregorian", "2028-02-29")
  tab.press("enter")
  expect (tab.value("Month"), tab.value("Day"), tab.value("Year")) == ("6", "21", "2020")
}

test "the month marks the days that are booked, and a click picks one" {
  tab = tab_with(["Law: 3 March, 14-16", "Law: 4 March, 2-4"])
  go_to(tab, "Convert")
  expect tab.texts(css(".booked strong")) == ["24"]
  expect (tab.attribute(css(".booked"), "style") else "").contains(": 3")
  tab.click("Yekatit 1, 8 Feb")
  expect tab.value("Gregorian") == "2027-02-08"
}
