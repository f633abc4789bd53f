import test_tabs { css }
import ../fonts { Fonts }
import ./helpers { FakeFonts, go_to, tab_with }

with test_tabs, Fonts = FakeFonts {}

test "a clash between the two systems is shown, and canceling one day leaves the others" {
  tab = tab_with([
    "Physics: Optics, Megabit 1, 2-4 local, weekly x3",
    "Law: Moot, 17 March, 9-11 am",
    "Music: 17 March, 11 am - 1 pm",
  ])
  expect tab.texts(css(".request .badge")) == ["Clash on 1 day", "Clash on 1 day", "Booked"]
  go_to(tab, "Sessions")
  expect tab.texts(css(".screens .badge")) == ["1 clash"]
  expect tab.texts(css(".clash h2 span")) == ["Clash", "ረቡዕ መጋቢት 8፣ 2019", "Wed 17 Mar 2027"]
  expect tab.texts(css(".who")) == ["Physics Optics", "Law Moot"]
  expect tab.texts(css(".when")) == ["ጠዋት 2:00–4:00 · 08:00–10:00", "ጠዋት 3:00–5:00 · 09:00–11:00"]
  expect tab.count(css("td .badge")) == 2

  tab.click("Cancel #1 on Wed 17 Mar 2027")
  expect tab.count(css(".clash")) == 0
  expect tab.texts(css("td strong")) == ["Physics", "Law", "Music", "Physics"]
  tab.click("Undo")
  expect tab.count(css(".clash")) == 1
}

test "a canceled day can be restored later, from its request" {
  tab = tab_with(["Physics: 17 March, 14-16", "Law: 17 March, 15-17"])
  go_to(tab, "Sessions")
  tab.click("Cancel #2 on Wed 17 Mar 2027")
  tab.reload()
  expect tab.is_visible("Canceled on Megabit 8 (Wed 17 Mar 2027).")
  expect tab.texts(css(".request .badge")) == ["Booked", "Canceled"]
  tab.click("Restore #2 on Wed 17 Mar 2027")
  expect tab.texts(css(".screens .badge")) == ["1 clash"]
}

test "days that two tabs cancel add up, and restoring one leaves the other" {
  tab = tab_with(["Physics: 3 March, 14-16, weekly x3", "Law: 3 March, 15-17, weekly x3"])
  other = test_tabs.open_tab("/")
  go_to(tab, "Sessions")
  go_to(other, "Sessions")
  tab.click("Cancel #2 on Wed 3 Mar 2027")
  other.click("Cancel #2 on Wed 10 Mar 2027")
  tab.reload()
  expect tab.count(css(".canceled")) == 2

  tab.click("Restore #2 on Wed 3 Mar 2027")
  go_to(tab, "Sessions")
  expect tab.texts(css(".clash h2 .gregorian")) == ["Wed 3 Mar 2027", "Wed 17 Mar 2027"]
}

test "a long list of clashes is shown a few at a time" {
  tab = tab_with(["Physics: Mondays, 14-16, x8", "Law: Mondays, 15-17"])
  go_to(tab, "Sessions")
  tab.click("Show more clashes (2 left)")
  expect tab.count(css(".clash")) == 8
}
