import test_tabs { css }
import ./helpers { paste, tab_with }

with test_tabs

test "each stage shows its result in both systems, and a reload keeps it" {
  tab = tab_with(["Physics: Optics, Megabit 1, 2-4 in the morning, weekly for 3 weeks"])
  tab.reload()
  expect tab.texts(css(".marked")) == ["Megabit 1", "2-4", "morning", "weekly", "for 3 weeks"]
  expect tab.texts(css(".date-stage dd"))
    == ["Megabit 1, 2019", "Wed 10 Mar 2027", "Ethiopian, as written"]
  expect tab.texts(css(".hours-stage dd"))
    == ["2:00–4:00 morning", "08:00–10:00", "Local, by opening hours"]
  expect tab.texts(css(".repeat-stage dd"))
    == ["to Megabit 15, 2019", "to Wed 24 Mar 2027", "3 sessions"]
}

test "pasting the same request twice adds it once" {
  tab = tab_with([])
  expect tab.is_disabled("Add requests")
    and tab.is_visible("There are no requests yet. Paste some above.")
  paste(tab, "Law: 3 March, 14-16")
  paste(tab, "Law: 3 March, 14-16\nLaw: 4 March, 14-16")
  expect tab.is_visible("Added 1 request. Skipped 1 already in the list.")
  expect tab.texts(css(".line")) == ["Law: 4 March, 14-16", "Law: 3 March, 14-16"]
}

test "an unclear request says why, and a filter doesn't hide a new paste" {
  tab = tab_with(["Law: Friday Megabit 1, 14-16", "Law: 3 March, 2-4", "Law: 4 March, 2-4"])
  expect tab.is_visible("All (3)") and tab.is_visible("To choose (2)")
  tab.click("Unclear (1)")
  expect tab.count(css(".request")) == 1
  expect tab.texts(css(".problem"))
    == ["The weekday doesn't match the date. Megabit 1, 2019 is 10 Mar 2027, a Wednesday."]
  paste(tab, "Law: 5 March, 14-16")
  expect tab.count(css(".request")) == 4
}
