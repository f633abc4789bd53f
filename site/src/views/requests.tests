import test_tabs { css, open_tab }
import ../fonts { Fonts }
import ./helpers { FakeFonts, friday_8_january, january_tab, listed_for, paste, reword, tab_with }

with test_tabs, Fonts = FakeFonts {}

test "each stage shows its result in both systems, and a reload keeps it" {
  tab = tab_with(["Physics: Optics, Megabit 1, 2-4 in the morning, weekly for 3 weeks"])
  tab.reload()
  expect tab.texts(css(".marked")) == ["Megabit 1", "2-4", "morning", "weekly", "for 3 weeks"]
  expect tab.texts(css(".date-stage dd"))
    == ["Megabit 1, 2019", "Wed 10 Mar 2027", "Ethiopian, as written"]
  expect tab.texts(css(".hours-stage dd"))
    == ["2:00–4:00 morning", "08:00–10:00", "Local, by opening hours"]
  expect tab.texts(css(".repeat-stage dd"))
    == ["to Megabit 15, 2019", "to Wed 24 Mar 2027", "3 sessions"]
}

test "pasting the same request twice adds it once" {
  tab = tab_with([])
  expect tab.is_disabled("Add requests")
    and tab.is_visible("There are no requests yet. Paste some above.")
  paste(tab, "Law: 3 March, 14-16")
  paste(tab, "Law: 3 March, 14-16\nLaw: 4 March, 14-16")
  expect tab.is_visible("Added 1 request. Skipped 1 already in the list.")
  expect tab.texts(css(".line")) == ["Law: 4 March, 14-16", "Law: 3 March, 14-16"]
}

test "an unclear request says why, and a filter doesn't hide a new paste" {
  tab = tab_with(["Law: Friday Megabit 1, 14-16", "Law: 3 March, 2-4", "Law: 4 March, 2-4"])
  expect tab.is_visible("All (3)") and tab.is_visible("To choose (2)")
  tab.click("Unclear (1)")
  expect tab.count(css(".request")) == 1
  expect tab.texts(css(".problem"))
    == ["The weekday doesn't match the date. Megabit 1, 2019 is 10 Mar 2027, a Wednesday."]
  paste(tab, "Law: 5 March, 14-16")
  expect tab.count(css(".request")) == 4
}

test "the examples show each kind of request, and go without taking any other" {
  tab = open_tab("/")
  expect tab.texts(css(".segmented button")) == ["All (7)", "To choose (1)", "Unclear (1)"]
  paste(tab, "Law: 3 March, 14-16")
  tab.click("Remove the examples")
  tab.reload()
  expect tab.texts(css(".line")) == ["Law: 3 March, 14-16"]
  tab.click("Remove all")
  tab.click("Remove")
  tab.click("Show examples")
  expect tab.count(css(".request")) == 7
}

test "an edit keeps an answer only while it's about the same words" {
  tab = tab_with(["Law: 3 March, 2-4"])
  tab.click("Read #1 as 08:00–10:00")
  reword(tab, 1, "Law: Moot court, 3 March, 2-4")
  expect tab.is_visible("Booked")

  // 08:00–10:00 is a reading of these hours too, but nobody has chosen it for them.
  reword(tab, 1, "Law: Moot court, 3 March, 8-10")
  expect tab.is_visible("Your choice")
}

test "an edit that's abandoned changes nothing, and a blank one can't be saved" {
  tab = tab_with(["Law: 3 March, 14-16"])
  tab.click("Edit #1")
  tab.type("Wording of #1", " ")
  expect tab.is_disabled("Save #1")
  tab.press("escape")
  tab.click("Edit #1")
  expect tab.value("Wording of #1") == "Law: 3 March, 14-16"
}

test "Undo brings back a request with its answer, and keeps what another tab did meanwhile" {
  tab = tab_with(["Law: 3 March, 2-4"])
  other = open_tab("/")
  tab.click("Read #1 as 08:00–10:00")
  tab.click("Remove #1")
  paste(other, "Physics: 4 March, 2-4")
  tab.click("Undo")
  for each_tab in [tab, other] {
    expect each_tab.texts(css(".request .badge")) == ["Booked", "Your choice"]
  }
}

test "Undo brings back two requests that have come to have the same words" {
  tab = tab_with(["Law: 3 March, 2-4", "Law: 3 Marc, 2-4"])
  tab.click("Read #1 as 08:00–10:00")
  reword(tab, 2, "Law: 3 March, 2-4")
  tab.click("Read #2 as 14:00–16:00")
  tab.click("Remove all")
  tab.click("Remove")
  tab.click("Undo")
  expect tab.texts(css(".hours-stage .gregorian")) == ["08:00–10:00", "14:00–16:00"]
}

test "a class that's once a week is booked every week" {
  (words, last, count) = each(
    ("once a week", "to Wed 16 Jun 2027", "15 sessions, until the term ends"),
    (
      "once a week for the whole semester",
      "to Wed 16 Jun 2027",
      "15 sessions, until the term ends",
    ),
    ("once a week, for 3 weeks", "to Wed 24 Mar 2027", "3 sessions"),
  )
  tab = tab_with(["Art: Design, Megabit 1, 14:00-16:00, {words}"])
  expect tab.texts(css(".repeat-stage .gregorian, .repeat-stage .how")) == [last, count]
  expect tab.texts(css(".date-stage .gregorian")) == ["Wed 10 Mar 2027"]
  expect tab.texts(css(".named")) == ["Art", "Design"]
}

test "a class that lasts all semester has to say how often, but a title needn't" {
  tab = tab_with([
    "Art: Design, Megabit 1, 14:00-16:00, all semester",
    "Art: End of semester exam, Megabit 2, 14:00-16:00",
    "Art: Orientation week, Megabit 3, 14:00-16:00",
  ])
  expect tab.texts(css(".request .badge")) == ["Unclear", "Booked", "Booked"]
  expect tab.texts(css(".problem strong")) == ["It covers several days, but doesn't say how often."]
  expect tab.texts(css(".repeat-stage dd")) == ["Just once", "Just once"]
  expect tab.texts(css(".named"))
    == ["Art", "Design", "Art", "End of semester exam", "Art", "Orientation week"]
}

test "Remove all asks first, and can still be undone" {
  tab = tab_with(["Law: 3 March, 14-16", "Law: 4 March, 14-16", "Art: 5 March, 2-4"])
  tab.click("Remove all")
  expect tab.count(css(".request")) == 3 and tab.is_visible("Remove 3 requests?")
  tab.click("Cancel")
  tab.reload()
  expect tab.count(css(".request")) == 3

  tab.click("Remove all")
  tab.click("Remove")
  expect tab.count(css(".request")) == 0
  tab.click("Undo")
  expect tab.count(css(".request")) == 3
}

test "Monday afternoons are booked to the end of term" with Clock = friday_8_january() {
  tab = january_tab([
    "Law: Lab, Monday afternoons from 11 January, 14:00-16:00",
    "ሕግ፦ ላብ፣ ሰኞ ሰኞ ከጥር 3 ጀምሮ፣ 14:00-16:00",
    "Art: Lab, Monday mornings from 11 January, 9-11",
  ])
  mondays = ["11 Jan", "18 Jan", "25 Jan", "1 Feb"]
  expect listed_for(tab, each("Law", "ሕግ")) == mondays.map(day => "Mon {day} 2027 14:00–16:00")
  expect listed_for(tab, "Art") == mondays.map(day => "Mon {day} 2027 09:00–11:00")
}
