import test_tabs { css }
import ../fonts { Fonts }
import ./helpers { FakeFonts, go_to, tab_with }

with test_tabs, Fonts = FakeFonts {}

test "departments that begin with the same abbreviation have their own conventions" {
  tab = tab_with([
    "Dept. of Physics: Optics, Megabit 2, 2:00-4:00",
    "Dept. of Law: Moot, Megabit 5, 2:00-4:00",
    "dept of physics, Waves, Megabit 3, 2:00-4:00",
  ])
  expect tab.texts(css(".department h3 > :first-child")) == ["Dept. of Law", "Dept. of Physics"]
  tab.type("Hours of Dept. of Physics", "Local")
  expect tab.texts(css(".request .badge")) == ["Booked", "Your choice", "Booked"]
  expect tab.texts(css(".option .gregorian")) == ["08:00–10:00", "14:00–16:00"]
  go_to(tab, "Sessions")
  expect tab.texts(css("td .gregorian"))
    == ["Thu 11 Mar 2027", "08:00–10:00", "Fri 12 Mar 2027", "08:00–10:00"]
}

test "a whole name shows on the card, in the list, in the download and on the door" {
  tab = tab_with(["Dept. of Physics: Optics, Megabit 2, 14:00-16:00"])
  expect tab.texts(css(".named")) == ["Dept. of Physics", "Optics"]
  go_to(tab, "Sessions")
  expect tab.texts(css("td strong")) == ["Dept. of Physics"]
  tab.click("Download all as CSV")
  expect tab.downloads()[0].text().replace("\"", "").contains(",Dept. of Physics,Optics,")
  go_to(tab, "Door")
  tab.click("Next week")
  expect tab.texts(css(".day:has(.session) h3 .gregorian, .who, .who strong"))
    == ["Thursday 11 Mar", "Dept. of Physics Optics", "Dept. of Physics"]
}

test "a convention in an older book stays with its own department, unless its spellings disagree" {
  tab = tab_with([
    "Dept. of Law: Megabit 1, 2-4",
    "Dept. of Physics: Megabit 2, 2-4",
    "Computer Science: Megabit 3, 2-4",
    "Intl. Relations: Megabit 4, 2-4",
    "E.C.: Megabit 5, 2-4",
  ])
  older = [
    `"dept":{"counting":"local"}`,
    `"computer science":{"counting":"local"}`,
    `"intl. relations":{"counting":"international"}`,
    `"ec":{"counting":"local"}`,
    `"e.c.":{"calendar":"ethiopian","counting":"international"}`,
  ].join(",")
  saved = tab.stored(:local, "book") else panic("the paste was saved")
  tab.store(:local, "book", saved.replace(`"conventions":{`, `"conventions":{` + older))
  tab.reload()
  expect tab.texts(css(".request .badge"))
    == ["Your choice", "Your choice", "Booked", "Booked", "Your choice"]
  expect tab.texts(css(".hours-stage .gregorian")) == ["08:00–10:00", "14:00–16:00"]
  expect tab.value("Calendar of E.C.") == "ethiopian"

  tab.type("Hours of Intl. Relations", "Hours: not set")
  tab.reload()
  expect tab.texts(css(".hours-stage .gregorian")) == ["08:00–10:00"]
}
