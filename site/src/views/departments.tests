import test_tabs { css, open_tab }
import ../fonts { Fonts }
import ./helpers { FakeFonts, friday_8_january, go_to, january_tab, listed_for, paste, tab_with }

with test_tabs, Fonts = FakeFonts {}

test "departments that begin with the same abbreviation have their own conventions" {
  tab = tab_with([
    "Dept. of Physics: Optics, Megabit 2, 2:00-4:00",
    "Dept. of Law: Moot, Megabit 5, 2:00-4:00",
    "dept of physics, Waves, Megabit 3, 2:00-4:00",
  ])
  expect tab.texts(css(".department h3 > :first-child")) == ["Dept. of Law", "Dept. of Physics"]
  tab.type("Hours of Dept. of Physics", "Local")
  expect tab.texts(css(".request .badge")) == ["Booked", "Your choice", "Booked"]
  expect tab.texts(css(".option .gregorian")) == ["08:00–10:00", "14:00–16:00"]
  go_to(tab, "Sessions")
  expect tab.texts(css("td .gregorian"))
    == ["Thu 11 Mar 2027", "08:00–10:00", "Fri 12 Mar 2027", "08:00–10:00"]
}

test "a whole name shows on the card, in the list, in the download and on the door" {
  tab = tab_with(["Dept. of Physics: Optics, Megabit 2, 14:00-16:00"])
  expect tab.texts(css(".named")) == ["Dept. of Physics", "Optics"]
  go_to(tab, "Sessions")
  expect tab.texts(css("td strong")) == ["Dept. of Physics"]
  tab.click("Download all as CSV")
  expect tab.downloads()[0].text().replace("\"", "").contains(",Dept. of Physics,Optics,")
  go_to(tab, "Door")
  tab.click("Next week")
  expect tab.texts(css(".day:has(.session) h3 .gregorian, .who, .who strong"))
    == ["Thursday 11 Mar", "Dept. of Physics Optics", "Dept. of Physics"]
}

test "conventions settle one department's requests, until they're unset" {
  tab = tab_with(["Law: 4/7, 2-4", "Physics: 4/7, 2-4"])
  tab.type("Hours of Law", "Local")
  tab.type("Calendar of Law", "Gregorian")
  expect tab.texts(css(".request .badge")) == ["Booked", "Your choice"]
  expect tab.texts(css(".stages .gregorian")) == ["Sun 4 Jul 2027", "08:00–10:00"]
  tab.type("Hours of Law", "International")
  expect tab.texts(css(".how")) == ["Gregorian, by convention", "International, by convention"]
  tab.type("Hours of Law", "Hours: not set")
  expect tab.is_visible("To choose (2)")
}

test "a request that names its calendar comes before the convention for its date alone"
    with Clock = friday_8_january() {
  tab = january_tab([
    "Law: Lab, 18 January (international calendar), 2-4",
    "Law: Exam, 3/6 (international calendar), 14:00-16:00",
    "Law: Lab, Tir 3, 2-4 (international)",
  ])
  tab.type("Hours of Law", "Local")
  tab.type("Calendar of Law", "Ethiopian")
  expect listed_for(tab, "Law")
    == ["Mon 11 Jan 2027 14:00–16:00", "Mon 18 Jan 2027 08:00–10:00", "Thu 3 Jun 2027 14:00–16:00"]
}

test "a convention that was tried on an example goes with it, but a real one is remembered" {
  tab = open_tab("/")
  tab.type("Hours of Physics", "Local")
  tab.click("Remove the examples")
  tab.click("Undo")
  expect tab.value("Hours of Physics") == "local"
  tab.click("Remove the examples")
  paste(tab, "Physics: 3 March, 2-4")
  expect tab.is_visible("Your choice")

  tab.type("Hours of Physics", "Local")
  tab.click("Remove all")
  tab.click("Remove")
  paste(tab, "Physics: 4 March, 2-4")
  expect tab.is_visible("Booked")
}

test "a look at the examples doesn't cost a department its real convention" {
  tab = tab_with(["Physics: 3 March, 2-4"])
  tab.type("Hours of Physics", "Local")
  tab.click("Remove all")
  tab.click("Remove")
  tab.click("Show examples")
  tab.reload()
  tab.click("Remove the examples")
  paste(tab, "Physics: 4 March, 2-4")
  expect tab.value("Hours of Physics") == "local"
}
