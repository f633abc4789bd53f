import test_tabs { css }
import ../fonts { Fonts }
import ./helpers {
  FakeFonts, change_room, friday_8_january, go_to, january_tab, listed_for, monday_1_march,
  set_weekend, tab_with,
}

with test_tabs, Fonts = FakeFonts {}, Clock = friday_8_january()

test "the room can't close before it opens, and Cancel changes nothing"
    with Clock = monday_1_march() {
  tab = tab_with([])
  tab.click("Room settings")
  tab.type("Closes", "08:00 (2:00 morning)")
  expect tab.is_disabled("Save") and tab.is_visible("The room has to close after it opens.")
  tab.click("Cancel")
  expect tab.texts(css(".room .gregorian")) == ["08:00–18:00", "20 Jun 2027"]
  expect tab.texts(css(".room .ethiopian")) == ["2:00–12:00 local", "Sene 13, 2019"]
}

test "the room's card shows each weekend day that differs, in both counts" {
  tab = january_tab(["Law: Mondays, 14-16"])
  expect tab.count(css(".weekend")) == 0
  set_weekend(tab)
  tab.reload()
  expect tab.texts(css(".weekend span"))
    == ["Saturday", "2:00–6:00 local", "08:00–12:00", "Sunday", "Closed"]

  change_room(tab, "Sunday", "Same as weekdays")
  expect tab.texts(css(".weekend span")) == ["Saturday", "2:00–6:00 local", "08:00–12:00"]
}

test "a weekend day that opens and closes at once can't be saved" {
  day = each("Saturday", "Sunday")
  tab = january_tab(["Law: Mondays, 14-16"])
  tab.click("Room settings")
  tab.type(day, "Its own hours")
  tab.type("{day} opens", "12:00 (6:00 afternoon)")
  tab.type("{day} closes", "12:00 (6:00 afternoon)")
  expect tab.is_disabled("Save")
  expect tab.is_visible("On {day}, the room has to close after it opens.")

  tab.type(day, "Closed")
  tab.click("Save")
  expect tab.texts(css(".weekend span")) == [day, "Closed"]
}

test "a Saturday's hours settle a request with no question" {
  tab = january_tab(["Law: Lab, Saturdays, 2-4", "Art: Exam, Tir 8, 4-6"])
  expect tab.count(css(".question")) == 2
  set_weekend(tab)
  expect tab.count(css(".question")) == 0
  expect listed_for(tab, "Law")
    == ["9 Jan", "16 Jan", "23 Jan", "30 Jan", "6 Feb"].map(day => "Sat {day} 2027 08:00–10:00")
  expect listed_for(tab, "Art") == ["Sat 16 Jan 2027 10:00–12:00"]
}

test "a request that one of its days can't take names that day, and isn't booked in part" {
  tab = january_tab([
    "Art: Exam, 9 January, 14:00-16:00",
    "Art: Exam, 10 January, 14:00-16:00",
    "IT: Intro, every Wed and Sat, 14:00-16:00",
  ])
  set_weekend(tab)
  saturday = "It's outside opening hours. It could only mean 14:00–16:00. On Saturdays the room is open 08:00–12:00 (2:00–6:00 local)."
  expect tab.texts(css(".problem"))
    == [saturday, "It's outside opening hours. The room is closed on Sundays.", saturday]
  expect listed_for(tab, "IT") == [] and tab.is_visible("Nothing is booked yet.")

  go_to(tab, "Requests")
  change_room(tab, "Saturday", "Same as weekdays")
  expect listed_for(tab, "IT").size == 9
}

test "a Saturday that's open late takes hours that a weekday can't" {
  tab = january_tab(["Art: Exam, 9 January, 18:00-20:00", "Art: Exam, 11 January, 18:00-20:00"])
  set_weekend(tab, closes: "20:00 (2:00 evening)")
  expect tab.texts(css(".request .badge")) == ["Booked", "Unclear"]
  expect tab.texts(css(".problem")) == [
    "It's outside opening hours. It could only mean 18:00–20:00. On Mondays the room is open 08:00–18:00 (2:00–12:00 local).",
  ]
}
