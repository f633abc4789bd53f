// What a card asks about its hours.
import test_tabs { css }
import ../fonts { Fonts }
import ./helpers {
  FakeFonts, close_at, friday_8_january, go_to, january_tab, listed_for, open_at, set_weekend,
  tab_with,
}

with test_tabs, Fonts = FakeFonts {}

test "with no convention, the attendant chooses, and can choose again" {
  tab = tab_with(["Law: 3 March, 2:00-4:00"])
  expect tab.is_visible("Both readings fall within opening hours. Which is meant?")
  expect tab.texts(css(".option strong"))
    == ["2:00–4:00 morning", "08:00–10:00", "8:00–10:00 afternoon", "14:00–16:00"]
  tab.click("Read #1 as 14:00–16:00")
  tab.reload()
  expect tab.is_visible("Booked") and tab.texts(css(".hours-stage .gregorian")) == ["14:00–16:00"]
  tab.click("Choose the hours of #1 again")
  expect tab.is_visible("Your choice") and not tab.is_visible("Booked")
}

test "three readings that fit are all offered, unless the convention leaves just one"
    with Clock = friday_8_january() {
  tab = january_tab(["Law: Lab, Tir 3, 2-4"])
  open_at(tab, "06:00 (12:00 morning)")
  close_at(tab, "22:00 (4:00 evening)")
  for convention in ["Hours: not set", "Local"] {
    tab.type("Hours of Law", convention)
    expect tab.texts(css(".question > p"))
      == ["All these readings fall within opening hours. Which is meant?"]
    expect tab.texts(css(".option .gregorian")) == ["08:00–10:00", "20:00–22:00", "14:00–16:00"]
  }

  tab.type("Hours of Law", "International")
  expect listed_for(tab, "Law") == ["Mon 11 Jan 2027 14:00–16:00"]
}

test "new opening hours settle an open question, but never overrule an answer" {
  tab = tab_with(["Law: 3 March, 2-4", "Law: 4 March, 2-4"])
  tab.click("Read #1 as 08:00–10:00")
  open_at(tab, "09:00 (3:00 morning)")
  expect tab.texts(css(".request .badge")) == ["Your choice", "Booked"]
  expect tab.is_visible("You chose 08:00–10:00, but the room is now closed then. Move it?")
}

test "bare hours that only fit against the convention have to be confirmed" {
  tab = tab_with(["Law: Megabit 1, 2:00-6:30"])
  tab.type("Hours of Law", "International")
  expect tab.is_visible("The likelier reading is outside opening hours. Is this one meant?")
}

test "a request that names its count comes before a convention for the other" {
  tab = tab_with(["Music: Theory, Megabit 3, 2:00-4:00 local time"])
  tab.type("Hours of Music", "International")
  expect tab.texts(css(".request .badge")) == ["Booked"] and tab.count(css(".question")) == 0
  expect tab.texts(css(".stages .gregorian")) == ["Fri 12 Mar 2027", "08:00–10:00"]

  close_at(tab, "22:00 (4:00 evening)")
  expect tab.texts(css(".request .badge")) == ["Your choice"]
  expect tab.texts(css(".option .gregorian")) == ["08:00–10:00", "20:00–22:00"]
}

test "a request that only names its calendar waits for its hours" with Clock = friday_8_january() {
  tab = january_tab([
    each(
      "Law: Lab, 18 January (international calendar), 2-4",
      "Law: Lab, Tir 10 (local calendar), 8-10",
      "ሕግ፦ ላብ፣ 18 January በፈረንጅ አቆጣጠር፣ 2-4",
    ),
  ])
  expect tab.texts(css(".request .badge")) == ["Your choice"]
  expect tab.texts(css(".option .gregorian")).sorted() == ["08:00–10:00", "14:00–16:00"]
  tab.click("Read #1 as 08:00–10:00")
  expect tab.texts(css(".stages .gregorian")) == ["Mon 18 Jan 2027", "08:00–10:00"]
}

test "an afternoon request that only fits in the morning waits to be confirmed" {
  tab = tab_with(["Law: Moot court, Megabit 1, 2:00-6:30 in the afternoon"])
  expect tab.texts(css(".request .badge")) == ["Your choice"]
  go_to(tab, "Door")
  tab.click("Next week")
  expect tab.count(css(".session")) == 0 and tab.count(css(".unsettled li")) == 1

  go_to(tab, "Requests")
  tab.click("Read #1 as 08:00–12:30")
  expect tab.texts(css(".request .badge")) == ["Booked"]
  expect tab.texts(css(".stages .gregorian")) == ["Wed 10 Mar 2027", "08:00–12:30"]
}

test "a reading to confirm comes with the likelier hours, for which the room is closed" {
  set_time_limit(120s)
  (hours, likelier, offered) = each(
    ("2:00-6:30 in the afternoon", "14:00–18:30", "08:00–12:30"),
    ("8-11 in the evening", "20:00–23:00", "14:00–17:00"),
    ("ከሰዓት በኋላ 2:00-6:30", "14:00–18:30", "08:00–12:30"),
    ("ከምሽቱ 8 እስከ 11", "20:00–23:00", "14:00–17:00"),
    ("11-1 in the afternoon", "17:00–19:00", "11:00–13:00"),
    ("ከቀኑ 2:00-6:30 ከሰዓት", "14:00–18:30", "08:00–12:30"),
    ("4:30-6:30 pm", "16:30–18:30", "10:30–12:30"),
  )
  tab = tab_with(["Law: Review, Megabit 2, {hours}"])
  expect tab.texts(css(".question > p"))
    == ["The likelier reading, {likelier}, is outside opening hours. Is this one meant?"]
  expect tab.texts(css(".option .gregorian")) == [offered]
}

test "a local convention doesn't book a pm or an afternoon request in the morning"
    with Clock = friday_8_january() {
  tab = january_tab(["Law: Moot, Tir 3, 4-6 pm", "Law: Moot, Tir 4, 2:00-6:30 in the afternoon"])
  tab.type("Hours of Law", "Local")
  expect tab.texts(css(".request .badge")) == ["Your choice", "Your choice"]
  expect tab.texts(css(".question > p")) == [
    "Both readings fall within opening hours. Which is meant?",
    "The likelier reading, 14:00–18:30, is outside opening hours. Is this one meant?",
  ]
  expect tab.texts(css(".option .gregorian")) == ["10:00–12:00", "16:00–18:00", "08:00–12:30"]
  tab.click("Read #1 as 16:00–18:00")
  expect tab.texts(css(".stages .gregorian"))
    == ["Mon 11 Jan 2027", "16:00–18:00", "Tue 12 Jan 2027"]
}

test "a pm request is booked with no question unless a local convention would start it in the morning"
    with Clock = friday_8_january() {
  tab = january_tab([
    "Law: Moot, Tir 3, 8-10 pm",
    "Law: Moot, Tir 4, 4 am-7 pm",
    "Law: Moot, Tir 5, 4-6 pm local time",
    "Art: Studio, Tir 6, 11-1 pm",
  ])
  tab.type("Hours of Law", "Local")
  tab.type("Hours of Art", "International")
  expect tab.texts(css(".hours-stage .gregorian"))
    == ["14:00–16:00", "10:00–13:00", "10:00–12:00", "11:00–13:00"]
}

test "an evening class waits to be confirmed before it's booked at lunchtime"
    with Clock = friday_8_january() {
  tab = january_tab([
    "Law: Evening class, Mondays, 7-9",
    "Ext. Evening: Lab, Mondays, 7-9",
    "Law: የማታ ተማሪዎች, Mondays, 7-9",
    "History: Evening program lab, Mondays, 14:00-16:00",
  ])
  expect tab.texts(css(".request .badge"))
    == ["Your choice", "Your choice", "Your choice", "Booked"]
  question = "The likelier reading, 19:00–21:00, is outside opening hours. Is this one meant?"
  expect tab.texts(css(".question > p")) == [question, question, question]
  expect tab.texts(css(".option .gregorian")) == ["13:00–15:00", "13:00–15:00", "13:00–15:00"]

  tab.type("Hours of Law", "Local")
  expect tab.texts(css(".hours-stage .gregorian")) == ["13:00–15:00", "13:00–15:00", "14:00–16:00"]
  tab.click("Read #2 as 13:00–15:00")
  expect tab.is_visible("To choose (0)")
}

test "an evening class that can't mean the evening is confirmed without naming other hours" {
  tab = tab_with(["Law: Evening program, Megabit 1, 8-10 am"])
  expect tab.texts(css(".question > p"))
    == ["Its name suggests the evening, but these hours start earlier. Are they meant?"]
  expect tab.texts(css(".option .gregorian")) == ["08:00–10:00"]
}

test "an evening in the title stays there, and rules out no reading"
    with Clock = friday_8_january() {
  (request, title) = each(
    ("Lab for evening students on Saturdays 10-12", "Lab for evening students"),
    ("Evening class Saturdays 10-12", "Evening class"),
    ("Lab, Saturdays, 10-12 (evening students)", "Lab, evening students"),
  )
  tab = january_tab(["Law: {request}", "Art: Lab, Saturdays, 10-12 in the evening"])
  expect tab.texts(css(".request .badge")) == ["Your choice", "Booked"]
  expect tab.texts(css(".option .gregorian")) == ["16:00–18:00", "10:00–12:00"]
  expect tab.texts(css(".hours-stage .gregorian")) == ["16:00–18:00"]
  tab.click("Read #1 as 10:00–12:00")
  go_to(tab, "Door")
  expect tab.texts(css(".who")) == ["Law {title}", "Art Lab"]
}

test "a night straight before the hours goes with them, and a comma keeps it in the title"
    with Clock = friday_8_january() {
  tab = january_tab(["Law: Movie night 7-9, Tir 3", "Law: Movie night, 7-9, Tir 3"])
  expect tab.texts(css(".named")) == ["Law", "Movie", "Law", "Movie night"]
  expect tab.texts(css(".problem")) == [
    "It's outside opening hours. It could only mean 01:00–03:00 or 19:00–21:00. On Mondays the room is open 08:00–18:00 (2:00–12:00 local).",
  ]
  expect tab.texts(css(".question > p"))
    == ["The likelier reading, 19:00–21:00, is outside opening hours. Is this one meant?"]
  expect tab.texts(css(".option .gregorian")) == ["13:00–15:00"]
}

test "hours outside the morning or afternoon in a title wait, whatever the convention"
    with Clock = friday_8_january() {
  tab = january_tab([
    "Law: Lab, Tir 3, 2-4, in the afternoon please",
    "Law: Afternoon class, Tir 3, 2-4",
    "ሕግ፦ ላብ፣ ጥር 3፣ ጠዋት ላይ፣ 1-3",
    "Law: Afternoon class, Tir 4, 8-10",
    "Law: Morning class, Tir 5, 14:00-16:00",
    "Law: Evening class, Saturdays, 2-4",
  ])
  tab.type("Hours of Law", "Local")
  expect tab.texts(css(".option .gregorian"))
    == ["08:00–10:00", "14:00–16:00", "08:00–10:00", "14:00–16:00", "13:00–15:00"]
  afternoon =
    "Its name suggests the afternoon, but the convention gives 08:00–10:00. Which is meant?"
  expect tab.texts(css(".question > p")) == [
    afternoon,
    afternoon,
    "Its name suggests the morning, but these hours are outside it. Are they meant?",
  ]
  expect tab.texts(css(".hours-stage .gregorian")) == ["14:00–16:00", "14:00–16:00", "08:00–10:00"]

  tab.click("Read #1 as 14:00–16:00")
  tab.click("Read #2 as 08:00–10:00")
  expect tab.texts(css(".hours-stage .gregorian"))[..2] == ["14:00–16:00", "08:00–10:00"]
}

test "a name with two parts of the day is asked about the one that its hours miss"
    with Clock = friday_8_january() {
  tab = january_tab([
    "Law: Morning and afternoon groups, Tir 3, 5-7",
    "Law: Morning and afternoon groups, Tir 3, 2-4",
    "Law: Morning and afternoon groups, Tir 3, 8-10",
    "Art: Morning class for evening students, Tir 3, 7-9",
  ])
  tab.type("Hours of Law", "Local")
  expect tab.texts(css(".request .badge"))
    == ["Booked", "Your choice", "Your choice", "Your choice"]
  expect tab.texts(css(".hours-stage .gregorian")) == ["11:00–13:00"]
  expect tab.texts(css(".question > p")) == [
    "Its name suggests the afternoon, but the convention gives 08:00–10:00. Which is meant?",
    "Its name suggests the morning, but the convention gives 14:00–16:00. Which is meant?",
    "The likelier reading, 19:00–21:00, is outside opening hours. Is this one meant?",
  ]
  expect tab.texts(css(".request:last-child .option .gregorian")) == ["13:00–15:00"]
}

const wednesdays_and_saturdays = [
  "Sat 9 Jan", "Wed 13 Jan", "Sat 16 Jan", "Wed 20 Jan", "Sat 23 Jan", "Wed 27 Jan", "Sat 30 Jan",
  "Wed 3 Feb", "Sat 6 Feb",
]

test "a short Saturday doesn't choose Wednesday's hours" with Clock = friday_8_january() {
  tab = january_tab([
    "IT: Intro, every Wed and Sat, 2-4",
    "Law: Lab, Saturdays, 2-4",
    "Art: Lab, every Wed and Sun, 2-4",
  ])
  set_weekend(tab)
  expect tab.texts(css(".request .badge")) == ["Your choice", "Booked", "Unclear"]
  expect tab.texts(css(".question > p"))
    == ["Saturday's hours rule out 14:00–16:00. Is this one meant?"]
  expect tab.texts(css(".option .gregorian")) == ["08:00–10:00"]
  expect listed_for(tab, "IT") == []
  go_to(tab, "Door")
  expect tab.texts(css(".unsettled strong"))
    == ["IT: Intro, every Wed and Sat, 2-4", "Art: Lab, every Wed and Sun, 2-4"]

  go_to(tab, "Requests")
  tab.click("Read #1 as 08:00–10:00")
  tab.reload()
  expect listed_for(tab, "IT") == wednesdays_and_saturdays.map(day => "{day} 2027 08:00–10:00")
}

test "a convention settles what a short Saturday doesn't" with Clock = friday_8_january() {
  tab = january_tab(["IT: Intro, every Wed and Sat, 2-4"])
  expect tab.texts(css(".request .badge")) == ["Your choice"]
  set_weekend(tab)
  expect tab.texts(css(".request .badge")) == ["Your choice"]
  tab.type("Hours of IT", "Local")
  expect listed_for(tab, "IT") == wednesdays_and_saturdays.map(day => "{day} 2027 08:00–10:00")
}

test "a card names every day that rules a reading out, whatever else it asks"
    with Clock = friday_8_january() {
  tab = january_tab(["IT: every Wed and Sat, 4-6 pm", "Art: every Mon, Wed and Sat, 8-10"])
  set_weekend(tab)
  expect tab.texts(css(".question > p")) == [
    "Saturday's hours rule out 16:00–18:00. The likelier reading, 16:00–18:00, is outside opening hours. Is this one meant?",
    "Saturday's hours rule out 14:00–16:00. Is this one meant?",
  ]
  set_weekend(tab, closes: "22:00 (4:00 evening)")
  expect tab.texts(css(".question > p"))[1]
    == "Monday's and Wednesday's hours rule out 20:00–22:00. Both readings fall within opening hours. Which is meant?"
}

test "a day that rules a reading out is named before what the request's name suggests"
    with Clock = friday_8_january() {
  tab = january_tab([
    "Law: Afternoon class, every Wed and Sat, 2-4",
    "Art: Evening class, every Wed and Sat, 2-4",
  ])
  set_weekend(tab)
  expect tab.texts(css(".question > p")) == [
    "Saturday's hours rule out 14:00–16:00. Its name suggests the afternoon, but these hours are outside it. Are they meant?",
    "Saturday's hours rule out 14:00–16:00. The likelier reading, 20:00–22:00, is outside opening hours. Is this one meant?",
  ]
  expect tab.texts(css(".option .gregorian")) == ["08:00–10:00", "08:00–10:00"]
}
