// What a card asks about its date.
import test_tabs { css }
import ../fonts { Fonts }
import ./helpers {
  FakeFonts, close_at, friday_8_january, go_to, january_tab, listed_for, reword, tab_with,
}

with test_tabs, Fonts = FakeFonts {}

test "a date in figures is chosen apart from the hours" {
  tab = tab_with(["Law: 4/7, 2-4"])
  expect tab.is_visible("Read #1 as Gregorian, 4 Jul 2027")
  tab.click("Read #1 as Ethiopian, 13 Mar 2027")
  expect tab.is_visible("Your choice")
    and tab.texts(css(".date-stage .ethiopian")) == ["Megabit 4, 2019"]
  tab.click("Read #1 as 08:00–10:00")
  expect tab.is_visible("Booked")
  tab.click("Choose the date of #1 again")
  expect tab.is_visible("This date could be in either calendar. Which is meant?")
}

test "a wrong choice of calendar can be taken back, even if it's after the term ends" {
  tab = tab_with(["Law: 3/8, 14-16, weekly"])
  tab.click("Read #1 as Gregorian, 3 Aug 2027")
  expect tab.texts(css(".problem strong")) == ["It starts after the term ends."]
  expect tab.is_visible("You chose Hamle 27 (Tue 3 Aug 2027).")
  tab.click("Choose the date of #1 again")
  tab.click("Read #1 as Ethiopian, 11 Apr 2027")
  expect tab.texts(css(".request .badge")) == ["Booked"]
}

test "whatever becomes of a request, its choice of calendar can be taken back" {
  set_time_limit(120s)
  (request, closes, outcome) = each(
    ("3/8, 14-16", "18:00 (12:00 evening)", "Booked"),
    ("3/8, 2-4", "18:00 (12:00 evening)", "Your choice"),
    ("3/8, 14-16", "15:00 (9:00 afternoon)", "Unclear"),
    ("3/8, 14-16, weekly", "18:00 (12:00 evening)", "Unclear"),
    ("Mondays from 3/8 until 4/8, 14-16", "18:00 (12:00 evening)", "Unclear"),
  )
  tab = tab_with(["Law: {request}"])
  offered = tab.texts(css(".option"))
  tab.click("Read #1 as Gregorian, 3 Aug 2027")
  close_at(tab, closes)
  expect tab.texts(css(".request .badge")) == [outcome]

  tab.click("Choose the date of #1 again")
  close_at(tab, "18:00 (12:00 evening)")
  expect tab.texts(css(".option")) == offered
}

const year_question = "No year is given. Is this guess right? If another year is meant, edit the request and write it in."

test "a date with no year is counted from the day that it's pasted" {
  tab = tab_with(["Law: 1 December, 14-16", "Art: 30 November, 14-16"])
  tab.click("Read #1 as Gregorian, 1 Dec 2026")
  tab.click("Read #2 as Gregorian, 30 Nov 2027")
  expect tab.texts(css(".date-stage .gregorian")) == ["Tue 1 Dec 2026", "Tue 30 Nov 2027"]
}

test "a date with no year waits if it has passed, or is over 180 days off"
    with Clock = friday_8_january() {
  dates = ["15 October", "7 January", "8 July", "8 January", "7 July", "15 October 2026"]
  tab = january_tab([dates.map(date => "Law: Exam, {date}, 14:00-16:00").join("\n")])
  expect tab.texts(css(".request .badge"))
    == ["Your choice", "Your choice", "Your choice", "Booked", "Booked", "Booked"]
  expect tab.texts(css(".question > p")) == [year_question, year_question, year_question]
  expect tab.texts(css(".option .gregorian"))
    == ["Thu 15 Oct 2026", "Thu 7 Jan 2027", "Thu 8 Jul 2027"]
  go_to(tab, "Door")
  expect tab.count(css(".session")) == 1 and tab.count(css(".unsettled li")) == 3

  go_to(tab, "Requests")
  tab.click("Remove #6")
  tab.click("Read #1 as Gregorian, 15 Oct 2026")
  expect tab.texts(css(".request .badge"))[0] == "Booked"
  expect tab.texts(css(".date-stage .gregorian"))
    == ["Thu 15 Oct 2026", "Fri 8 Jan 2027", "Wed 7 Jul 2027"]
}

test "a repeat may have begun already, but waits if its guessed year is the next"
    with Clock = friday_8_january() {
  tab = january_tab([
    "Law: Lab, Mondays from Meskerem 18 until Tir 30, 14:00-16:00",
    "Law: Lab, Mondays from 11/1 until Megabit 20, 14:00-16:00",
    "Law: Lab, Mondays from 4 January, 14:00-16:00",
  ])
  expect tab.texts(css(".request .badge")) == ["Your choice", "Your choice", "Booked"]
  expect tab.texts(css(".repeat-stage .how")) == ["5 sessions, until the term ends"]
  expect tab.texts(css(".option > *"))[1..4]
    == ["Meskerem 18, 2020", "Wed 29 Sep 2027", "until Tir 30, 2020 (8 Feb 2028)"]

  reword(tab, 1, "Law: Lab, Mondays from Meskerem 18, 2019 until Tir 30, 14:00-16:00")
  expect tab.texts(css(".stages .gregorian"))[..3]
    == ["Mon 28 Sep 2026", "14:00–16:00", "to Mon 1 Feb 2027"]
  expect tab.texts(css(".repeat-stage .how"))[0] == "19 sessions"
}

test "a repeat of so many weeks with no year waits if it was over before it was pasted"
    with Clock = friday_8_january() {
  dates = ["15 October", "28 December", "15 October 2026"]
  tab = january_tab([
    dates.map(it => "Law: Exam, {it}, weekly for 3 weeks, 14:00-16:00").join("\n"),
  ])
  expect tab.texts(css(".request .badge")) == ["Your choice", "Booked", "Booked"]
  expect tab.texts(css(".question > p")) == [year_question]
  expect tab.texts(css(".option .gregorian")) == ["Thu 15 Oct 2026"]

  tab.click("Remove #3")
  tab.click("Read #1 as Gregorian, 15 Oct 2026")
  expect tab.texts(css(".request .badge")) == ["Booked", "Booked"]
}

test "a question about the calendar also says when the year is in doubt"
    with Clock = friday_8_january() {
  tab = january_tab(["Law: Exam, 15/10, 14-16", "Art: Exam, 31/10, 14-16"])
  tab.type("Calendar of Art", "Ethiopian")
  advice = "If another year is meant, edit the request and write it in."
  expect tab.texts(css(".question > p")) == [
    "This date could be in either calendar. Which is meant? {advice}",
    "This date doesn't work in the calendar that Art uses. Is the other one meant? {advice}",
  ]
  tab.click("Read #1 as Gregorian, 15 Oct 2026")
  expect tab.texts(css(".request .badge")) == ["Booked", "Your choice"]
}

test "a date that gives its year is booked up to 180 days either way"
    with Clock = friday_8_january() {
  dates = ["7 July 2027", "12 July 2026", "8 July 2027", "11 July 2026"]
  tab = january_tab([dates.map(date => "Law: Exam, {date}, 14:00-16:00").join("\n")])
  expect tab.texts(css(".request .badge")) == ["Booked", "Booked", "Your choice", "Your choice"]
}

test "a far date's question gives its year in both calendars, and confirming books that day"
    with Clock = friday_8_january() {
  tab = january_tab(["Law: Exam, 11 January 2026, 14:00-16:00"])
  expect tab.texts(css(".question > p")) == [
    "Tir 3, 2018 (11 January 2026) is over 180 days from when this was pasted. Is its year right? If another year is meant, edit the request and write it in.",
  ]
  expect tab.texts(css(".option strong")) == ["Tir 3, 2018", "Sun 11 Jan 2026"]
  tab.click("Read #1 as Gregorian, 11 Jan 2026")
  tab.reload()
  expect tab.texts(css(".request .badge")) == ["Booked"]
  expect tab.texts(css(".stages .gregorian")) == ["Sun 11 Jan 2026", "14:00–16:00"]
}

test "a batch's year doesn't book a class in another year" with Clock = friday_8_january() {
  tab = january_tab([
    "Law: Lab, Tir 10 (2018 batch), 14:00-16:00",
    "Law: Lab, 18 January (2028 graduates), 14:00-16:00",
    "Law: Exam, January 27/28, 14:00-16:00",
    "Law: Exam, Tir 10/19, 14:00-16:00",
  ])
  expect tab.texts(css(".request .badge"))
    == ["Your choice", "Your choice", "Your choice", "Booked"]
  expect listed_for(tab, "Law") == ["Mon 18 Jan 2027 14:00–16:00"]
  go_to(tab, "Door")
  expect tab.count(css(".unsettled li")) == 3
}

test "a year that's recent in neither calendar is still confirmed once a convention picks one"
    with Clock = friday_8_january() {
  advice = "If another year is meant, edit the request and write it in."
  tab = january_tab(["Law: Exam, 3/5/2022, 14:00-16:00"])
  expect tab.texts(css(".question > p"))
    == ["This date could be in either calendar. Which is meant? {advice}"]
  expect tab.texts(css(".option .gregorian")) == ["Fri 11 Jan 2030", "Tue 3 May 2022"]

  tab.type("Calendar of Law", "Ethiopian")
  expect tab.texts(css(".question > p")) == [
    "Tir 3, 2022 (11 January 2030) is over 180 days from when this was pasted. Is its year right? {advice}",
  ]
  expect tab.texts(css(".option .gregorian")) == ["Fri 11 Jan 2030"]
}
