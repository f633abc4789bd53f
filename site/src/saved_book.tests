// Opening a book that the browser has kept, including one that an older page wrote.
import test_tabs { css, open_tab }
import ./fonts { Fonts }
import ./views/helpers {
  FakeFonts, close_at, friday_8_january, go_to, listed_for, monday_1_march, tab_with,
}

with test_tabs, Fonts = FakeFonts {}, Clock = friday_8_january()

// Its term ends on 28 February.
const full_book =
  `{"room":{"name":"Computer Room","opening":{"from":480,"to":1080},"term_end":20877,`
    + `"saturday":{"own":{"from":480,"to":720}},"sunday":"closed"},"requests":[{"id":1,`
    + `"text":"Law: Lab, Mondays, 2-4","pasted_on":20826,"answers":{"hours":{"from":480,"to":600}},`
    + `"canceled_days":[20836],"is_example":false,"kept_end":20856,"moves":{"all":[{"asked":`
    + `{"day":20829,"span":{"from":480,"to":600}},"to":{"day":20830,"span":{"from":600,"to":720}}}]}}],`
    + `"conventions":{},"past_departments":[],"next_id":2}`

test "a saved book shows its answer, kept end, cancellation and move, and is written back the same" {
  tab = open_tab("/")
  tab.store(:local, "book", full_book)
  tab.reload()
  expect tab.texts(css(".room .gregorian")) == ["08:00–18:00", "08:00–12:00", "28 Feb 2027"]
  expect tab.texts(css(".chosen span, .canceled span, .move")) == [
    "You kept its end at Tir 30 (Sun 7 Feb 2027).",
    "Canceled on Tir 10 (Mon 18 Jan 2027).",
    "Moved from Tir 3 (Mon 11 Jan 2027), 08:00–10:00 (2:00–4:00 local) to Tir 4 (Tue 12 Jan 2027), 10:00–12:00 (4:00–6:00 local).",
  ]
  expect listed_for(tab, "Law")
    == ["Tue 12 Jan 2027 10:00–12:00", "Mon 25 Jan 2027 08:00–10:00", "Mon 1 Feb 2027 08:00–10:00"]

  tab.click("Cancel the session of #1 on Mon 25 Jan 2027")
  expect tab.stored(:local, "book") != full_book
  tab.click("Undo")
  expect tab.stored(:local, "book") == full_book
}

test "an older book is read by today's rules, and keeps its answers" {
  requests = [
    ("Law: Lab, 18 January (international calendar), 2-4", `{}`),
    ("Law: Exam, 11 January 2026, 14-16", `{}`),
    ("Law: Lab, Monday afternoons from 11/1, 14-16", `{"dates":{"first":20829,"last":20829}}`),
    ("Law: Afternoon class, Tir 4, 2-4", `{"hours":{"from":480,"to":600}}`),
    ("Law: Exam, 11 January 2025, 14-16", `{"dates":{"first":20099,"last":20099}}`),
    ("Law: Exam, 3/6 (international calendar), 14-16", `{"dates":{"first":20859,"last":20859}}`),
  ]
  var saved = List<Text>()
  for at, (text, answers) in requests {
    saved.push(`{"id":` + "{at + 1},\"text\":\"{text}\",\"pasted_on\":20826,\"answers\":{answers}}")
  }

  tab = open_tab("/")
  room = `{"room":{"name":"Lab","opening":{"from":480,"to":1080},"term_end":20856}`
  tab.store(:local, "book", room + `,"next_id":7,"requests":[` + saved.join(",") + "]}")
  tab.reload()
  expect tab.texts(css(".request .badge"))
    == ["Your choice", "Your choice", "Booked", "Booked", "Booked", "Your choice"]
  expect tab.texts(css(".question > p"))[2]
    == "You chose Yekatit 3, 2019 (10 February 2027), but its words can't mean that. Change it?"
  expect listed_for(tab, "Law") == [
    "Sat 11 Jan 2025 14:00–16:00", "Mon 11 Jan 2027 14:00–16:00", "Tue 12 Jan 2027 08:00–10:00",
    "Mon 18 Jan 2027 14:00–16:00", "Mon 25 Jan 2027 14:00–16:00", "Mon 1 Feb 2027 14:00–16:00",
  ]
}

test "in an older book, Sunday follows the weekdays" {
  tab = open_tab("/")
  saved = `{"room":{"name":"Lab","opening":{"from":480,"to":1080},"term_end":20856},"requests":[`
    + `{"id":1,"text":"Art: Exam, 10 January, 16:00-18:00","pasted_on":20826}],"next_id":2}`
  tab.store(:local, "book", saved)
  tab.reload()
  expect listed_for(tab, "Art") == ["Sun 10 Jan 2027 16:00–18:00"]

  go_to(tab, "Requests")
  close_at(tab, "17:00 (11:00 afternoon)")
  expect tab.texts(css(".problem")) == [
    "It's outside opening hours. It could only mean 16:00–18:00. On Sundays the room is open 08:00–17:00 (2:00–11:00 local).",
  ]
}

test "a convention in an older book stays with its own department, unless its spellings disagree"
    with Clock = monday_1_march() {
  tab = tab_with([
    "Dept. of Law: Megabit 1, 2-4",
    "Dept. of Physics: Megabit 2, 2-4",
    "Computer Science: Megabit 3, 2-4",
    "Intl. Relations: Megabit 4, 2-4",
    "E.C.: Megabit 5, 2-4",
  ])
  older = [
    `"dept":{"counting":"local"}`,
    `"computer science":{"counting":"local"}`,
    `"intl. relations":{"counting":"international"}`,
    `"ec":{"counting":"local"}`,
    `"e.c.":{"calendar":"ethiopian","counting":"international"}`,
  ].join(",")
  saved = tab.stored(:local, "book") else panic("the paste was saved")
  tab.store(:local, "book", saved.replace(`"conventions":{`, `"conventions":{` + older))
  tab.reload()
  expect tab.texts(css(".request .badge"))
    == ["Your choice", "Your choice", "Booked", "Booked", "Your choice"]
  expect tab.texts(css(".hours-stage .gregorian")) == ["08:00–10:00", "14:00–16:00"]
  expect tab.value("Calendar of E.C.") == "ethiopian"

  tab.type("Hours of Intl. Relations", "Hours: not set")
  tab.reload()
  expect tab.texts(css(".hours-stage .gregorian")) == ["08:00–10:00"]
}

test "the examples in an older book raise no question about a year" {
  tab = open_tab("/")
  tab.type("Hours of Registrar", "Local")
  saved = tab.stored(:local, "book") else panic("the convention was saved")
  older = saved.replace("Tahsas 28, 2019", "Tahsas 28")
  expect older != saved
  tab.store(:local, "book", older)
  tab.reload()
  expect tab.texts(css(".segmented button")) == ["All (7)", "To choose (1)", "Unclear (1)"]
}
