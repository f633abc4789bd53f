// The book as the browser keeps it.
import test_tabs { css, open_tab }
import ./fonts { Fonts }
import ./views/helpers { FakeFonts, friday_8_january, listed_for }

with test_tabs, Fonts = FakeFonts {}, Clock = friday_8_january()

// Its term ends on 28 February.
const full_book =
  `{"room":{"name":"Computer Room","opening":{"from":480,"to":1080},"term_end":20877,`
    + `"saturday":{"own":{"from":480,"to":720}},"sunday":"closed"},"requests":[{"id":1,`
    + `"text":"Law: Lab, Mondays, 2-4","pasted_on":20826,"answers":{"hours":{"from":480,"to":600}},`
    + `"canceled_days":[20836],"is_example":false,"kept_end":20856,"moves":{"all":[{"asked":`
    + `{"day":20829,"span":{"from":480,"to":600}},"to":{"day":20830,"span":{"from":600,"to":720}}}]}}],`
    + `"conventions":{},"past_departments":[],"next_id":2}`

test "a saved book shows its answer, kept end, cancellation and move, and is written back the same" {
  tab = open_tab("/")
  tab.store(:local, "book", full_book)
  tab.reload()
  expect tab.texts(css(".room .gregorian")) == ["08:00–18:00", "08:00–12:00", "28 Feb 2027"]
  expect tab.texts(css(".chosen span, .canceled span, .move")) == [
    "You kept its end at Tir 30 (Sun 7 Feb 2027).",
    "Canceled on Tir 10 (Mon 18 Jan 2027).",
    "Moved from Tir 3 (Mon 11 Jan 2027), 08:00–10:00 (2:00–4:00 local) to Tir 4 (Tue 12 Jan 2027), 10:00–12:00 (4:00–6:00 local).",
  ]
  expect listed_for(tab, "Law")
    == ["Tue 12 Jan 2027 10:00–12:00", "Mon 25 Jan 2027 08:00–10:00", "Mon 1 Feb 2027 08:00–10:00"]

  tab.click("Cancel the session of #1 on Mon 25 Jan 2027")
  expect tab.stored(:local, "book") != full_book
  tab.click("Undo")
  expect tab.stored(:local, "book") == full_book
}
