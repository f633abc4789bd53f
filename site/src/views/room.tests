import test_tabs { BrowserTab, css }
import ../fonts { Fonts }
import ./helpers { FakeFonts, friday_8_january, january_tab, move_term_end }

with test_tabs, Fonts = FakeFonts {}, Clock = friday_8_january()

fn repeats(tab: BrowserTab) -> List<Text> {
  tab.texts(css(".repeat-stage .gregorian, .repeat-stage .how"))
}

test "a new term doesn't revive last term's class until the attendant lets it run on" {
  tab = january_tab([
    "Law: Lab, Mondays, 14:00-16:00",
    "Physics: Lab, Tuesdays from 16 February, 14:00-16:00",
  ])
  expect repeats(tab) == ["to Mon 1 Feb 2027", "4 sessions, until the term ends"]
  expect tab.texts(css(".request .badge")) == ["Booked", "Unclear"]

  move_term_end(tab, "2027-02-28")
  expect repeats(tab) == ["to Mon 1 Feb 2027", "4 sessions, until the term ends"]
  expect tab.is_visible("This would lengthen 1 repeat with no end")
  tab.click("Keep the old end")
  tab.reload()
  expect repeats(tab) == [
    "to Mon 1 Feb 2027", "4 sessions, until its kept end",
    "to Tue 23 Feb 2027", "2 sessions, until the term ends",
  ]
  expect tab.is_visible("You kept its end at Tir 30 (Sun 7 Feb 2027).")

  move_term_end(tab, "2027-03-07")
  expect tab.is_visible("This would lengthen 1 repeat with no end")
  tab.click("Run on")
  expect repeats(tab) == [
    "to Mon 1 Feb 2027", "4 sessions, until its kept end",
    "to Tue 2 Mar 2027", "3 sessions, until the term ends",
  ]

  tab.click("Let #1 run on")
  expect repeats(tab)[..2] == ["to Mon 1 Mar 2027", "8 sessions, until the term ends"]
  expect not tab.is_visible("Let #1 run on")
}
