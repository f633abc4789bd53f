// Moving the end of term in Room settings.
import test_tabs { BrowserTab, css, open_tab }
import ../fonts { Fonts }
import ./helpers {
  FakeFonts, close_at, friday_8_january, go_to, january_tab, listed_for, monday_1_march,
  move_term_end, paste, reword, set_weekend, tab_with,
}

with test_tabs, Fonts = FakeFonts {}, Clock = friday_8_january()

fn repeats(tab: BrowserTab) -> List<Text> {
  tab.texts(css(".repeat-stage .gregorian, .repeat-stage .how"))
}

test "a repeat with no end follows the end of term" with Clock = monday_1_march() {
  tab = tab_with(["Law: Tuesdays, 14-16"])
  move_term_end(tab, "2027-03-16")
  expect tab.is_visible("3 sessions, until the term ends")
}

test "a new term doesn't revive last term's class until the attendant lets it run on" {
  tab = january_tab([
    "Law: Lab, Mondays, 14:00-16:00",
    "Physics: Lab, Tuesdays from 16 February, 14:00-16:00",
  ])
  expect repeats(tab) == ["to Mon 1 Feb 2027", "4 sessions, until the term ends"]
  expect tab.texts(css(".request .badge")) == ["Booked", "Unclear"]

  move_term_end(tab, "2027-02-28")
  expect repeats(tab) == ["to Mon 1 Feb 2027", "4 sessions, until the term ends"]
  expect tab.is_visible("This would lengthen 1 repeat with no end")
  expect tab.is_visible(
    "Run on to Yekatit 21, 2019 (28 Feb 2027), or keep the old end of Tir 30, 2019 (7 Feb 2027)? The term's end moves either way."
  )
  tab.click("Keep the old end")
  tab.reload()
  expect repeats(tab) == [
    "to Mon 1 Feb 2027", "4 sessions, until its kept end",
    "to Tue 23 Feb 2027", "2 sessions, until the term ends",
  ]
  expect tab.is_visible("You kept its end at Tir 30 (Sun 7 Feb 2027).")

  move_term_end(tab, "2027-03-07")
  expect tab.is_visible("This would lengthen 1 repeat with no end")
  tab.click("Run on")
  expect repeats(tab) == [
    "to Mon 1 Feb 2027", "4 sessions, until its kept end",
    "to Tue 2 Mar 2027", "3 sessions, until the term ends",
  ]

  tab.click("Let #1 run on")
  expect repeats(tab)[..2] == ["to Mon 1 Mar 2027", "8 sessions, until the term ends"]
  expect not tab.is_visible("Let #1 run on")
}

fn days_listed(tab: BrowserTab) -> List<Text> {
  go_to(tab, "Sessions")
  tab.texts(css("td .gregorian")).filter(it => it.ends_with("2027"))
}

test "however a class stood when the end of term moved, it gains nothing unless it's let run on" {
  set_time_limit(120s)
  (request, before, after) = each(
    ("Mondays, 14-16", "", ""),
    ("Mondays all semester, 14-16", "", ""),
    ("Mondays, 2-4", "", "Read #1 as 14:00–16:00"),
    ("Mondays from 3/5, 14-16", "", "Read #1 as Ethiopian, 11 Jan 2027"),
    ("Mondays from 3/5, 14-16", "Read #1 as Ethiopian, 11 Jan 2027", ""),
    ("Mondays, 18:00-20:00", "", "open late"),
    ("Mondays", "", "give hours"),
    ("Mondays, 14-16", "Remove #1", "Undo"),
  )
  tab = january_tab(["Law: Lab, {request}"])
  tab.reload()
  if before != "" { tab.click(before) }
  move_term_end(tab, "2027-02-28")
  if tab.is_visible("Keep the old end") { tab.click("Keep the old end") }
  match after {
    "" => {}
    "open late" => close_at(tab, "22:00 (4:00 evening)")
    "give hours" => reword(tab, 1, "Law: Lab, Mondays, 14-16")
    else => tab.click(after)
  }

  expect tab.texts(css(".room .gregorian"))[1] == "28 Feb 2027"
  expect days_listed(tab)
    == ["Mon 11 Jan 2027", "Mon 18 Jan 2027", "Mon 25 Jan 2027", "Mon 1 Feb 2027"]
}

test "backing out of a later end changes nothing, not even the room's other settings" {
  tab = january_tab(["Law: Mondays, 14-16", "Art: Tuesdays, 2-4"])
  saved = tab.stored(:local, "book")
  tab.click("Room settings")
  tab.type("Name on the door", "Lab 2")
  tab.type(css("input[type=date]"), "2027-02-28")
  tab.click("Save")
  expect tab.is_visible("This would lengthen 2 repeats with no end")
  if each(true, false) { tab.click("Back") } else { tab.press("escape") }
  tab.click("Cancel")
  expect tab.stored(:local, "book") == saved
}

test "only the repeats that a move would lengthen are asked about" {
  tab = january_tab([
    "Law: Mondays, 14-16",
    "Art: Wednesdays, 14-16",
    "IT: every other Tuesday from 19 January, 14-16",
    "Music: Mondays until 1 February, 8-10 am",
    "History: Mondays for 8 weeks, 10-11 am",
    "Physics: Tuesdays from 8 February, 8-10 am",
  ])
  move_term_end(tab, "2027-02-09")
  expect tab.is_visible("This would lengthen 1 repeat with no end")
  tab.click("Keep the old end")
  expect tab.count(css(".chosen")) == 1 and tab.is_visible("Let #1 run on")
  expect repeats(tab).last() == "1 session, until the term ends"
}

test "a kept end gives way to an earlier end of term, and is never passed afterward" {
  tab = january_tab(["Law: Mondays, 14-16"])
  move_term_end(tab, "2027-02-28")
  tab.click("Keep the old end")
  move_term_end(tab, "2027-01-24")
  expect repeats(tab) == ["to Mon 18 Jan 2027", "2 sessions, until the term ends"]
  move_term_end(tab, "2027-03-31")
  tab.click("Run on")
  expect repeats(tab) == ["to Mon 1 Feb 2027", "4 sessions, until its kept end"]
}

test "a request that turns out to start after its kept end says so, and can run on" {
  tab = january_tab(["Law: Mondays from 3/5, 14-16"])
  move_term_end(tab, "2027-05-10")
  tab.click("Keep the old end")
  tab.click("Read #1 as Gregorian, 3 May 2027")
  expect tab.texts(css(".problem strong")) == ["It starts after its kept end."]
  tab.click("Let #1 run on")
  expect repeats(tab) == ["to Mon 10 May 2027", "2 sessions, until the term ends"]
}

test "an earlier end asks before it books a repeat that ran for over a year" {
  tab = january_tab(["Law: Mondays, 14-16"])
  move_term_end(tab, "2028-02-28")
  tab.click("Run on")
  expect tab.texts(css(".problem strong")) == ["It repeats for over a year."]
  move_term_end(tab, "2027-02-28")
  expect tab.is_visible("This would book 1 repeat with no end") and repeats(tab) == []
  expect tab.is_visible(
    "A repeat can't run for over a year, to Yekatit 20, 2020 (28 Feb 2028), but can run on to Yekatit 21, 2019 (28 Feb 2027)."
  )
  expect not tab.is_visible("Keep the old end")
  tab.click("Run on")
  expect repeats(tab) == ["to Mon 22 Feb 2027", "7 sessions, until the term ends"]
}

test "an earlier end asks before it books a repeat by leaving out the day that held it up" {
  tab = january_tab(["IT: every Wed and Sat from 1 February, 14-16", "Law: Mondays, 14-16"])
  set_weekend(tab)
  expect tab.texts(css(".request .badge")) == ["Unclear", "Booked"]
  move_term_end(tab, "2027-02-05")
  expect tab.is_visible("This would book 1 repeat with no end")
  expect tab.texts(css("[role=alertdialog] p")) == [
    "A day's opening hours hold up a repeat that runs to Tir 30, 2019 (7 Feb 2027), but it can run on to Tir 28, 2019 (5 Feb 2027).",
  ]
  expect tab.texts(css(".request .badge")) == ["Unclear", "Booked"]
  tab.click("Run on")
  expect listed_for(tab, "IT") == ["Wed 3 Feb 2027 14:00–16:00"]
}

test "a class that another tab pastes while the question is open is counted" {
  tab = january_tab(["Law: Mondays, 14-16"])
  other = open_tab("/")
  move_term_end(tab, "2027-02-28")
  paste(other, "Art: Tuesdays, 14-16")
  expect tab.is_visible("This would lengthen 2 repeats with no end")
  tab.click("Keep the old end")
  expect other.texts(css(".repeat-stage .how"))
    == ["4 sessions, until its kept end", "4 sessions, until its kept end"]
}
