import test_tabs { BrowserTab, css, open_tab }
import ../fonts { Fonts }
import ../helpers as books { three_clashing_requests }
import ./helpers { FakeFonts, friday_8_january, go_to, january_tab, listed_for, paste, set_weekend }

with test_tabs, Fonts = FakeFonts {}, Clock = friday_8_january()

fn suggestion(tab: BrowserTab) -> List<Text> { tab.texts(css(".suggested > *")) }

fn days_offered(tab: BrowserTab) -> List<Text> { tab.texts(css(".free-day h3 .gregorian")) }

fn begin_moving_physics() -> BrowserTab {
  tab = january_tab([three_clashing_requests])
  go_to(tab, "Sessions")
  tab.click("Move #2 from Mon 11 Jan 2027")
  tab
}

test "a class is moved out of its clashes for the whole term, and that's saved" {
  tab = begin_moving_physics()
  expect suggestion(tab)
    == ["Nearest: Monday Tir 3, 2019 · 11 Jan 2027", "10:00–12:00 local · 16:00–18:00"]

  tab.click("With every later Monday")
  expect tab.is_visible("All 4 sessions go to the same weekday and time, each in its own week.")
  expect days_offered(tab).size == 7
  monday = tab.texts(css(".suggested + .free-day .slot span"))
  expect monday.size == 2 * 9 and monday[..2] == ["2:00–4:00 morning", "08:00–10:00"]
  expect suggestion(tab)[1] == "6:00–8:00 local · 12:00–14:00"

  tab.click("Move to the nearest, Mon 11 Jan 2027, 12:00–14:00")
  expect tab.count(css("dialog")) == 0
  expect tab.is_visible("Moved 4 sessions of #2 to Mondays, 12:00–14:00.")
  if each(false, true) { tab.reload() }
  expect listed_for(tab, "Physics")
    == ["11 Jan", "18 Jan", "25 Jan", "1 Feb"].map(day => "Mon {day} 2027 12:00–14:00")
  expect tab.count(css("td strong")) == 9 and tab.count(css(".clash, .badge")) == 0
}

test "a session is moved from the list, moved again, and that's undone" {
  tab = january_tab(["IT: Intro, every Mon and Wed, 14:00-16:00, 2 times"])
  go_to(tab, "Sessions")
  tab.click("Move the session of #1 on Mon 11 Jan 2027")
  expect not days_offered(tab).has("13 Jan 2027") and tab.count(css(".segmented")) == 0
  tab.click("Move to Tue 12 Jan 2027, 14:00–16:00")
  tab.reload()
  go_to(tab, "Sessions")
  tab.click("Move the session of #1 on Wed 13 Jan 2027")
  expect days_offered(tab) == [13, 14, 15, 16, 17].map(day => "{day} Jan 2027")
  tab.click("Close")

  tab.click("Move the session of #1 on Tue 12 Jan 2027")
  expect suggestion(tab)
    == ["Nearest: Tuesday Tir 4, 2019 · 12 Jan 2027", "7:30–9:30 local · 13:30–15:30"]
  tab.click("Move to Thu 14 Jan 2027, 08:00–10:00")
  expect listed_for(tab, "IT") == ["Wed 13 Jan 2027 14:00–16:00", "Thu 14 Jan 2027 08:00–10:00"]
  tab.click("Undo")
  expect listed_for(tab, "IT") == ["Tue 12 Jan 2027 14:00–16:00", "Wed 13 Jan 2027 14:00–16:00"]
}

test "a session that has passed can't be moved, and one in a full week has no slot" {
  tab = january_tab([
    "Law: Lab, Mondays from 4 January, 14:00-16:00",
    "Physics: Optics, Mondays from 4 January, 15:00-17:00",
    "Art: 8 January, 08:00-18:00",
    "Art: 9 January, 08:00-18:00",
    "Art: 10 January, 08:00-18:00",
  ])
  go_to(tab, "Sessions")
  expect tab.is_visible("Move the session of #2 on Mon 11 Jan 2027")
  expect not tab.is_visible("Move the session of #2 on Mon 4 Jan 2027")
  tab.click("Move the session of #3 on Fri 8 Jan 2027")
  expect tab.is_visible("There's no free slot.") and tab.count(css(".slot, .suggested")) == 0
}

test "a slot that has been taken unseen moves nothing, and the page says so" {
  tab = begin_moving_physics()
  saved = tab.stored(:local, "book") else panic("the paste was saved")
  tab.store(:local, "book", saved.replace("25 January", "11 January"), is_heard: false)
  tab.click("Move to the nearest, Mon 11 Jan 2027, 16:00–18:00")
  expect tab.is_visible("That slot is no longer free, so nothing was moved.")
  expect suggestion(tab)[1] == "6:00–8:00 local · 12:00–14:00"
  tab.click("Close")
  expect listed_for(tab, "Physics")[0] == "Mon 11 Jan 2027 15:00–17:00"
}

test "the offers follow another tab, which may even take the session away" {
  tab = begin_moving_physics()
  other = open_tab("/")
  paste(other, "Music: 11 January, 17:00-18:00")
  expect suggestion(tab)[1] == "6:00–8:00 local · 12:00–14:00"
  other.click("Remove #2")
  expect tab.is_visible("This session has changed meanwhile, so nothing was moved.")
}

test "Undo leaves alone a session that another tab has moved since, and says so" {
  tab = begin_moving_physics()
  other = open_tab("/")
  tab.click("Move to Tue 12 Jan 2027, 08:00–10:00")
  go_to(other, "Sessions")
  other.click("Move the session of #2 on Tue 12 Jan 2027")
  other.click("Move to Wed 13 Jan 2027, 08:00–10:00")
  tab.click("Undo")
  expect tab.is_visible("#2 has changed since, so that wasn't undone.")
  expect listed_for(tab, "Physics")[0] == "Wed 13 Jan 2027 08:00–10:00"
}

test "a short Saturday has only its own slots, and a closed Sunday has none" {
  tab = january_tab(["Physics: Optics, 8 January, 14:00-16:00"])
  set_weekend(tab)
  go_to(tab, "Sessions")
  tab.click("Move the session of #1 on Fri 8 Jan 2027")
  expect days_offered(tab) == ["8 Jan 2027", "9 Jan 2027"]
  expect tab.count(css(".suggested + .free-day .slot")) == 16
  expect tab.texts(css(".free-day + .free-day .slot .gregorian"))
    == ["08:00–10:00", "08:30–10:30", "09:00–11:00", "09:30–11:30", "10:00–12:00"]
}

test "a slot that another tab has closed is no longer offered" {
  tab = january_tab(["Physics: Optics, 8 January, 14:00-16:00"])
  go_to(tab, "Sessions")
  tab.click("Move the session of #1 on Fri 8 Jan 2027")
  expect days_offered(tab) == ["8 Jan 2027", "9 Jan 2027", "10 Jan 2027"]
  set_weekend(open_tab("/"))
  expect days_offered(tab) == ["8 Jan 2027", "9 Jan 2027"]
}
