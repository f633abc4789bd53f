import clock { FakeClock }
import test_tabs { BrowserTab, css, open_tab }
import ../fonts { Fonts }
import ../rules/calendar { Day, gregorian }
import ../rules/helpers { day_at, day_of_pasting, end_of_term }

pub data FakeFonts { has_geez: Bool = true }

pub FakeFonts is Fonts {
  fn can_draw_geez(self) -> Bool { @has_geez }
}

// In a page test, today is Monday 1 March 2027, which is Yekatit 22, 2019.
pub fn tab_with(requests: [Str]) -> BrowserTab {
  tab = open_tab("/")
  tab.click("Remove the examples")

  // Their ids aren't used again, so the count is wound back to give the first request #1.
  saved = tab.stored(:local, "book") else panic("the removal was saved")
  tab.store(:local, "book", saved.replace(`"next_id":8`, `"next_id":1`))
  tab.reload()
  if not requests.is_empty() { paste(tab, requests.join("\n")) }
  tab
}

pub fn paste(tab: BrowserTab, text: Str) {
  tab.type("Paste requests, one on each line", text)
  tab.click("Add requests")
}

pub fn reword(tab: BrowserTab, id: Int, text: Str) {
  go_to(tab, "Requests")
  tab.click("Edit #{id}")
  tab.type("Wording of #{id}", text)
  tab.click("Save #{id}")
}

pub fn go_to(tab: BrowserTab, screen: Str) { tab.click(css(".screen-name", text: screen)) }

// A page test has this clock unless it's given another.
pub fn monday_1_march() -> FakeClock { morning_of(day_at("2027-03-01")) }

pub fn friday_8_january() -> FakeClock { morning_of(day_of_pasting) }

fn morning_of(day: Day) -> FakeClock { FakeClock { ms: (day * 24 + 9) * 60 * 60 * 1000 } }

// For a test that has that clock. The term ends on Sunday 7 February.
pub fn january_tab(requests: [Str]) -> BrowserTab {
  tab = tab_with([])
  move_term_end(tab, "{gregorian(end_of_term)}")
  paste(tab, requests.join("\n"))
  tab
}

// A `time` is as the list of times has it, as in "09:00 (3:00 morning)".
pub fn open_at(tab: BrowserTab, time: Str) { change_room(tab, "Opens", time) }

pub fn close_at(tab: BrowserTab, time: Str) { change_room(tab, "Closes", time) }

pub fn change_room(tab: BrowserTab, field: Str, value: Str) {
  tab.click("Room settings")
  tab.type(field, value)
  tab.click("Save")
}

// Saturday opens at 08:00, and Sunday is closed.
pub fn set_weekend(tab: BrowserTab, closes: Str = "12:00 (6:00 afternoon)") {
  tab.click("Room settings")
  tab.type("Saturday", "Its own hours")
  tab.type("Saturday closes", closes)
  tab.type("Sunday", "Closed")
  tab.click("Save")
}

// The list's rows for one department, as "Mon 11 Jan 2027 14:00–16:00".
pub fn listed_for(tab: BrowserTab, department: Str) -> List<Text> {
  go_to(tab, "Sessions")
  tab.texts(css("td > .gregorian, td strong"))
    .chunks(3)
    .filter(it => it[2] == department)
    .map(it => "{it[0]} {it[1]}")
}

// `session` is as in "#1 on Mon 11 Jan 2027". `later` is the weekday whose later sessions go too.
pub fn move(tab: BrowserTab, session: Str, slot: Str, later: Str? = none) {
  go_to(tab, "Sessions")
  tab.click("Move the session of {session}")
  if later is some(weekday) { tab.click("With every later {weekday}") }
  tab.click("Move to {slot}")
}

pub fn move_term_end(tab: BrowserTab, iso_date: Str) {
  tab.click("Room settings")
  tab.type(css("input[type=date]"), iso_date)
  tab.click("Save")
}
