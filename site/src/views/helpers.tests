import clock { FakeClock }
import test_tabs { BrowserTab, css, open_tab }
import ../fonts { Fonts }

pub data FakeFonts { has_geez: Bool = true }

pub FakeFonts is Fonts {
  fn can_draw_geez(self) -> Bool { @has_geez }
}

// In a page test, today is Monday 1 March 2027, which is Yekatit 22, 2019.
pub fn tab_with(requests: [Str]) -> BrowserTab {
  tab = open_tab("/")
  tab.click("Remove the examples")

  // Their ids aren't used again, so the count is wound back to give the first request #1.
  saved = tab.stored(:local, "book") else panic("the removal was saved")
  tab.store(:local, "book", saved.replace(`"next_id":8`, `"next_id":1`))
  tab.reload()
  if not requests.is_empty() { paste(tab, requests.join("\n")) }
  tab
}

pub fn paste(tab: BrowserTab, text: Str) {
  tab.type("Paste requests, one on each line", text)
  tab.click("Add requests")
}

pub fn go_to(tab: BrowserTab, screen: Str) { tab.click(css(".screen-name", text: screen)) }

pub fn friday_8_january() -> FakeClock { FakeClock { ms: 1_799_398_800_000 } }

// For a test that has that clock. The term ends on Sunday 7 February.
pub fn january_tab(requests: [Str]) -> BrowserTab {
  tab = tab_with([])
  move_term_end(tab, "2027-02-07")
  paste(tab, requests.join("\n"))
  tab
}

// `closes` is as the list of times has it. Saturday opens at 08:00, and Sunday is closed.
pub fn set_weekend(tab: BrowserTab, closes: Str = "12:00 (6:00 afternoon)") {
  tab.click("Room settings")
  tab.type("Saturday", "Its own hours")
  tab.type("Saturday closes", closes)
  tab.type("Sunday", "Closed")
  tab.click("Save")
}

// These are #1, #2 and #3. Physics clashes with Law every Monday, and with Art once.
pub const the_three = """
  Law: Lab, Mondays, 14:00-16:00
  Physics: Optics, Mondays, 15:00-17:00
  Art: Exam, 25 January, 16:30-18:00
  """

// The list's rows for one department, as "Mon 11 Jan 2027 14:00–16:00".
pub fn listed_for(tab: BrowserTab, department: Str) -> List<Text> {
  go_to(tab, "Sessions")
  tab.texts(css("td > .gregorian, td strong"))
    .chunks(3)
    .filter(it => it[2] == department)
    .map(it => "{it[0]} {it[1]}")
}

// `session` is as in "#1 on Mon 11 Jan 2027". `later` is the weekday whose later sessions go too.
pub fn move(tab: BrowserTab, session: Str, slot: Str, later: Str? = none) {
  go_to(tab, "Sessions")
  tab.click("Move the session of {session}")
  if later is some(weekday) { tab.click("With every later {weekday}") }
  tab.click("Move to {slot}")
}

pub fn move_term_end(tab: BrowserTab, iso_date: Str) {
  tab.click("Room settings")
  tab.type(css("input[type=date]"), iso_date)
  tab.click("Save")
}
