import test_tabs { BrowserTab, css }
import ./helpers { FakeFonts, go_to, move, tab_with }
import ../fonts { Fonts }

with test_tabs, Fonts = FakeFonts {}

test "sessions are listed in time order, in both systems, through a leap Pagume" {
  tab = tab_with([
    "Physics: Optics, Nehase 29, 2019, 8-10 in the afternoon, weekly for 3 weeks",
    "Law: 11 September 2027, 8:30-10 am",
    "Music: 12 September 2027, 2-4",
  ])
  tab.click("Read #1 as Ethiopian, 4 Sep 2027")
  tab.click("Read #2 as Gregorian, 11 Sep 2027")
  go_to(tab, "Sessions")
  expect tab.texts(css("td .ethiopian")).join(" | ")
    == "ቅዳሜ ነሐሴ 29፣ 2019 | ከሰዓት 8:00–10:00 | ቅዳሜ ጳጉሜ 6፣ 2019 | ጠዋት 2:30–4:00 | "
      + "ቅዳሜ ጳጉሜ 6፣ 2019 | ከሰዓት 8:00–10:00 | ቅዳሜ መስከረም 7፣ 2020 | ከሰዓት 8:00–10:00"
  expect tab.texts(css("td .gregorian")).join(" | ")
    == "Sat 4 Sep 2027 | 14:00–16:00 | Sat 11 Sep 2027 | 08:30–10:00 | "
      + "Sat 11 Sep 2027 | 14:00–16:00 | Sat 18 Sep 2027 | 14:00–16:00"
  expect tab.texts(css("td strong")) == ["Physics", "Law", "Physics", "Physics"]
  expect tab.texts(css(".screens .badge")) == ["1 to settle"]
  expect tab.is_visible("This list leaves out 1 request that you still have to settle.")

  tab.type(css("input[type=search]"), "Pagume")
  test_tabs.wait(1s)
  expect tab.texts(css("td strong")) == ["Law", "Physics"]
}

test "the spreadsheet has a session in both systems, with its department and title" {
  tab = tab_with(["Law: Moot court, Year 2, 10 March, 14-16"])
  go_to(tab, "Sessions")
  tab.click("Download all as CSV")
  lines = tab.downloads()[0].text().lines().map(it => it.replace("\"", ""))
  expect lines[1..]
    == ["ረቡዕ መጋቢት 1፣ 2019,ከሰዓት 8:00–10:00,2027-03-10,14:00–16:00,Law,Moot court, Year 2,no,,"]
}

test "the spreadsheet marks both sides of a clash" {
  tab = tab_with(["Law: 10 March, 13-15", "Art: 10 March, 14-16", "IT: 10 March, 16-17"])
  go_to(tab, "Sessions")
  tab.click("Download all as CSV")
  rows = tab.downloads()[0].text().lines().map(it => it.replace("\"", ""))
  expect rows[1..].map(it => it.ends_with(",yes,,")) == [true, true, false]
}

test "the list and the spreadsheet have a session's new time, and where it was asked for" {
  tab = tab_with(["Law: Moot, 10 March, 14-16", "Art: Exam, 12 March, 14-16"])
  move(tab, "#1 on Wed 10 Mar 2027", "Tue 9 Mar 2027, 10:00–12:00")
  move(tab, "#1 on Tue 9 Mar 2027", "Thu 11 Mar 2027, 08:00–10:00")
  move(tab, "#2 on Fri 12 Mar 2027", "Fri 12 Mar 2027, 16:00–18:00")
  expect tab.texts(css("td .gregorian")) == [
    "Thu 11 Mar 2027",
    "08:00–10:00",
    "Moved from Wednesday Megabit 1 (10 March), 14:00–16:00",
    "Fri 12 Mar 2027",
    "16:00–18:00",
    "Moved from 14:00–16:00",
  ]

  tab.click("Download all as CSV")
  lines = tab.downloads()[0].text().lines().map(it => it.replace("\"", ""))
  expect lines[0].ends_with(",Title,Clash,Moved from (Ethiopian),Moved from (Gregorian)")
  expect lines[1]
    == "ሐሙስ መጋቢት 2፣ 2019,ጠዋት 2:00–4:00,2027-03-11,08:00–10:00,Law,Moot,no,"
      + "ረቡዕ መጋቢት 1፣ 2019፣ ከሰዓት 8:00–10:00,2027-03-10 14:00–16:00"
}

test "an empty list says so" {
  tab = tab_with([])
  go_to(tab, "Sessions")
  expect tab.is_visible("Nothing is booked yet.") and tab.is_disabled("Download all as CSV")
}

fn wide_list(requests: [Str]) -> BrowserTab {
  tab = tab_with(requests)
  tab.resize(1280, 900)
  tab.type("Script for Amharic", "Amharic in Latin letters")
  go_to(tab, "Sessions")
  tab
}

// The buttons are in one column, so the first row's speaks for all.
fn expect_cancel_to_show_whole(tab: BrowserTab) {
  list = tab.bounding_box(css(".session-list"))
  cancel = tab.bounding_box(css("tbody tr:first-child button", text: "Cancel"))
  expect cancel.x + cancel.width <= list.x + list.width
  expect not tab.overflows_horizontally(css(".session-list"))
}

// This is less than three lines of the note's 13 pixel letters.
const three_lines = 3.0 * 16.0

test "at 1280 pixels, every Cancel shows whole and a move's note takes three lines at most" {
  set_time_limit(120s)
  tab = wide_list([
    "Law: Lab, Mondays, 14:00-16:00",
    "Physics: Optics, Mondays, 15:00-17:00",
    "IT: Intro, Tuesdays, 16:30-18:00",
  ])
  expect_cancel_to_show_whole(tab)

  move(tab, "#2 on Mon 1 Mar 2027", "Wed 3 Mar 2027, 15:00–17:00", later: "Monday")
  expect_cancel_to_show_whole(tab)
  expect tab.count(css(".moved")) == 8
  for day in [
    "1 March", "8 March", "15 March", "22 March", "29 March", "5 April", "12 April", "19 April",
  ] {
    note = tab.texts(css(".moved")).first_where(it => it.contains("({day})")) else panic("no note")
    expect tab.bounding_box(css(".moved", text: note)).height <= three_lines
  }
}

test "Cancel and a move's note still fit with the longest dates, a clash and long names" {
  set_time_limit(120s)
  tab = wide_list([
    "Electrical and Computer Engineering: Microprocessors, 28 September 2027, 16:30-18:00",
    "Law: Pneumonoultramicroscopicsilicovolcanoconiosis, 28 September 2027, 16:30-18:00",
    "IT: Intro, 29 September 2027, 16:30-18:00",
  ])
  go_to(tab, "Requests")
  for (id, day) in [(1, 28), (2, 28), (3, 29)] {
    tab.click("Read #{id} as Gregorian, {day} Sep 2027")
  }

  move(tab, "#3 on Wed 29 Sep 2027", "Mon 27 Sep 2027, 16:30–18:00")
  expect_cancel_to_show_whole(tab)
  expect tab.bounding_box(css(".moved")).height <= three_lines
}
