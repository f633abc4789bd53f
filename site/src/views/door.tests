import test_tabs { BrowserTab, css }
import ../fonts { Fonts }
import ../helpers as books { three_clashing_requests }
import ./helpers {
  FakeFonts, change_room, close_at, friday_8_january, go_to, january_tab, move, open_at,
  set_weekend, tab_with,
}

with test_tabs, Fonts = FakeFonts {}

fn door_with(requests: [Str]) -> BrowserTab {
  tab = tab_with(requests)
  go_to(tab, "Door")
  tab
}

test "the sheet has this week's sessions, each under its own day" {
  tab = door_with([
    "Physics: Optics, Mondays, 2-4 local",
    "Law: Moot, 7 March, 14:30-16",
    "Music: 28 February 2027, 14-16",
  ])
  expect tab.texts(css(".week span"))
    == ["የካቲት 22፣ 2019 – የካቲት 28፣ 2019", "1 Mar 2027 – 7 Mar 2027"]
  expect tab.texts(css(".day:has(.session) h3 span, .session > span")) == [
    "ሰኞ የካቲት 22", "Monday 1 Mar", "ጠዋት 2:00–4:00", "08:00–10:00", "Physics Optics",
    "እሑድ የካቲት 28", "Sunday 7 Mar", "ከሰዓት 8:30–10:00", "14:30–16:00", "Law Moot",
  ]
  expect tab.count(css(".free")) == 5 and tab.count(css(".notes")) == 0
  expect tab.texts(css(".mark .ethiopian")).join(" ") == "2 3 4 5 6 7 8 9 10 11 12"
  expect tab.texts(css(".mark .gregorian")).join(" ") == "08 09 10 11 12 13 14 15 16 17 18"
}

test "the sheet lists the week's clashes, with the hours that they share" {
  tab = door_with(["Physics: Mondays, 13-17", "Law: 8 March, 14-15"])
  expect tab.count(css(".week-clashes, .flag")) == 0
  tab.click("Next week")
  expect tab.texts(css(".week-clashes li > *"))
    == ["Physics / Law", "ሰኞ የካቲት 29፣ 2019፣ ከሰዓት 8:00–9:00 · Mon 8 Mar 2027, 14:00–15:00"]
  expect tab.count(css(".flag")) == 2
}

test "a busy day has every session in order, and each pair that clash" {
  tab = door_with([
    "Law: 2 March, 15-18",
    "Art: 2 March, 13-16",
    "IT: 2 March, 8-10am",
    "Music: 2 March, 14-15",
  ])
  expect tab.texts(css(".session strong")) == ["IT", "Art", "Music", "Law"]
  expect tab.texts(css(".session:has(.flag) strong")) == ["Art", "Music", "Law"]
  expect tab.texts(css(".week-clashes li strong, .week-clashes li .gregorian"))
    == ["Art / Music", "Tue 2 Mar 2027, 14:00–15:00", "Art / Law", "Tue 2 Mar 2027, 15:00–16:00"]
}

test "a clash on Sunday belongs to the week that it ends" {
  tab = door_with(["Physics: 7 March, 13-17", "Law: 7 March, 14-15"])
  expect tab.count(css(".week-clashes li")) == 1
  tab.click("Next week")
  expect tab.count(css(".week-clashes li")) == 0
}

test "the sheet is headed with the room's name" {
  tab = tab_with([])
  change_room(tab, "Name on the door", "Lab 204")
  go_to(tab, "Door")
  expect tab.texts(css(".sheet h2")) == ["Lab 204"]
}

test "requests that aren't settled are listed, and take up no time" {
  tab = door_with(["Law: 2 March, 2-4", "Music: 2 March"])
  expect tab.count(css(".session")) == 0
  expect tab.texts(css(".unsettled li > *")) == [
    "Law: 2 March, 2-4",
    "ሰዓቱ ግልጽ አይደለም · Is it 08:00–10:00 or 14:00–16:00?",
    "Music: 2 March",
    "ሰዓቱ አልተጠቀሰም · No hours are given",
  ]
}

test "a request reaches the sheet only once its hours and its date are both chosen" {
  tab = tab_with(["Law: weekly from 4/7 until 11/7, 2-4"])
  tab.click("Read #1 as 14:00–16:00")
  go_to(tab, "Door")
  tab.click("Next week")
  expect tab.count(css(".session")) == 0
  expect tab.texts(css(".unsettled li p")) == ["ቀኑ ግልጽ አይደለም · Is it 13 Mar 2027 or 4 Jul 2027?"]

  go_to(tab, "Requests")
  tab.click("Read #1 as Ethiopian, 13 Mar 2027")
  go_to(tab, "Door")
  expect tab.texts(css(".day:has(.session) .gregorian")) == ["Saturday 13 Mar", "14:00–16:00"]
  expect tab.count(css(".unsettled")) == 0
}

test "the weeks can be stepped through, or skipped to the one in which the year turns" {
  tab = tab_with(["Law: Pagume 6, 2019, 14-16"])
  tab.click("Read #1 as Ethiopian, 11 Sep 2027")
  go_to(tab, "Door")
  tab.click("Previous week")
  expect tab.is_visible("22 Feb 2027 – 28 Feb 2027")
  tab.click("Skip to the next session")
  expect tab.texts(css(".week span")) == ["ጳጉሜ 1፣ 2019 – መስከረም 1፣ 2020", "6 Sep 2027 – 12 Sep 2027"]
  tab.click("This week")
  expect tab.is_visible("1 Mar 2027 – 7 Mar 2027")
}

test "a session's bar covers its share of the day, and only the sheet is printed" {
  tab = door_with(["Law: 2 March, 13-15"])
  (day, session) =
    (tab.bounding_box(css(".day-bar:has(.stretch)")), tab.bounding_box(css(".stretch")))
  expect (10.0 * (session.x - day.x) / day.width).to_fixed(1) == "5.0"
  expect (10.0 * session.width / day.width).to_fixed(1) == "2.0"

  expect tab.is_visible("Print") and tab.is_visible(css("h1"))
  tab.set_printing(true)
  expect tab.is_visible(css(".sheet"))
    and not tab.is_visible("Print")
    and not tab.is_visible(css("h1"))
}

test "a session at new hours says where it was moved from" with Clock = friday_8_january() {
  tab = january_tab([three_clashing_requests])
  move(tab, "#2 on Mon 11 Jan 2027", "Mon 11 Jan 2027, 12:00–14:00", later: "Monday")
  go_to(tab, "Door")
  tab.click("Next week")
  expect tab.texts(css(".session > span")) == [
    "ከሰዓት 6:00–8:00",
    "12:00–14:00",
    "Physics Optics",
    "የተዛወረ፣ ቀድሞ ከሰዓት 9:00–11:00 · Moved from 15:00–17:00",
    "ከሰዓት 8:00–10:00",
    "14:00–16:00",
    "Law Lab",
  ]
  expect tab.count(css(".moved-away, .flag")) == 0
}

test "the day that a session left says where it went, unless it's canceled"
    with Clock = friday_8_january() {
  tab = january_tab(["IT: Intro, every Mon and Wed, 14:00-16:00"])
  move(tab, "#1 on Mon 11 Jan 2027", "Tue 12 Jan 2027, 14:00–16:00")
  go_to(tab, "Door")
  tab.click("Next week")
  expect tab.texts(css(".day:has(.moved) h3 .gregorian, .moved-away strong, .moved")) == [
    "Monday 11 Jan",
    "IT Intro",
    "ወደ ማክሰኞ ጥር 4 (12 ጃንዋሪ)፣ ከሰዓት 8:00–10:00 ተዛውሯል · Moved to Tuesday Tir 4 (12 January), 14:00–16:00",
    "Tuesday 12 Jan",
    "የተዛወረ፣ ቀድሞ ሰኞ ጥር 3 (11 ጃንዋሪ)፣ ከሰዓት 8:00–10:00 · Moved from Monday Tir 3 (11 January), 14:00–16:00",
  ]

  go_to(tab, "Sessions")
  tab.click("Cancel the session of #1 on Tue 12 Jan 2027")
  go_to(tab, "Door")
  expect tab.count(css(".moved")) == 0 and tab.count(css(".session")) == 1
}

test "a day with its own hours gives them, and a closed one says so"
    with Clock = friday_8_january() {
  tab = january_tab(["Law: 7 January 2027, 14-16"])
  go_to(tab, "Door")
  expect tab.count(css(".own-hours, .closed")) == 0 and tab.count(css(".free")) == 6

  go_to(tab, "Requests")
  set_weekend(tab)
  tab.reload()
  go_to(tab, "Door")
  expect tab.texts(css(".day:has(.own-hours, .closed) :is(h3 .gregorian, p)")) == [
    "Saturday 9 Jan",
    "ክፍት፣ ጠዋት 2:00–6:00 · Open 08:00–12:00",
    "አልተያዘም · Not booked",
    "Sunday 10 Jan",
    "ዝግ · Closed",
  ]
}

test "a bar that's later than the weekdays' hours is drawn whole, under its hours"
    with Clock = friday_8_january() {
  tab = january_tab(["Art: Exam, 9 January, 18:00-20:00"])
  set_weekend(tab, closes: "20:00 (2:00 evening)")
  go_to(tab, "Door")
  expect tab.texts(css(".mark .gregorian")).join(" ") == "08 09 10 11 12 13 14 15 16 17 18 19 20"
  expect tab.texts(css(".own-hours")) == ["ክፍት፣ ጠዋት 2:00 – ማታ 2:00 · Open 08:00–20:00"]

  (ruler, session) = (tab.bounding_box(css(".marks")), tab.bounding_box(css(".stretch")))
  expect (12.0 * (session.x - ruler.x) / ruler.width).to_fixed(1) == "10.0"
  expect (12.0 * session.width / ruler.width).to_fixed(1) == "2.0"
  mondays_bar = tab.bounding_box(css(".ruler + .day .day-bar"))
  expect (12.0 * mondays_bar.width / ruler.width).to_fixed(1) == "10.0"
}

test "the ruler marks every second hour of a long day" {
  tab = tab_with([])
  open_at(tab, "06:00 (12:00 morning)")
  close_at(tab, "22:00 (4:00 evening)")
  go_to(tab, "Door")
  expect tab.texts(css(".mark .gregorian")).join(" ") == "06 08 10 12 14 16 18 20 22"
}
