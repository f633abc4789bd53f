// The walk-through and the known limits in README.md. If a limit is mended, take it out of both.
import test_tabs { css, open_tab }
import ./fonts { Fonts }
import ./helpers as books { book_of, booked, booked_in }
import ./plan { Plan }
import ./rules/context { Conventions }
import ./views/helpers {
  FakeFonts, friday_8_january, go_to, january_tab, paste, reword, set_weekend,
}

with test_tabs, Fonts = FakeFonts {}, Clock = friday_8_january()

const walk_through = """
  Physics: Optics lab, Tir 3, 2:00-4:00, weekly for 6 weeks
  Law: Moot court, every Mon and Wed from 11 January until 26 March, 2-4 pm
  ኬሚስትሪ፦ ጥር 5 ቀን 2019 ዓ.ም. ከጠዋቱ 2:00 እስከ 4:00
  """

test "the walk-through gets from three pasted lines to the door sheet" {
  tab = open_tab("/")
  tab.click("Remove the examples")
  expect tab.texts(css(".room .gregorian")) == ["08:00–18:00", "25 Apr 2027"]
  paste(tab, walk_through)
  expect tab.texts(css(".request .badge")) == ["Your choice", "Booked", "Booked"]
  expect tab.texts(css(".question > p"))
    == ["Both readings fall within opening hours. Which is meant?"]
  expect tab.texts(css(".option .gregorian")) == ["08:00–10:00", "14:00–16:00"]

  tab.click("Read #8 as 14:00–16:00")
  go_to(tab, "Sessions")
  expect tab.texts(css(".clash .badge")) == ["Clash on 6 days"]
  go_to(tab, "Requests")
  tab.click("Choose the hours of #8 again")
  tab.click("Read #8 as 08:00–10:00")
  go_to(tab, "Sessions")
  tab.click("Download all as CSV")
  expect tab.downloads()[0].text().lines()[1..].size == 29 and tab.count(css(".clash")) == 0

  go_to(tab, "Door")
  tab.click("Next week")
  expect tab.texts(css(".day:has(.session) h3 span, .session > span")) == [
    "ሰኞ ጥር 3", "Monday 11 Jan",
    "ጠዋት 2:00–4:00", "08:00–10:00", "Physics Optics lab",
    "ከሰዓት 8:00–10:00", "14:00–16:00", "Law Moot court",
    "ረቡዕ ጥር 5", "Wednesday 13 Jan",
    "ጠዋት 2:00–4:00", "08:00–10:00", "ኬሚስትሪ",
    "ከሰዓት 8:00–10:00", "14:00–16:00", "Law Moot court",
  ]
  expect tab.count(css(".free")) == 5 and tab.is_visible("Print")
}

test "the lines that are known to be misread are booked as the limits say" {
  (line, days) = each(
    ("Law: Lab, every Monday to Friday, 15 January, 14:00-16:00", "11 Jan"),
    ("Law: Lab, Mondays, 14:00-16:00, starting in 2 weeks", "11 Jan, 18 Jan"),
    ("Law: Lab for 2 Mondays, 14:00-16:00", "11 Jan, 18 Jan, 25 Jan, 1 Feb"),
    ("Law - every other week: Mondays 14:00-16:00", "11 Jan, 18 Jan, 25 Jan, 1 Feb"),
    ("Law: Lab, every Mon and Wendesday, 14:00-16:00", "11 Jan, 18 Jan, 25 Jan, 1 Feb"),
    ("Law: Lab, Mondays, 14:00-16:00, 18 January excluded", "18 Jan, 25 Jan, 1 Feb"),
    (
      "Law: Lab, Mondays 14-16 and Fridays 14-16 every other week",
      "8 Jan, 18 Jan, 22 Jan, 1 Feb, 5 Feb",
    ),
  )
  expect booked(line) == "{days} 14:00–16:00"
  expect booked("Law: Exam, Tir 3, for 1 to 2 hours") == "11 Jan 13:00–14:00"
  expect Plan(book_of("IT: x86 assembly, every Mon and Wed, 14:00-16:00")).timetable.sessions.size
    == 86
}

test "a bare \"Ethiopian\" after the hours doesn't come before a convention" {
  (line, expected) = each(
    ("Law: Lab, Tir 3, 2-4 (Ethiopian)", "11 Jan 14:00–16:00"),
    ("Law: Exam, 3/6, 14:00-16:00, Ethiopian date", "3 Jun 14:00–16:00"),
  )
  var book = book_of(line)
  book.conventions["law"] = Conventions { calendar: :gregorian, counting: :international }
  expect booked_in(book) == expected
}

test "the door shows a long session, a doubtful last date and a title as the limits say" {
  tab = january_tab([
    "Art: Exam, 9 January, 8 am - 9 pm",
    "Law: Lab, Mondays until 10/6, 14:00-16:00",
    "IT: C++ on Tir 3, 14:00-16:00",
  ])
  set_weekend(tab, closes: "21:00 (3:00 evening)")
  go_to(tab, "Door")
  expect tab.texts(css(".session > span")) == ["ጠዋት 2:00–3:00", "08:00–21:00", "Art Exam"]
  expect tab.texts(css(".unsettled li .gregorian")) == ["Is it 8 Jan 2027 or 8 Jan 2027?"]
  tab.click("Next week")
  expect tab.texts(css(".who")) == ["IT C"]
}

test "a convention stays if its example was reworded to another department" {
  tab = open_tab("/")
  tab.type("Hours of Physics", "Local")
  reword(tab, 1, "Biology: Lab, Tir 3, 2-4")
  tab.click("Remove the examples")
  paste(tab, "Physics: Lab, Tir 3, 2-4")
  expect tab.texts(css(".hours-stage dd"))[1..] == ["08:00–10:00", "Local, by convention"]
}
