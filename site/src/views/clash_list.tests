import test_tabs { css }
import ../fonts { Fonts }
import ../helpers as books { three_clashing_requests }
import ./helpers { FakeFonts, friday_8_january, go_to, january_tab, listed_for, tab_with }

with test_tabs, Fonts = FakeFonts {}

test "a clash between the two systems is shown, and canceling one day leaves the others" {
  tab = tab_with([
    "Physics: Optics, Megabit 1, 2-4 local, weekly x3",
    "Law: Moot, 17 March, 9-11 am",
    "Music: 17 March, 11 am - 1 pm",
  ])
  expect tab.texts(css(".request .badge")) == ["Clash on 1 day", "Clash on 1 day", "Booked"]
  go_to(tab, "Sessions")
  expect tab.texts(css(".screens .badge")) == ["1 clash"]
  expect tab.texts(css(".clash h2 span"))
    == ["Clash on 1 day", "ረቡዕ መጋቢት 8፣ 2019", "Wed 17 Mar 2027"]
  expect tab.texts(css(".who")) == ["Physics Optics", "Law Moot"]
  expect tab.texts(css(".when")) == ["ጠዋት 2:00–4:00 · 08:00–10:00", "ጠዋት 3:00–5:00 · 09:00–11:00"]
  expect tab.count(css("td .badge")) == 2

  tab.click("Cancel #1 on Wed 17 Mar 2027")
  expect tab.count(css(".clash")) == 0
  expect tab.texts(css("td strong")) == ["Physics", "Law", "Music", "Physics"]
  tab.click("Undo")
  expect tab.count(css(".clash")) == 1
}

test "a canceled day can be restored later, from its request" {
  tab = tab_with(["Physics: 17 March, 14-16", "Law: 17 March, 15-17"])
  go_to(tab, "Sessions")
  tab.click("Cancel #2 on Wed 17 Mar 2027")
  tab.reload()
  expect tab.is_visible("Canceled on Megabit 8 (Wed 17 Mar 2027).")
  expect tab.texts(css(".request .badge")) == ["Booked", "Canceled"]
  tab.click("Restore #2 on Wed 17 Mar 2027")
  expect tab.texts(css(".screens .badge")) == ["1 clash"]
}

test "days that two tabs cancel add up, and restoring one leaves the other" {
  tab = tab_with(["Physics: 3 March, 14-16, weekly x3", "Law: 3 March, 15-17, weekly x3"])
  other = test_tabs.open_tab("/")
  go_to(tab, "Sessions")
  go_to(other, "Sessions")
  tab.click("Each day of #1 and #2")
  other.click("Each day of #1 and #2")
  tab.click("Cancel #2 on Wed 3 Mar 2027")
  other.click("Cancel #2 on Wed 10 Mar 2027")
  tab.reload()
  expect tab.count(css(".canceled")) == 2

  tab.click("Restore #2 on Wed 3 Mar 2027")
  go_to(tab, "Sessions")
  tab.click("Each day of #1 and #2")
  expect tab.texts(css(".clash h3 .gregorian")) == ["Wed 3 Mar 2027", "Wed 17 Mar 2027"]
}

test "a long list of clashes is shown a few at a time" {
  each_week = List.filled_by(
    8,
    week => "Physics: {week % 4 * 7 + 1} {if week < 4 { "March" } else { "April" }}, 14-16",
  )
  tab = tab_with([each_week.join("\n"), "Law: every Mon and Thu, 15-17"])
  go_to(tab, "Sessions")
  tab.click("Show more clashes (2 left)")
  expect tab.count(css(".clash")) == 8
}

test "each pair has one card, and one click cancels a side on all of its days"
    with Clock = friday_8_january() {
  tab = january_tab([three_clashing_requests])
  go_to(tab, "Sessions")
  expect tab.texts(css(".screens .badge")) == ["2 clashes"]
  expect tab.texts(css(".clash h2 span")) == [
    "Clash on 4 days", "ሰኞ ጥር 3፣ 2019 – ሰኞ ጥር 24፣ 2019", "Mon 11 Jan 2027 – Mon 1 Feb 2027",
    "Clash on 1 day", "ሰኞ ጥር 17፣ 2019", "Mon 25 Jan 2027",
  ]
  expect tab.texts(css(".who strong")) == ["Law", "Physics", "Physics", "Art"]
  tab.click("Each day of #1 and #2")
  expect tab.texts(css(".clash h3 .gregorian"))
    == ["Mon 11 Jan 2027", "Mon 18 Jan 2027", "Mon 25 Jan 2027", "Mon 1 Feb 2027"]

  tab.click("Cancel the session of #2 on Mon 18 Jan 2027")
  tab.click("Cancel #2 on all 3 days")
  expect tab.count(css(".clash, .screens .badge")) == 0 and listed_for(tab, "Physics") == []
  tab.click(css(".toast:first-child button", text: "Undo"))
  expect listed_for(tab, "Physics")
    == ["Mon 11 Jan 2027 15:00–17:00", "Mon 25 Jan 2027 15:00–17:00", "Mon 1 Feb 2027 15:00–17:00"]
}

test "an earlier clash has no card, and stays marked in the list and on the door"
    with Clock = friday_8_january() {
  tab = january_tab([
    "Law: Lab, Mondays from 4 January, 14:00-16:00",
    "Physics: Optics, Mondays from 4 January, 15:00-17:00",
  ])
  go_to(tab, "Sessions")
  expect tab.texts(css(".clash .badge")) == ["Clash on 4 days"]
  tab.click("Cancel #2 on all 4 days")
  expect listed_for(tab, "Physics") == ["Mon 4 Jan 2027 15:00–17:00"]
  expect tab.count(css(".clash, .screens .badge")) == 0 and tab.count(css("td .badge")) == 2
  go_to(tab, "Door")
  expect tab.count(css(".flag")) == 2 and tab.count(css(".week-clashes li")) == 1

  go_to(tab, "Sessions")
  tab.click("Cancel the session of #2 on Mon 4 Jan 2027")
  expect listed_for(tab, "Physics") == []
}

test "today's clash has a card until the day is over" {
  tab = tab_with(["Law: 1 March, 14-16", "Art: 1 March, 15-17"])
  expect tab.texts(css(".screens .badge")) == ["1 clash"]
  test_tabs.wait(16h)
  expect tab.texts(css(".screens .badge")) == []
}
