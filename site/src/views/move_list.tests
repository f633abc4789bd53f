import test_tabs { BrowserTab, css }
import ../fonts { Fonts }
import ../helpers as books { three_clashing_requests }
import ./helpers {
  FakeFonts, friday_8_january, go_to, january_tab, listed_for, monday_1_march, move, move_term_end,
  open_at, reword, set_weekend, tab_with,
}

with test_tabs, Fonts = FakeFonts {}, Clock = friday_8_january()

fn physics_at_noon() -> BrowserTab {
  tab = january_tab([three_clashing_requests])
  move(tab, "#2 on Mon 11 Jan 2027", "Mon 11 Jan 2027, 12:00–14:00", later: "Monday")
  tab.reload()
  tab
}

fn mondays_at(hours: Str) -> List<Text> {
  ["11 Jan", "18 Jan", "25 Jan", "1 Feb"].map(day => "Mon {day} 2027 {hours}")
}

fn expect_not_to_apply(tab: BrowserTab, count: Size, reason: Str) {
  go_to(tab, "Requests")
  if count > 3 {
    expect tab.texts(css(".move-count strong")) == ["{count} of them don't apply."]
    tab.click(css(".move-count button"))
  }

  expect tab.texts(css(".moves strong"))
    == List.filled(count, "This move doesn't apply, since {reason}.")
}

test "the card lists the moves, and puts one or all back, even into a clash" {
  tab = physics_at_noon()
  expect tab.texts(css(".line"))[1] == "Physics: Optics, Mondays, 15:00-17:00"
  tab.click("Each move of #2")
  expect tab.count(css(".move")) == 4 and tab.count(css(".moves strong")) == 0
  expect tab.texts(css(".move"))[0]
    == "Moved from Tir 3 (Mon 11 Jan 2027), 15:00–17:00 (9:00–11:00 local) to 12:00–14:00 (6:00–8:00 local)."

  tab.click("Put #2 back on Mon 18 Jan 2027, 15:00–17:00")
  expect tab.texts(css(".screens .badge")) == ["1 clash"]
  tab.reload()
  tab.click("Put all of #2 back")
  expect tab.count(css(".moves")) == 0 and listed_for(tab, "Physics") == mondays_at("15:00–17:00")
  tab.click("Undo")
  expect listed_for(tab, "Physics").map(it => it.ends_with("12:00–14:00"))
    == [true, false, true, true]
}

test "a new title keeps the moves, and other hours set them aside until they're edited back" {
  tab = physics_at_noon()
  reword(tab, 2, "Physics: Lenses, Mondays, 15:00-17:00")
  expect listed_for(tab, "Physics") == mondays_at("12:00–14:00")

  reword(tab, 2, "Physics: Lenses, Mondays, 15:00-16:30")
  expect_not_to_apply(tab, 4, "the request no longer asks for that day and those hours")
  expect listed_for(tab, "Physics") == mondays_at("15:00–16:30")
  reword(tab, 2, "Physics: Lenses, Mondays, 15:00-17:00")
  expect listed_for(tab, "Physics") == mondays_at("12:00–14:00")
}

test "moves to hours that are now closed don't apply" {
  tab = physics_at_noon()
  open_at(tab, "13:00 (7:00 afternoon)")
  expect_not_to_apply(tab, 4, "the new hours are outside opening hours")
  expect listed_for(tab, "Physics") == mondays_at("15:00–17:00") and tab.count(css(".clash")) == 2
}

test "a session that a repeat gains isn't moved" {
  tab = physics_at_noon()
  move_term_end(tab, "2027-02-14")
  tab.click("Run on")
  expect listed_for(tab, "Physics") == mondays_at("12:00–14:00") + ["Mon 8 Feb 2027 15:00–17:00"]
  expect tab.texts(css(".clash h2 .gregorian")) == ["Mon 8 Feb 2027"]
}

test "a move gives way when its request asks for the new day too" {
  tab = january_tab(["IT: Intro, every Mon and Wed, 14:00-16:00"])
  move(tab, "#1 on Mon 11 Jan 2027", "Tue 12 Jan 2027, 14:00–16:00")
  reword(tab, 1, "IT: Intro, every Mon, Tue and Wed, 14:00-16:00")
  expect_not_to_apply(tab, 1, "the request now asks for the new day too")
  expect listed_for(tab, "IT")[..4]
    == ["Mon 11", "Tue 12", "Wed 13", "Mon 18"].map(day => "{day} Jan 2027 14:00–16:00")
}

test "a request that waits has no session, and its moves follow the hours that are answered" {
  tab = january_tab(["Physics: Optics, Mondays, 2-4"])
  tab.type("Hours of Physics", "Local")
  move(tab, "#1 on Mon 11 Jan 2027", "Tue 12 Jan 2027, 08:00–10:00", later: "Monday")
  go_to(tab, "Requests")
  tab.type("Hours of Physics", "Hours: not set")
  expect listed_for(tab, "Physics") == []
  expect_not_to_apply(tab, 4, "the request isn't settled")

  tab.click("Read #1 as 14:00–16:00")
  expect listed_for(tab, "Physics") == mondays_at("14:00–16:00")
  go_to(tab, "Requests")
  tab.click("Choose the hours of #1 again")
  tab.click("Read #1 as 08:00–10:00")
  expect listed_for(tab, "Physics")
    == ["12 Jan", "19 Jan", "26 Jan", "2 Feb"].map(day => "Tue {day} 2027 08:00–10:00")
}

test "an unclear request still lists its moves" {
  tab = physics_at_noon()
  reword(tab, 2, "Physics: Optics, Mondays")
  expect_not_to_apply(tab, 4, "the request isn't settled")
}

test "a moved session is canceled and restored where it was moved to" {
  tab = january_tab(["Law: 11 January, 14-16"])
  move(tab, "#1 on Mon 11 Jan 2027", "Tue 12 Jan 2027, 08:00–10:00")
  tab.click("Cancel the session of #1 on Tue 12 Jan 2027")
  expect listed_for(tab, "Law") == []
  tab.reload()
  expect tab.is_visible("Canceled on Tir 4 (Tue 12 Jan 2027).")
  tab.click("Restore #1 on Tue 12 Jan 2027")
  expect listed_for(tab, "Law") == ["Tue 12 Jan 2027 08:00–10:00"]
}

test "sixteen moves are folded behind their count, and open to a list"
    with Clock = monday_1_march() {
  tab = tab_with(["Law: Lab, Mondays, 14:00-16:00", "Physics: Optics, Mondays, 15:00-17:00"])
  move(tab, "#2 on Mon 1 Mar 2027", "Wed 3 Mar 2027, 15:00–17:00", later: "Monday")
  go_to(tab, "Requests")
  expect tab.texts(css(".move-count > *")) == ["16 sessions are moved.", "Show each move"]
  expect tab.count(css(".move")) == 0
  tab.click("Each move of #2")
  expect tab.count(css(".move")) == 16 and tab.is_visible("Put all of #2 back")
  tab.click("Each move of #2")
  expect tab.count(css(".move")) == 0
}

test "folded moves say if one doesn't apply, and three aren't folded" {
  tab = physics_at_noon()
  move(tab, "#2 on Mon 18 Jan 2027", "Sun 24 Jan 2027, 08:00–10:00")
  go_to(tab, "Requests")
  set_weekend(tab)
  expect tab.texts(css(".move-count > *"))
    == ["It has 4 moves.", "1 of them doesn't apply.", "Show each move"]
  expect listed_for(tab, "Physics")[1] == "Mon 18 Jan 2027 15:00–17:00"

  go_to(tab, "Requests")
  tab.click("Each move of #2")
  tab.click("Put #2 back on Mon 18 Jan 2027, 15:00–17:00")
  tab.reload()
  expect tab.count(css(".move-count")) == 0 and tab.count(css(".move")) == 3
}
