import test_tabs { css, open_tab, wait }
import ./views/helpers { FakeFonts, go_to, tab_with }

test "every screen fits a phone, with the browser's real fonts" with test_tabs {
  set_time_limit(120s)
  tab = open_tab("/")
  tab.resize(390, 800)
  for each_screen in Screen.all {
    go_to(tab, each_screen.label)
    expect not tab.overflows_horizontally(css("html"))
    expect not tab.overflows_horizontally(css("[role=tablist]"))
  }
}

test "today moves on overnight, and requests stay where they were"
    with test_tabs, Fonts = FakeFonts {} {
  tab = tab_with(["Law: Mondays, 14-16"])
  wait(16h)
  expect tab.texts(css(".today span")) == ["ማክሰኞ የካቲት 23፣ 2019", "Tue 2 Mar 2027"]
  expect tab.texts(css(".date-stage .gregorian")) == ["Mon 1 Mar 2027"]
}

test "random use causes no panic" with test_tabs, Fonts = FakeFonts {} {
  set_time_limit(120s)
  open_tab("/").run_random_steps(200)
}
