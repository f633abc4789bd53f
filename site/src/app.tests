import test_tabs { BrowserTab, css, open_tab, wait }
import ./views/helpers { FakeFonts, go_to, paste, tab_with }

test "every screen fits a phone, with the browser's real fonts" with test_tabs {
  set_time_limit(120s)
  tab = open_tab("/")
  tab.resize(390, 800)
  for each_screen in Screen.all {
    go_to(tab, each_screen.label)
    expect not tab.overflows_horizontally(css("html"))
    expect not tab.overflows_horizontally(css("[role=tablist]"))
  }
}

test "today moves on overnight, and requests stay where they were"
    with test_tabs, Fonts = FakeFonts {} {
  tab = tab_with(["Law: Mondays, 14-16"])
  wait(16h)
  expect tab.texts(css(".today span")) == ["ማክሰኞ የካቲት 23፣ 2019", "Tue 2 Mar 2027"]
  expect tab.texts(css(".date-stage .gregorian")) == ["Mon 1 Mar 2027"]
}

test "random use causes no panic" with test_tabs, Fonts = FakeFonts {} {
  set_time_limit(120s)
  open_tab("/").run_random_steps(200)
}

const unread_notice = "Your saved book couldn't be read."

// Returns the damaged text.
fn cut_the_book_in_half(tab: BrowserTab) -> Text {
  saved = tab.stored(:local, "book") else panic("the book was saved")
  damaged = Text(saved.first_bytes(saved.size / 2))
  tab.store(:local, "book", damaged, is_heard: false)
  tab.reload()
  damaged
}

test "a book that can't be read is reported until that's dismissed, and can be downloaded"
    with test_tabs, Fonts = FakeFonts {} {
  expect not open_tab("/", browser: "first visit").is_visible(unread_notice)
  tab = tab_with(["ሕግ፦ ዘወትር ሰኞ፣ 14-16", "Law: 3 March, 14-16", "Art: 4 March, 14-16"])
  damaged = cut_the_book_in_half(tab)
  expect tab.is_visible(unread_notice)
  tab.click("Download the unread text")

  paste(tab, "Law: 5 March, 14-16")
  expect tab.is_visible(unread_notice)
  tab.reload()
  tab.click("Download the unread text")
  expect tab.downloads().map(it => it.text()) == [damaged, damaged]

  tab.click("Dismiss this message")
  expect not tab.is_visible(unread_notice)
  tab.reload()
  expect not tab.is_visible(unread_notice) and tab.is_visible("All (8)")
}

type Damage = cut_short | emptied | out_of_range
type Step = damage(Damage) | paste | reload | dismiss
type Steps = List<Step> where it.size <= 6

test "each loss of the book is reported in every tab, from when it happens until it's dismissed" (
  first: Damage,
  later: Steps,
) with test_tabs, Fonts = FakeFonts {} {
  set_time_limit(120s)
  tab = tab_with(["Law: 3 March, 14-16"])
  other = open_tab("/")
  saved = tab.stored(:local, "book") else panic("the paste was saved")
  var unread: Text? = none
  for step in [Step.damage(first)] + later {
    match step {
      :damage(damage) => {
        unread = match damage {
          :cut_short => Text(saved.first_bytes(saved.size - 1))
          :emptied => Text("")
          :out_of_range => saved.replace(`"from":480`, `"from":4800`)
        }

        tab.store(:local, "book", unread)
      }
      :paste => paste(tab, "Law: 4 March, 14-16")
      :reload => tab.reload()
      :dismiss => if unread.take() is not none { tab.click("Dismiss this message") }
    }

    for each_tab in [tab, other] {
      expect each_tab.is_visible(unread_notice) == (unread is not none)
    }

    if unread is some(text) {
      earlier = other.downloads().size
      other.click("Download the unread text")
      wait(2s)  // Only ten downloads can begin in 1.2 seconds.
      expect other.downloads()[earlier..].any(it => it.text() == text)
    }
  }
}

test "a full disk doesn't cost the unread text, and dismissing it doesn't erase it"
    with test_tabs, Fonts = FakeFonts {} {
  tab = tab_with(["Law: 3 March, 14-16"])
  damaged = cut_the_book_in_half(tab)
  tab.set_storage_full(true)
  paste(tab, "Law: 5 March, 14-16")
  tab.click("Download the unread text")
  expect tab.downloads().map(it => it.text()) == [damaged]
  tab.click("Dismiss this message")
  expect tab.is_visible("The browser has no room to set the unread text aside.")

  tab.set_storage_full(false)
  tab.reload()
  tab.click("Dismiss this message")
  expect tab.stored(:local, "book.aside") == damaged
}

test "a second loss doesn't cost the text of the first" with test_tabs, Fonts = FakeFonts {} {
  tab = tab_with(["Law: 3 March, 14-16"])
  first = cut_the_book_in_half(tab)
  paste(tab, "Law: 4 March, 14-16")
  second = cut_the_book_in_half(tab)
  if each(false, true) { paste(tab, "Law: 5 March, 14-16") }
  tab.click("Download the unread text")
  expect tab.downloads().map(it => it.text()) == [first, second]
  tab.click("Dismiss this message")
  expect tab.stored_keys(:local) == ["book", "book.aside"]
}
