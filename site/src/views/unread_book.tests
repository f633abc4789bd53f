import test_tabs { BrowserTab, open_tab, wait }
import ../fonts { Fonts }
import ./helpers { FakeFonts, paste, tab_with }

with test_tabs, Fonts = FakeFonts {}

const unread_notice = "Your saved book couldn't be read."

// Returns the damaged text.
fn cut_the_book_in_half(tab: BrowserTab) -> Text {
  saved = tab.stored(:local, "book") else panic("the book was saved")
  damaged = Text(saved.first_bytes(saved.size / 2))
  tab.store(:local, "book", damaged, is_heard: false)
  tab.reload()
  damaged
}

test "a book that can't be read is reported until that's dismissed, and can be downloaded" {
  expect not open_tab("/", browser: "first visit").is_visible(unread_notice)
  tab = tab_with(["ሕግ፦ ዘወትር ሰኞ፣ 14-16", "Law: 3 March, 14-16", "Art: 4 March, 14-16"])
  damaged = cut_the_book_in_half(tab)
  expect tab.is_visible(unread_notice)
  tab.click("Download the unread text")

  paste(tab, "Law: 5 March, 14-16")
  expect tab.is_visible(unread_notice)
  tab.reload()
  tab.click("Download the unread text")
  expect tab.downloads().map(it => it.text()) == [damaged, damaged]

  tab.click("Dismiss this message")
  expect not tab.is_visible(unread_notice)
  tab.reload()
  expect not tab.is_visible(unread_notice) and tab.is_visible("All (8)")
}

type Damage = cut_short | emptied | out_of_range
type Step = damage(Damage) | paste | reload | dismiss
type Steps = List<Step> where it.size <= 6

test "each loss of the book is reported in every tab, from when it happens until it's dismissed" (
  first: Damage,
  later: Steps,
) {
  set_time_limit(120s)
  tab = tab_with(["Law: 3 March, 14-16"])
  other = open_tab("/")
  saved = tab.stored(:local, "book") else panic("the paste was saved")
  var unread: Text? = none
  for step in [Step.damage(first)] + later {
    match step {
      :damage(damage) => {
        unread = match damage {
          :cut_short => Text(saved.first_bytes(saved.size - 1))
          :emptied => Text("")
          :out_of_range => saved.replace(`"from":480`, `"from":4800`)
        }

        tab.store(:local, "book", unread)
      }
      :paste => paste(tab, "Law: 4 March, 14-16")
      :reload => tab.reload()
      :dismiss => if unread.take() is not none { tab.click("Dismiss this message") }
    }

    for each_tab in [tab, other] {
      expect each_tab.is_visible(unread_notice) == (unread is not none)
    }

    if unread is some(text) {
      earlier = other.downloads().size
      other.click("Download the unread text")
      wait(2s)  // Only ten downloads can begin in 1.2 seconds.
      expect other.downloads()[earlier..].any(it => it.text() == text)
    }
  }
}

test "a full disk doesn't cost the unread text, and dismissing it doesn't erase it" {
  tab = tab_with(["Law: 3 March, 14-16"])
  damaged = cut_the_book_in_half(tab)
  tab.set_storage_full(true)
  paste(tab, "Law: 5 March, 14-16")
  tab.click("Download the unread text")
  expect tab.downloads().map(it => it.text()) == [damaged]
  tab.click("Dismiss this message")
  expect tab.is_visible("The browser has no room to set the unread text aside.")

  tab.set_storage_full(false)
  tab.reload()
  tab.click("Dismiss this message")
  expect tab.stored(:local, "book.aside") == damaged
}

test "a second loss doesn't cost the text of the first" {
  tab = tab_with(["Law: 3 March, 14-16"])
  first = cut_the_book_in_half(tab)
  paste(tab, "Law: 4 March, 14-16")
  second = cut_the_book_in_half(tab)
  if each(false, true) { paste(tab, "Law: 5 March, 14-16") }
  tab.click("Download the unread text")
  expect tab.downloads().map(it => it.text()) == [first, second]
  tab.click("Dismiss this message")
  expect tab.stored_keys(:local) == ["book", "book.aside"]
}
