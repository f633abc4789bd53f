import test_tabs { css }
import ./helpers { FakeFonts, tab_with }

test "Amharic can be spelled in Latin letters, and stays so" with test_tabs, Fonts = FakeFonts {} {
  tab = tab_with(["ሕግ፦ መጋቢት 1፣ ጠዋት 2-4"])
  expect tab.texts(css(".line")) == ["ሕግ፦ መጋቢት 1፣ ጠዋት 2-4"]
  tab.type("Script for Amharic", "Amharic in Latin letters")
  tab.reload()
  expect tab.texts(css(".line")) == ["hig: megabit 1, tewat 2-4"]
}

test "a computer with no Ge'ez font begins with Latin letters"
    with test_tabs, Fonts = FakeFonts { has_geez: false } {
  expect tab_with([]).value("Script for Amharic") == "latin"
}
