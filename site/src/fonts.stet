import browser

pub port Fonts {
  can_draw_geez() -> Bool
}

pub data BrowserFonts {}

pub BrowserFonts is Fonts {
  // One of these letters is much wider than the other, unless both are the same empty box.
  fn can_draw_geez(self) -> Bool {
    if not window.supports("OffscreenCanvas") { return true }
    pen = OffscreenCanvas(1, 1).get_context("2d") else return true
    pen.measure_text("ጨ").width != pen.measure_text("ነ").width
  }
}
