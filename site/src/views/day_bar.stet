// Draws hours as a stretch of the room's day.
import ../rules/hours { Minute, Span }

// How far through the opening hours a minute is, from 0 to 100.
pub fn percent_at(minute: Minute, opening: Span) -> F64 {
  100.0 * F64(minute - opening.from) / F64(opening.to - opening.from)
}

pub view DayBar(opening: Span, children: view()) {
  <span class="day-bar" aria-hidden="true">
    for hour in opening.from / 60 + 1..opening.to.ceil_div(60) {
      <span class="tick" style.left="{percent_at(hour * 60, opening)}%"></span>
    }
    children()
  </span>
}

pub view Stretch(span: Span, opening: Span, is_clashing: Bool = false) {
  left = percent_at(span.from, opening)

  <span
    class="stretch"
    class.clashing={is_clashing}
    style.left="{left}%"
    style.width="{percent_at(span.to, opening) - left}%"
  ></span>
}
