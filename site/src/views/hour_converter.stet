// A dial of the whole day, on which the sun points at an hour in both counts.
import math { tau }
import ../language/names
import ../rules/hours { Counting, Minute }
import ./script { Amharic }

const minutes_in_a_day = 24 * 60
const step = 15

var minute: Minute = 8 * 60

// Midnight is at the bottom, so the sun rises on the left.
fn point_at(at: Minute, radius: F64) -> (F64, F64) {
  angle = tau * F64(at) / F64(minutes_in_a_day)
  (-radius * angle.sin(), radius * angle.cos())
}

fn follow_pointer(event: PointerEvent) {
  turns = (event.width / 2.0 - event.x).atan2(event.y - event.height / 2.0) / tau
  steps = (turns * F64(minutes_in_a_day / step)).round().to_int() else return
  @minute = (steps * step).floor_mod(minutes_in_a_day)
}

pub view HourConverter() {
  <section class="card panel">
    <h2>"Hours from dawn"</h2>
    <Dial/>
    <p class="readout">
      <Amharic text="{names.part_of_day(@minute).amharic} {names.local_time(@minute)}"/>
      " = "
      <span class="gregorian">{names.international_time(@minute)}</span>
    </p>
    <input
      type="range"
      aria-label="Time of day"
      aria-valuetext={names.international_time(@minute)}
      min="0"
      max={minutes_in_a_day - step}
      step={step}
      value={edit @minute}
    />
    <p class="hint">
      "Drag the sun. The outer ring is the local count, which starts over at dawn and at dusk."
    </p>
  </section>
}

view Dial() {
  var is_dragging = false

  (sun_x, sun_y) = point_at(@minute, 142.0)

  <svg
    class="dial"
    viewBox="-160 -160 320 320"
    role="img"
    aria-label="A dial of the day's hours"
    on.pointerdown={
      @is_dragging = true
      follow_pointer(event)
    }
    on.pointermove={if @is_dragging { follow_pointer(event) }}
    on.pointerup={@is_dragging = false}
    on.pointercancel={@is_dragging = false}
  >
    <circle class="orbit" r="142"/>
    <path class="daylight" d="M -126 0 A 126 126 0 0 1 126 0 Z"/>
    <path class="darkness" d="M -126 0 A 126 126 0 0 0 126 0 Z"/>
    <circle class="orbit" r="96"/>
    <line class="hand" x2={sun_x} y2={sun_y}/>
    <circle class="hub" r="5"/>
    for hour in 0..24 { <HourLabels hour={hour}/> }
    <circle class="sun" class.moon={not 6 * 60 <= @minute < 18 * 60} cx={sun_x} cy={sun_y} r="11"/>
  </svg>
}

view HourLabels(hour: Int) {
  (outer_x, outer_y) = point_at(hour * 60, 111.0)
  (inner_x, inner_y) = point_at(hour * 60, 83.0)

  <text class="outer ethiopian" x={outer_x} y={outer_y}>"{Counting.local.hour_at(hour * 60)}"</text>
  <text class="inner gregorian" x={inner_x} y={inner_y}>{hour.zero_pad(2)}</text>
}
