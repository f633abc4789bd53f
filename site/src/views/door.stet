// The screen that picks a week and prints its sheet.
import icons { Icon }
import ../rules/calendar { Day, monday_of }
import ../state
import ./door_sheet { DoorSheet }

// While this is none, the sheet follows today's date.
var chosen_monday: Day? = none

live monday = @chosen_monday else monday_of(state.today)

pub view Door() {
  live next_booked = state.sessions.first_where(it => it.day >= @monday)?.day

  <div class="door">
    <div class="row no-print">
      <button
        class="icon"
        aria-label="Previous week"
        on.click={@chosen_monday = Day.of(@monday - 7)}
      >
        <Icon name={icons.chevron_left}/>
      </button>
      <button disabled={@monday == monday_of(state.today)} on.click={@chosen_monday = none}>
        "This week"
      </button>
      <button class="icon" aria-label="Next week" on.click={@chosen_monday = Day.of(@monday + 7)}>
        <Icon name={icons.chevron_right}/>
      </button>
      if @next_booked is some(day) and day >= @monday + 7 {
        <button class="link" on.click={@chosen_monday = monday_of(day)}>
          "Skip to the next session"
        </button>
      }
      <button class="primary end" on.click={Window.print()}>
        <Icon name={icons.printer}/>"Print"
      </button>
    </div>
    <DoorSheet monday={@monday}/>
  </div>
}
