// Converts one date either way, and shows its Ethiopian month with the Gregorian dates beside it.
import icons { Icon }
import ../language/names
import ../rules/calendar {
  Calendar, Day, EthiopianMonth, EthiopianYear, Weekday, days_in_month, days_since_monday,
  ethiopian, gregorian,
}
import ../state
import ./script { Amharic }

var picked = state.today

live date = ethiopian(@picked)

// Moving from the 30th into Pagume lands on its last day.
fn pick(year: Int, month: EthiopianMonth, day: Int) {
  known_year = EthiopianYear.of(year) else return
  @picked =
    Calendar.ethiopian.day_of(year, month, min(day, days_in_month(known_year, month))) else return
}

fn step_month(step: Int) {
  months = @date.year * 13 + @date.month - 1 + step
  pick(months.floor_div(13), months.floor_mod(13) + 1, @date.day)
}

pub view DateConverter() {
  <section class="card panel">
    <h2>"Thirteen months"</h2>
    <DateFields/>
    <div class="month-name">
      <button class="ghost icon" aria-label="Previous month" on.click={step_month(-1)}>
        <Icon name={icons.chevron_left}/>
      </button>
      <h3><Amharic text="{names.ethiopian_month(@date.month).amharic} {@date.year}"/></h3>
      <button class="ghost icon" aria-label="Next month" on.click={step_month(1)}>
        <Icon name={icons.chevron_right}/>
      </button>
    </div>
    <Month/>
    <p class="hint">
      "Twelve months have 30 days each, and in {@date.year} Pagume has {days_in_month(@date.year, 13)}. A dot marks a day with sessions."
    </p>
  </section>
}

view DateFields() {
  <div class="fields">
    <label>
      "Month"
      <select value={@date.month} on.change={pick(@date.year, value, @date.day)}>
        for month in 1..=13 {
          <option value="{month}">{names.ethiopian_month(month).english}</option>
        }
      </select>
    </label>
    <label>
      "Day"
      <select value={@date.day} on.change={pick(@date.year, @date.month, value)}>
        for day in 1..=days_in_month(@date.year, @date.month) {
          <option value="{day}">"{day}"</option>
        }
      </select>
    </label>
    <label>
      "Year"
      <input type="number" value={@date.year} on.change={pick(value, @date.month, @date.day)}/>
    </label>
    <label>
      "Gregorian"
      <input type="date" value={gregorian(@picked)} on.change={@picked = value.day_number()}/>
    </label>
  </div>
}

view Month() {
  live days = List
    .filled_by(30, at => at + 1)
    .filter_map(day => Calendar.ethiopian.day_of(@date.year, @date.month, day))
  live booked = Set.of(state.sessions.map(it => it.day))

  <div class="month">
    for weekday in Weekday.all {
      <span class="weekday">{names.weekday(weekday).english.first_chars(3)}</span>
    }
    for day in @days { <DayButton day={day} is_booked={@booked.has(day)}/> }
  </div>
}

view DayButton(day: Day, is_booked: Bool) {
  <button
    class="plain cell"
    class.booked={is_booked}
    style.grid-column-start="{days_since_monday(day) + 1}"
    aria-label="{names.ethiopian_day(day).english}, {names.gregorian_day(day)}"
    aria-pressed={day == @picked}
    on.click={@picked = day}
  >
    <strong class="ethiopian">"{ethiopian(day).day}"</strong>
    <small class="gregorian">{names.gregorian_day(day)}</small>
  </button>
}
