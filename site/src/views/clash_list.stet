// Each pair of requests that overlap from today on, with a way to cancel or move either.
import ../language/names
import ../listing { words_for }
import ../rules/calendar { Day }
import ../rules/clashes { Clash, Session }
import ../state
import ./day_bar { DayBar, Stretch }
import ./move_dialog { MoveButton }
import ./script { Amharic, spelled }

const pairs_at_a_time = 6

pub view ClashList(on.move: Session) {
  var limit = pairs_at_a_time

  live pairs = state.clashes_by_pair.keys()

  if @pairs.is_empty() { return }
  <ul class="clashes" tabindex="-1" aria-label="Clashes">
    for pair in @pairs[..min(@limit, @pairs.size)] key "{pair.0} {pair.1}" {
      clashes = state.clashes_by_pair.get(pair) else continue
      <ClashCard clashes={clashes} on.move={on.move(value)}/>
    }
  </ul>
  if @pairs.size > @limit {
    <button on.click={@limit *= 2}>"Show more clashes ({@pairs.size - @limit} left)"</button>
  }
}

view ClashCard(clashes: [Clash], on.move: Session) {
  var is_open = false

  first = clashes.first() else return
  last = clashes[clashes.size - 1]
  (one, other) = (first.earlier.request, first.later.request)

  <li class="clash card panel">
    <h2>
      <span class="badge danger">"Clash on {clashes.size.with_noun("day", "days")}"</span>
      <Dates first={first.earlier.day} last={last.earlier.day}/>
    </h2>
    <Side sessions={clashes.map(it => it.side(one))} on.move={on.move(value)}/>
    <Side sessions={clashes.map(it => it.side(other))} on.move={on.move(value)}/>
    if clashes.size > 1 {
      <button
        class="link opener"
        aria-label="Each day of #{one} and #{other}"
        aria-expanded={@is_open}
        on.click={@is_open = not @is_open}
      >
        if @is_open { "Hide each day" } else { "Show each day" }
      </button>
      if @is_open {
        for clash in clashes key clash.earlier.day {
          <section class="clash-day">
            <h3><Dates first={clash.earlier.day} last={clash.earlier.day}/></h3>
            <Side sessions={[clash.side(one)]} on.move={on.move(value)}/>
            <Side sessions={[clash.side(other)]} on.move={on.move(value)}/>
          </section>
        }
      }
    }
  </li>
}

view Dates(first: Day, last: Day) {
  days: List<Day> = if first == last { [first] } else { [first, last] }

  <Amharic text={days.map(day => names.full_date(day).amharic).join(" – ")}/>
  <span class="gregorian">{days.map(day => names.full_date(day).english).join(" – ")}</span>
}

// One request's part in a clash. The hours, and a move, are those of its first session.
view Side(sessions: [Session], on.move: Session) {
  first = sessions.first() else return
  words = words_for(state.current, first)
  when = if sessions.size == 1 { words.gregorian_date } else { "all {sessions.size} days" }

  <div class="side">
    <p class="who"><strong>{spelled(words.department)}</strong>" {spelled(words.title)}"</p>
    <p class="when">
      <Amharic text={words.local_hours}/>
      " · "
      <span class="gregorian">{words.international_hours}</span>
    </p>
    <div class="side-buttons">
      <MoveButton
        class="small"
        session={first}
        label="Move #{first.request} from {words.gregorian_date}"
        on.move={on.move(value)}
      />
      <button
        class="small"
        aria-label="Cancel #{first.request} on {when}"
        on.click={state.cancel_sessions(sessions)}
      >
        if sessions.size == 1 { "Cancel this day" } else { "Cancel {when}" }
      </button>
    </div>
    <div class="bar">
      <DayBar opening={state.widest_hours}>
        <Stretch span={first.span} opening={state.widest_hours} is_clashing={true}/>
      </DayBar>
    </div>
  </div>
}
