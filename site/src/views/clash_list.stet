// Each pair of sessions that overlap, with a way to cancel either.
import ../language/names
import ../listing { Listed, listed }
import ../rules/clashes { Clash }
import ../state
import ./day_bar { DayBar, Stretch }
import ./script { Amharic, spelled }

const clashes_at_a_time = 6

pub view ClashList() {
  var limit = clashes_at_a_time

  clashes = state.current.timetable.clashes

  if clashes.is_empty() { return }
  <ul class="clashes" tabindex="-1" aria-label="Clashes">
    for clash in clashes[..min(@limit, clashes.size)] key clash.id() { <ClashCard clash={clash}/> }
  </ul>
  if clashes.size > @limit {
    <button on.click={@limit *= 2}>"Show more clashes ({clashes.size - @limit} left)"</button>
  }
}

view ClashCard(clash: Clash) {
  date = names.full_date(clash.earlier.day)

  <li class="clash card panel">
    <h2>
      <span class="badge danger">"Clash"</span>
      <Amharic text={date.amharic}/>
      <span class="gregorian">{date.english}</span>
    </h2>
    <Side session={listed(state.current, clash.earlier, true)}/>
    <Side session={listed(state.current, clash.later, true)}/>
  </li>
}

view Side(session: Listed) {
  <div class="side">
    <p class="who"><strong>{spelled(session.department)}</strong>" {spelled(session.title)}"</p>
    <p class="when">
      <Amharic text={session.local_hours}/>
      " · "
      <span class="gregorian">{session.international_hours}</span>
    </p>
    <button
      class="small"
      aria-label="Cancel #{session.request} on {session.gregorian_date}"
      on.click={state.cancel_session(session.request, session.day)}
    >
      "Cancel this day"
    </button>
    <div class="bar">
      <DayBar opening={state.room.opening}>
        <Stretch span={session.span} opening={state.room.opening} is_clashing={true}/>
      </DayBar>
    </div>
  </div>
}
