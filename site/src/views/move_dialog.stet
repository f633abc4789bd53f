// Offers every free slot for a session, alone or with the later ones on its weekday.
import icons { Icon }
import widgets/dialog
import ../language/names
import ../listing { words_for }
import ../rules/calendar { Day }
import ../rules/clashes { Session, Slot }
import ../slots { Picked, free_slots, nearest }
import ../state
import ./script { Amharic, spelled }

// A session that has passed has no button.
pub view MoveButton(session: Session, label: Str, on.move: Session, ...button) {
  if session.day < state.today { return }
  <button aria-label={label} on.click={on.move(session)} ...>"Move"</button>
}

pub view MoveDialog(session: Session, on.close) {
  <dialog.Dialog class="move-dialog" aria-label="Move a session" on.close={on.close()}>
    <button class="ghost icon small close" aria-label="Close" on.click={on.close()}>
      <Icon name={icons.x}/>
    </button>
    if state.current.timetable.sessions.has(session) {
      <Offers session={session} on.moved={on.close()}/>
    } else {
      <p role="alert">"This session has changed meanwhile, so nothing was moved."</p>
    }
  </dialog.Dialog>
}

view Offers(session: Session, on.moved) {
  var with_later = false
  var is_taken = false

  live picked = Picked { first: session, with_later: @with_later }
  live in_all = Picked { first: session, with_later: true }.sessions(state.current).size
  live slots = free_slots(state.current, @picked, state.today)

  fn choose(slot: Slot) {
    if state.move_sessions(@picked, slot) { on.moved() } else { @is_taken = true }
  }

  words = words_for(state.current, session)

  <h2>{spelled("Move {words.department} {words.title}")}</h2>
  <p class="now">
    <Amharic text="{words.ethiopian_date}፣ {words.local_hours}"/>
    " · "
    <span class="gregorian">"{words.gregorian_date}, {words.international_hours}"</span>
  </p>
  if @in_all > 1 {
    <div class="segmented" role="group" aria-label="Sessions to move">
      <button aria-pressed={not @with_later} on.click={@with_later = false}>
        "This one alone"
      </button>
      <button aria-pressed={@with_later} on.click={@with_later = true}>
        "With every later {names.weekday_of(session.asked().day).english}"
      </button>
    </div>
    if @with_later {
      <p class="hint">
        "All {@in_all} sessions go to the same weekday and time, each in its own week."
      </p>
    }
  }
  if @is_taken {
    <p class="alert warning" role="alert">"That slot is no longer free, so nothing was moved."</p>
  }
  if nearest(@slots, session.slot()) is some(best) {
    <section class="suggested">
      <h3>"Nearest: " <DayName day={best.day}/></h3>
      <button
        class="primary"
        key="{best.day} {best.span.from}"
        aria-label="Move to the nearest, {in_words(best)}"
        on.click={choose(best)}
      >
        "{names.local_times(best.span)} local · {names.international_hours(best.span)}"
      </button>
    </section>
    for day, that_day in @slots.group_by(it => it.day) {
      <section class="free-day">
        <h3><DayName day={day}/></h3>
        <div class="slots">
          for slot in that_day key slot.span.from {
            <button class="slot" aria-label="Move to {in_words(slot)}" on.click={choose(slot)}>
              <span class="ethiopian">{names.local_hours(slot.span).english}</span>
              <span class="gregorian">{names.international_hours(slot.span)}</span>
            </button>
          }
        </div>
      </section>
    }
  } else {
    <p class="empty">"There's no free slot."</p>
  }
}

fn in_words(slot: Slot) -> Text {
  "{names.full_date(slot.day).english}, {names.international_hours(slot.span)}"
}

view DayName(day: Day) {
  <span class="ethiopian">
    "{names.weekday_of(day).english} {names.ethiopian_date(day).english}"
  </span>
  " · "
  <span class="gregorian">{names.gregorian_date(day)}</span>
}
