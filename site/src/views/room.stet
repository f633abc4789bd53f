// The room's name, opening hours and end of term.
import time
import widgets/dialog
import ../book { Room }
import ../language/names
import ../rules/calendar { Day, gregorian }
import ../rules/hours { Minute, Span }
import ../state

pub view RoomCard() {
  var is_editing = false

  <section class="card panel room">
    <h2>{state.room.name}</h2>
    <p>
      <span class="hint">"Open"</span>
      <span class="ethiopian">"{names.local_times(state.room.opening)} local"</span>
      " · "
      <span class="gregorian">{names.international_hours(state.room.opening)}</span>
    </p>
    <p>
      <span class="hint">"Term ends"</span>
      <span class="ethiopian">{names.ethiopian_date(state.room.term_end).english}</span>
      " · "
      <span class="gregorian">{names.gregorian_date(state.room.term_end)}</span>
    </p>
    <button on.click={@is_editing = true}>"Room settings"</button>
  </section>
  if @is_editing { <RoomDialog on.close={@is_editing = false}/> }
}

view RoomDialog(on.close) {
  var name = state.room.name
  var opens: Minute = state.room.opening.from
  var closes: Minute = state.room.opening.to
  var term_end: time.Date? = gregorian(state.room.term_end)
  var is_asking = false

  live changed = room_of(@name, @opens, @closes, @term_end)

  fn submit() {
    room = @changed else return
    if state.gaining_from(room.term_end).is_empty() { save([]) } else { @is_asking = true }
  }

  fn save(running_on: [Int]) {
    if state.set_room(@changed else return, running_on) { on.close() }
  }

  <dialog.Dialog aria-label="Settings of the room" on.close={on.close()}>
    <form on.submit={submit()}>
      <h2>"Room settings"</h2>
      <label>"Name on the door" <input required maxlength="60" value={edit @name}/></label>
      <TimeField label="Opens" minute={edit @opens}/>
      <TimeField label="Closes" minute={edit @closes}/>
      if @opens >= @closes {
        <p class="danger" role="alert">"The room has to close after it opens."</p>
      }
      <label>"Term ends" <input type="date" required value={edit @term_end}/></label>
      <p class="hint">
        if @term_end is some(date) { "That's {names.ethiopian_date(date.day_number()).english}. " }
        "A repeat that gives no end runs until then."
      </p>
      <footer>
        <button type="button" on.click={on.close()}>"Cancel"</button>
        <button class="primary" disabled={@changed is none}>"Save"</button>
      </footer>
    </form>
  </dialog.Dialog>
  if @is_asking and @changed is some(room) {
    <TermQuestion new_end={room.term_end} on.answer={save(value)} on.close={@is_asking = false}/>
  }
}

fn in_both_calendars(day: Day) -> Text {
  "{names.ethiopian_date(day).english} ({names.gregorian_date(day)})"
}

// The answer is the ids of the requests that may run on.
view TermQuestion(new_end: Day, on.answer: List<Int>, on.close) {
  live gaining = state.gaining_from(new_end)

  count = @gaining.size.with_noun("repeat", "repeats")
  (old_date, new_date) = (in_both_calendars(state.room.term_end), in_both_calendars(new_end))
  is_later = new_end > state.room.term_end

  <dialog.AlertDialog aria-label="Repeats with no end" on.close={on.close()}>
    if is_later {
      <h2>"This would lengthen {count} with no end"</h2>
      <p>
        "Run on to {new_date}, or keep the old end of {old_date}? The term's end moves either way."
      </p>
    } else {
      <h2>"This would book {count} with no end"</h2>
      <p>"A repeat can't run for over a year, to {old_date}, but can run on to {new_date}."</p>
    }
    <footer>
      <button type="button" autofocus on.click={on.close()}>"Back"</button>
      if is_later {
        <button type="button" on.click={on.answer([])}>"Keep the old end"</button>
      }
      <button type="button" on.click={on.answer(@gaining)}>"Run on"</button>
    </footer>
  </dialog.AlertDialog>
}

fn room_of(name: Str, opens: Minute, closes: Minute, term_end: time.Date?) -> Room? {
  if name.is_blank() or opens >= closes { return none }
  Room {
    name: name.trim(),
    opening: Span { from: opens, to: closes },
    term_end: (try term_end).day_number(),
  }
}

view TimeField(label: Str, edit minute: Minute) {
  <label>
    {label}
    <select value={edit @minute}>
      for choice in 0..=24 * 60 by 30 {
        <option value="{choice}">
          "{names.international_time(choice)} ({names.local_time(choice)} {names.part_of_day(choice).english})"
        </option>
      }
    </select>
  </label>
}
