// The room's name, opening hours and end of term.
import time
import widgets/dialog
import ../book { Room }
import ../language/names
import ../rules/calendar { gregorian }
import ../rules/hours { Minute, Span }
import ../state

pub view RoomCard() {
  var is_editing = false

  <section class="card panel room">
    <h2>{state.room.name}</h2>
    <p>
      <span class="hint">"Open"</span>
      <span class="ethiopian">"{names.local_times(state.room.opening)} local"</span>
      " · "
      <span class="gregorian">{names.international_hours(state.room.opening)}</span>
    </p>
    <p>
      <span class="hint">"Term ends"</span>
      <span class="ethiopian">{names.ethiopian_date(state.room.term_end).english}</span>
      " · "
      <span class="gregorian">{names.gregorian_date(state.room.term_end)}</span>
    </p>
    <button on.click={@is_editing = true}>"Room settings"</button>
  </section>
  if @is_editing { <RoomDialog on.close={@is_editing = false}/> }
}

view RoomDialog(on.close) {
  var name = state.room.name
  var opens: Minute = state.room.opening.from
  var closes: Minute = state.room.opening.to
  var term_end: time.Date? = gregorian(state.room.term_end)

  live changed = room_of(@name, @opens, @closes, @term_end)

  fn save() {
    state.set_room(@changed else return)
    on.close()
  }

  <dialog.Dialog aria-label="Settings of the room" on.close={on.close()}>
    <form on.submit={save()}>
      <h2>"Room settings"</h2>
      <label>"Name on the door" <input required maxlength="60" value={edit @name}/></label>
      <TimeField label="Opens" minute={edit @opens}/>
      <TimeField label="Closes" minute={edit @closes}/>
      if @opens >= @closes {
        <p class="danger" role="alert">"The room has to close after it opens."</p>
      }
      <label>"Term ends" <input type="date" required value={edit @term_end}/></label>
      <p class="hint">
        if @term_end is some(date) { "That's {names.ethiopian_date(date.day_number()).english}. " }
        "A repeat that gives no end runs until then."
      </p>
      <footer>
        <button type="button" on.click={on.close()}>"Cancel"</button>
        <button class="primary" disabled={@changed is none}>"Save"</button>
      </footer>
    </form>
  </dialog.Dialog>
}

fn room_of(name: Str, opens: Minute, closes: Minute, term_end: time.Date?) -> Room? {
  if name.is_blank() or opens >= closes { return none }
  Room {
    name: name.trim(),
    opening: Span { from: opens, to: closes },
    term_end: (try term_end).day_number(),
  }
}

view TimeField(label: Str, edit minute: Minute) {
  <label>
    {label}
    <select value={edit @minute}>
      for choice in 0..=24 * 60 by 30 {
        <option value="{choice}">
          "{names.international_time(choice)} ({names.local_time(choice)} {names.part_of_day(choice).english})"
        </option>
      }
    </select>
  </label>
}
