// The room's name, opening hours and end of term.
import time
import widgets/dialog
import ../book { Room }
import ../language/names
import ../rules/calendar { Weekday, gregorian }
import ../rules/hours { Minute, Span }
import ../rules/opening { WeekendHours }
import ../state

pub view RoomCard() {
  var is_editing = false

  <section class="card panel room">
    <h2>{state.room.name}</h2>
    <p><span class="hint">"Open"</span><OpenHours span={state.room.weekday_hours}/></p>
    <WeekendLine day={:saturday} setting={state.room.saturday}/>
    <WeekendLine day={:sunday} setting={state.room.sunday}/>
    <p>
      <span class="hint">"Term ends"</span>
      <span class="ethiopian">{names.ethiopian_date(state.room.term_end).english}</span>
      " · "
      <span class="gregorian">{names.gregorian_date(state.room.term_end)}</span>
    </p>
    <button on.click={@is_editing = true}>"Room settings"</button>
  </section>
  if @is_editing { <RoomDialog on.close={@is_editing = false}/> }
}

view OpenHours(span: Span) {
  <span class="ethiopian">"{names.local_times(span)} local"</span>
  " · "
  <span class="gregorian">{names.international_hours(span)}</span>
}

view WeekendLine(day: Weekday, setting: WeekendHours) {
  if setting == :as_weekdays { return }
  <p class="weekend">
    <span class="hint">{names.weekday(day).english}</span>
    if setting is :own(span) { <OpenHours span={span}/> } else { <span>"Closed"</span> }
  </p>
}

table WeekendChoice | label: Str {
  as_weekdays       | "Same as weekdays"
  own               | "Its own hours"
  closed            | "Closed"
}

// A weekend day as the dialog has it. Its times count only if it has its own hours.
data WeekendDraft { choice: WeekendChoice, opens: Minute, closes: Minute }

fn draft_of(setting: WeekendHours, weekdays: Span) -> WeekendDraft {
  (choice, span) = match setting {
    :as_weekdays => (WeekendChoice.as_weekdays, weekdays)
    :own(hours) => (WeekendChoice.own, hours)
    :closed => (WeekendChoice.closed, weekdays)
  }

  WeekendDraft { choice, opens: span.from, closes: span.to }
}

// Returns none if it doesn't close after it opens.
fn WeekendDraft.setting(self) -> WeekendHours? {
  match @choice {
    :as_weekdays => :as_weekdays
    :own if @opens < @closes => :own(Span { from: @opens, to: @closes })
    :own => none
    :closed => :closed
  }
}

view WeekendFields(day: Str, edit draft: WeekendDraft) {
  <label>
    {day}
    <select value={edit @draft.choice}>
      for choice in WeekendChoice.all { <option value={choice.name}>{choice.label}</option> }
    </select>
  </label>
  if @draft.choice == :own {
    <div class="times">
      <TimeField label="{day} opens" minute={edit @draft.opens}/>
      <TimeField label="{day} closes" minute={edit @draft.closes}/>
    </div>
  }
  if @draft.setting() is none {
    <p class="danger" role="alert">"On {day}, the room has to close after it opens."</p>
  }
}

view RoomDialog(on.close) {
  var name = state.room.name
  var opens: Minute = state.room.weekday_hours.from
  var closes: Minute = state.room.weekday_hours.to
  var saturday = draft_of(state.room.saturday, state.room.weekday_hours)
  var sunday = draft_of(state.room.sunday, state.room.weekday_hours)
  var term_end: time.Date? = gregorian(state.room.term_end)
  var is_asking = false

  live changed = room_of(@name, @opens, @closes, @saturday, @sunday, @term_end)

  fn submit() {
    room = @changed else return
    is_quiet = state.gaining_from(room.term_end).is_empty() and state.let_in_by(room).is_empty()
    if is_quiet { save([]) } else { @is_asking = true }
  }

  fn save(running_on: [Int]) {
    if state.set_room(@changed else return, running_on) { on.close() }
  }

  <dialog.Dialog class="room-dialog" aria-label="Settings of the room" on.close={on.close()}>
    <form on.submit={submit()}>
      <h2>"Room settings"</h2>
      <label>"Name on the door" <input required maxlength="60" value={edit @name}/></label>
      <fieldset class="times">
        <legend>"Weekdays"</legend>
        <TimeField label="Opens" minute={edit @opens}/>
        <TimeField label="Closes" minute={edit @closes}/>
      </fieldset>
      if @opens >= @closes {
        <p class="danger" role="alert">"The room has to close after it opens."</p>
      }
      <WeekendFields day="Saturday" draft={edit @saturday}/>
      <WeekendFields day="Sunday" draft={edit @sunday}/>
      <label>"Term ends" <input type="date" required value={edit @term_end}/></label>
      <p class="hint">
        if @term_end is some(date) { "That's {names.ethiopian_date(date.day_number()).english}. " }
        "A repeat that gives no end runs until then."
      </p>
      <footer>
        <button type="button" on.click={on.close()}>"Cancel"</button>
        <button class="primary" disabled={@changed is none}>"Save"</button>
      </footer>
    </form>
  </dialog.Dialog>
  if @is_asking and @changed is some(room) {
    <TermQuestion room={room} on.answer={save(value)} on.close={@is_asking = false}/>
  }
}

// The answer is the ids of the requests that may run on.
view TermQuestion(room: Room, on.answer: List<Int>, on.close) {
  live gaining = state.gaining_from(room.term_end)
  live let_in = state.let_in_by(room)

  new_end = room.term_end
  count = (@gaining.size + @let_in.size).with_noun("repeat", "repeats")
  (old_date, new_date) =
    (names.short_date_in_both(state.room.term_end), names.short_date_in_both(new_end))
  is_later = new_end > state.room.term_end

  <dialog.AlertDialog aria-label="Repeats with no end" on.close={on.close()}>
    if is_later {
      <h2>"This would lengthen {count} with no end"</h2>
      <p>
        "Run on to {new_date}, or keep the old end of {old_date}? The term's end moves either way."
      </p>
    } else {
      <h2>"This would book {count} with no end"</h2>
      if not @gaining.is_empty() {
        <p>"A repeat can't run for over a year, to {old_date}, but can run on to {new_date}."</p>
      }
      if not @let_in.is_empty() {
        <p>
          "A day's opening hours hold up a repeat that runs to {old_date}, but it can run on to {new_date}."
        </p>
      }
    }
    <footer>
      <button type="button" autofocus on.click={on.close()}>"Back"</button>
      if is_later {
        <button type="button" on.click={on.answer([])}>"Keep the old end"</button>
      }
      <button type="button" on.click={on.answer(@gaining + @let_in)}>"Run on"</button>
    </footer>
  </dialog.AlertDialog>
}

fn room_of(
  name: Str,
  opens: Minute,
  closes: Minute,
  saturday: WeekendDraft,
  sunday: WeekendDraft,
  term_end: time.Date?,
) -> Room? {
  if name.is_blank() or opens >= closes { return none }
  Room {
    name: name.trim(),
    weekday_hours: Span { from: opens, to: closes },
    term_end: (try term_end).day_number(),
    saturday: try saturday.setting(),
    sunday: try sunday.setting(),
  }
}

view TimeField(label: Str, edit minute: Minute) {
  <label>
    {label}
    <select value={edit @minute}>
      for choice in 0..=24 * 60 by 30 {
        <option value="{choice}">
          "{names.international_time(choice)} ({names.local_time(choice)} {names.part_of_day(choice).english})"
        </option>
      }
    </select>
  </label>
}
