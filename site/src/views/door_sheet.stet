// One week's schedule, as it's printed for the door.
import ../language/explain
import ../language/names { Phrase }
import ../listing { Listed, words_for }
import ../plan { Entry }
import ../rules/calendar { Day, weekday }
import ../rules/hours { Counting, Span }
import ../state
import ./day_bar { DayBar, Stretch, percent_at }
import ./script { Amharic, spelled }

pub view DoorSheet(monday: Day) {
  sunday = Day.of(monday + 6) else monday

  <article class="sheet light">
    <header>
      <div>
        <h2>{spelled(state.room.name)}</h2>
        <p><Both phrase={Phrase("Weekly schedule", "ሳምንታዊ ፕሮግራም")}/></p>
      </div>
      <p class="week">
        <Amharic text="{names.ethiopian_date(monday).amharic} – {names.ethiopian_date(sunday).amharic}"/>
        <span class="gregorian">
          "{names.gregorian_date(monday)} – {names.gregorian_date(sunday)}"
        </span>
      </p>
    </header>
    <Ruler/>
    for day in monday..=sunday { <DayRow day={day}/> }
    <WeekClashes monday={monday}/>
    <Unsettled/>
  </article>
}

view Both(phrase: Phrase) {
  <Amharic text={phrase.amharic}/>" · "<span class="gregorian">{spelled(phrase.english)}</span>
}

// The same hours in both counts, above each day's bar.
view Ruler() {
  opening = state.widest_hours
  step = if opening.to - opening.from > 14 * 60 { 2 } else { 1 }

  <div class="ruler">
    <p class="pair"><Amharic text="የኢትዮጵያ ሰዓት"/><span class="gregorian">"International"</span></p>
    <div class="marks">
      for hour in opening.from.ceil_div(60)..=opening.to / 60 {
        if hour % step != 0 { continue }
        <span class="pair mark" style.left="{percent_at(hour * 60, opening)}%">
          <span class="ethiopian">"{Counting.local.hour_at(hour * 60)}"</span>
          <span class="gregorian">{hour.zero_pad(2)}</span>
        </span>
      }
    </div>
  </div>
}

view DayRow(day: Day) {
  live sessions = state.sessions.filter(it => it.day == day)
  live moved_away = state.sessions.filter(it => it.moved_from?.day == day and it.day != day)

  (name, opening) = (names.weekday_of(day), state.room.opening())
  hours = opening.on(weekday(day))

  <section class="day">
    <h3 class="pair">
      <Amharic text="{name.amharic} {names.ethiopian_day(day).amharic}"/>
      <span class="gregorian">"{name.english} {names.gregorian_day(day)}"</span>
    </h3>
    <div class="booked">
      if hours is some(span) { <BarOfDay hours={span} sessions={@sessions}/> }
      if opening.setting_for(weekday(day)) is :own(span) {
        <p class="own-hours"><Both phrase={explain.open_for(span)}/></p>
      }
      for session in @sessions { <SessionLine session={session}/> }
      if hours is none {
        <p class="closed"><Both phrase={Phrase("Closed", "ዝግ")}/></p>
      } else if @sessions.is_empty() {
        <p class="free"><Both phrase={Phrase("Not booked", "አልተያዘም")}/></p>
      }
      for session in @moved_away {
        <p class="moved-away">
          <strong>{spelled("{session.department} {session.title}")}</strong>
          <span class="moved"><Both phrase={explain.moved_to(session.session().slot())}/></span>
        </p>
      }
    </div>
  </section>
}

// It lies under the part of the ruler for which the room is open that day.
view BarOfDay(hours: Span, sessions: [Listed]) {
  left = percent_at(hours.from, state.widest_hours)

  <div style.margin-left="{left}%" style.width="{percent_at(hours.to, state.widest_hours) - left}%">
    <DayBar opening={hours}>
      for session in sessions {
        <Stretch span={session.span} opening={hours} is_clashing={session.is_clashing}/>
      }
    </DayBar>
  </div>
}

view SessionLine(session: Listed) {
  <p class="session">
    <Amharic text={session.local_hours}/>
    <span class="gregorian">{session.international_hours}</span>
    <span class="who">
      <strong>{spelled(session.department)}</strong>
      " {spelled(session.title)} "
      if session.is_clashing { <span class="flag">{spelled("ግጭት · Clash")}</span> }
    </span>
    if session.moved_from is some(asked) {
      <span class="moved">
        <Both phrase={explain.moved_from(asked, session.session().slot())}/>
      </span>
    }
  </p>
}

view WeekClashes(monday: Day) {
  live clashes = state.current.timetable.clashes.filter(it => monday <= it.later.day < monday + 7)

  if @clashes.is_empty() { return }
  <section class="notes week-clashes">
    <h3><Both phrase={Phrase("Clashes", "የሰዓት ግጭቶች")}/></h3>
    <ul>
      for clash in @clashes key clash.id() {
        (first, second) =
          (words_for(state.current, clash.earlier), words_for(state.current, clash.later))
        shared = clash.shared_hours()
        <li>
          <strong>{spelled("{first.department} / {second.department}")}</strong>
          <p>
            <Both
              phrase={Phrase(
                "{first.gregorian_date}, {names.international_hours(shared)}",
                "{first.ethiopian_date}፣ {names.local_hours(shared).amharic}",
              )}
            />
          </p>
        </li>
      }
    </ul>
  </section>
}

view Unsettled() {
  if state.unsettled.is_empty() { return }
  <section class="notes unsettled">
    <h3><Both phrase={Phrase("Unclear requests, not yet booked", "ግልጽ ያልሆኑ ጥያቄዎች")}/></h3>
    <ul>
      for entry in state.unsettled key entry.request.id {
        <li>
          <strong>{spelled(entry.request.text)}</strong><p><Both phrase={why_unsettled(entry)}/></p>
        </li>
      }
    </ul>
  </section>
}

fn why_unsettled(entry: Entry) -> Phrase {
  match entry.outcome {
    :unclear(problem) => explain.summary(problem)
    :read(_, stages) => explain.open_question(stages)
  }
}
