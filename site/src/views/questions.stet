// The choices that only the attendant can make.
import ../language/explain
import ../language/names
import ../plan { Entry }
import ../rules/dates { DateReading }
import ../rules/hours_stage { HoursReading }
import ../rules/stages { Stages }
import ../state
import ./day_bar { DayBar, Stretch }
import ./script { spelled }

pub view Questions(entry: Entry, stages: Stages) {
  if stages.dates is :ask(options, doubt) {
    <Question text={explain.date_question(doubt, entry.department)}>
      for option in options key option.system {
        <DateOption id={entry.request.id} option={option}/>
      }
    </Question>
  }
  if stages.hours is :ask(options, question) {
    <Question text={explain.hours_question(question)}>
      for option in options key option.meaning.from {
        <HoursOption id={entry.request.id} option={option}/>
      }
    </Question>
  }
}

view DateOption(id: Int, option: DateReading) {
  (system, day, last) =
    (names.calendar_name(option.system), option.meaning.first, option.meaning.last)

  <button
    class="option"
    aria-label="Read #{id} as {system}, {names.gregorian_date(day)}"
    on.click={state.answer_dates(id, option.meaning)}
  >
    <small>"{system} calendar"</small>
    <strong class="ethiopian">{names.ethiopian_date(day).english}</strong>
    <strong class="gregorian">{names.full_date(day).english}</strong>
    if last != day { <small>"until {names.short_date_in_both(last)}"</small> }
  </button>
}

view HoursOption(id: Int, option: HoursReading) {
  hours = names.international_hours(option.meaning)

  <button
    class="option"
    aria-label="Read #{id} as {hours}"
    on.click={state.answer_hours(id, option.meaning)}
  >
    <small>"{names.counting_name(option.system)} hours"</small>
    <strong class="ethiopian">{names.local_hours(option.meaning).english}</strong>
    <strong class="gregorian">{hours}</strong>
    <DayBar opening={state.widest_hours}>
      <Stretch span={option.meaning} opening={state.widest_hours}/>
    </DayBar>
  </button>
}

view Question(text: Str, children: view()) {
  <div class="question">
    <p>{spelled(text)}</p>
    <div class="options">children()</div>
  </div>
}
