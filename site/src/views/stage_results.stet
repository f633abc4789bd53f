// What the three stages made of a request, side by side.
import ../language/names
import ../plan { Entry }
import ../rules/calendar { Day }
import ../rules/decision { Reason }
import ../rules/hours_stage { HoursDecision }
import ../rules/repeat_stage { Repeat }
import ../rules/stages { Stages, Wanted }
import ../state

pub view StageResults(entry: Entry, wanted: Wanted, stages: Stages) {
  id = entry.request.id

  <dl class="stages">
    <DateResult id={id} stages={stages} is_written={wanted.dates.first is not none}/>
    <HoursResult id={id} decided={stages.hours}/>
    <RepeatResult repeat={wanted.repeat} days={stages.days} is_at_kept_end={entry.is_at_kept_end}/>
  </dl>
}

table reason_text(reason: Reason) -> Str {
  :only_reading => "as written"
  :convention   => "by convention"
  :only_fit     => "by opening hours"
  :answer       => "as you chose"
}

view DateResult(id: Int, stages: Stages, is_written: Bool) {
  <div class="date-stage">
    <dt>"Date"</dt>
    if stages.dates is :settled(reading, reason) and stages.days.first() is some(day) {
      <dd class="ethiopian">{names.ethiopian_date(day).english}</dd>
      <dd class="gregorian">{names.full_date(day).english}</dd>
      <dd class="how">
        if is_written {
          "{names.calendar_name(reading.system)}, {reason_text(reason)}"
        } else {
          "Counted from when it was pasted"
        }
        if reason == :answer { <ChangeDate id={id}/> }
      </dd>
    } else {
      <dd class="waiting">"Waiting for you"</dd>
    }
  </div>
}

pub view ChangeDate(id: Int) {
  <button
    class="link"
    aria-label="Choose the date of #{id} again"
    on.click={state.answer_dates(id, none)}
  >
    "Change"
  </button>
}

view HoursResult(id: Int, decided: HoursDecision) {
  <div class="hours-stage">
    <dt>"Hours"</dt>
    if decided is :settled(reading, reason) {
      <dd class="ethiopian">{names.local_hours(reading.meaning).english}</dd>
      <dd class="gregorian">{names.international_hours(reading.meaning)}</dd>
      <dd class="how">
        "{names.counting_name(reading.system)}, {reason_text(reason)}"
        if reason == :answer {
          <button
            class="link"
            aria-label="Choose the hours of #{id} again"
            on.click={state.answer_hours(id, none)}
          >
            "Change"
          </button>
        }
      </dd>
    } else {
      <dd class="waiting">"Waiting for you"</dd>
    }
  </div>
}

view RepeatResult(repeat: Repeat?, days: [Day], is_at_kept_end: Bool) {
  <div class="repeat-stage">
    <dt>"Repeat"</dt>
    match (repeat, days.last()) {
      (none, _) => <dd>"Just once"</dd>
      (some(rule), some(last)) => {
        <dd class="ethiopian">"to {names.ethiopian_date(last).english}"</dd>
        <dd class="gregorian">"to {names.full_date(last).english}"</dd>
        <dd class="how">
          {days.size.with_noun("session", "sessions")}
          if rule.length == :rest_of_term {
            if is_at_kept_end { ", until its kept end" } else { ", until the term ends" }
          }
        </dd>
      }
      else => <dd class="waiting">"Waiting for the date"</dd>
    }
  </div>
}
