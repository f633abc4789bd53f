import icons { Icon }
import widgets/toasts
import ../state

// This is kept outside the view, so that a visit to another screen doesn't lose it.
var draft = ""

fn add_requests() {
  pasted = state.paste(@draft)
  @draft = ""
  skipped = if pasted.repeated > 0 { " Skipped {pasted.repeated} already in the list." } else { "" }
  toasts.show("Added {pasted.added.with_noun("request", "requests")}.{skipped}")
}

pub view PasteBox(on.added) {
  <form
    class="paste card"
    on.submit={
      add_requests()
      on.added()
    }
  >
    <label>
      "Paste requests, one on each line"
      <textarea
        value={edit @draft}
        spellcheck="false"
        placeholder="Physics: Optics lab, Tir 3, 2:00-4:00, weekly for 6 weeks"
      ></textarea>
    </label>
    <div class="paste-footer">
      <Wordings/>
      <button class="primary" disabled={@draft.is_blank()}>
        <Icon name={icons.plus}/>"Add requests"
      </button>
    </div>
  </form>
}

const wordings: List<(Text, List<Text>)> = [
  ("Department, then title", ["Physics: Optics lab", "Law, \"Units 1-2\""]),
  ("Date", ["Tir 3", "Tir 3, 2019 E.C.", "Mon 11 January", "3/5/2019", "2027-01-11"]),
  (
    "Hours",
    ["2:00-4:00", "2 to 4 in the morning", "2-4 local time", "2-4 pm", "14:00 for 2 hours"],
  ),
  (
    "Repeat",
    ["weekly for 6 weeks", "every Monday and Thursday", "every other week until Megabit 20"],
  ),
]

view Wordings() {
  <details class="wordings">
    <summary>"What can a line say?"</summary>
    <dl>
      for (topic, samples) in wordings key topic {
        <dt>{topic}</dt>
        <dd>
          for sample in samples { <code>{sample}</code> }
        </dd>
      }
    </dl>
    <p>
      "Amharic works too, and so do Ge'ez numerals. In figures, the day comes before the month."
    </p>
  </details>
}
