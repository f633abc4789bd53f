// The screen where requests are pasted and put right.
import widgets/dialog
import ../plan { Status }
import ../state
import ./departments { Departments }
import ./paste_box { PasteBox }
import ./request_card { RequestCard }
import ./room { RoomCard }

var only: Status? = none

pub view Requests() {
  live shown = state.current.entries.values().filter(it => @only is none or @only == it.status())

  <div class="desk">
    <div class="stack">
      <PasteBox on.added={@only = none}/>
      <ListTools/>
      <ul class="requests" tabindex="-1" aria-label="Pasted requests">
        for entry in @shown key entry.request.id { <RequestCard entry={entry}/> }
      </ul>
      if state.current.entries.is_empty() {
        <p class="empty">"There are no requests yet. Paste some above."</p>
      } else if @shown.is_empty() {
        <p class="empty">"There are none of these left."</p>
      }
    </div>
    <aside class="stack"><Departments/><RoomCard/></aside>
  </div>
}

// Only the requests that were counted go, and not one that another tab pastes meanwhile.
action remove_all() {
  skip if running

  ids = state.requests.map(it => it.id)
  question = "Remove {ids.size.with_noun("request", "requests")}?"
  if await dialog.confirm(question, accept: "Remove", is_destructive: true) { state.remove(ids) }
}

view ListTools() {
  live example_ids = state.requests.filter(it => it.is_example).map(it => it.id)

  fn show_examples() {
    state.show_examples()
    @only = none
  }

  <div class="row">
    <div class="segmented" role="group" aria-label="Requests to show">
      <FilterButton label="All" status={none}/>
      <FilterButton label="To choose" status={:to_choose}/>
      <FilterButton label="Unclear" status={:unclear}/>
    </div>
    if not @example_ids.is_empty() {
      <button class="end" on.click={state.remove(@example_ids)}>"Remove the examples"</button>
    } else if state.requests.is_empty() {
      <button class="ghost end" on.click={show_examples()}>"Show examples"</button>
    } else if @only is none {
      <button class="ghost end" on.click={remove_all()}>"Remove all"</button>
    }
  </div>
}

view FilterButton(label: Str, status: Status?) {
  live count = state.current.entries.count((_, entry) => status is none or status == entry.status())

  <button aria-pressed={@only == status} on.click={@only = status}>"{label} ({@count})"</button>
}
