// A request's moves, whether or not they apply, with a way to put them back.
import ../language/explain
import ../language/names
import ../plan { Entry }
import ../rules/clashes { Slot }
import ../state

const most_unfolded = 3

pub view MoveList(entry: Entry) {
  var is_open = false

  moves = entry.request.moves.all
  can_fold = moves.size > most_unfolded

  if moves.is_empty() { return }
  if can_fold {
    idle = moves.count(it => entry.obstacle_to(it) is not none)
    <p class="move-count">
      if idle == 0 {
        <span>"{moves.size} sessions are moved. "</span>
      } else {
        <span>"It has {moves.size} moves. "</span>
        <strong>"{idle} of them {if idle == 1 { "doesn't" } else { "don't" }} apply. "</strong>
      }
      <button
        class="link"
        aria-label="Each move of #{entry.request.id}"
        aria-expanded={@is_open}
        on.click={@is_open = not @is_open}
      >
        if @is_open { "Hide each move" } else { "Show each move" }
      </button>
    </p>
  }
  if @is_open or not can_fold { <EachMove entry={entry}/> }
}

view EachMove(entry: Entry) {
  (id, moves) = (entry.request.id, entry.request.moves.all.sorted_by(it => it.asked.day))

  <ul class="moves" aria-label="Moves of #{id}">
    for move in moves key "{move.asked.day} {move.asked.span.from} {move.asked.span.to}" {
      (asked, obstacle) = (move.asked, entry.obstacle_to(move))
      to = if move.to.day == asked.day {
        names.in_both_counts(move.to.span)
      } else {
        day_and_hours(move.to)
      }
      <li>
        <span class="move" class.muted={obstacle is not none}>
          "Moved from {day_and_hours(asked)} to {to}. "
        </span>
        if obstacle is some(why) {
          <strong>"This move doesn't apply, since {explain.obstacle(why)}. "</strong>
        }
        <button
          class="link"
          aria-label="Put #{id} back on {names.full_date(asked.day).english}, {names.international_hours(asked.span)}"
          on.click={state.put_back(id, [asked])}
        >
          "Put back"
        </button>
      </li>
    }
    if moves.size > 1 {
      <li>
        <button
          class="link"
          aria-label="Put all of #{id} back"
          on.click={state.put_back(id, moves.map(it => it.asked))}
        >
          "Put all {moves.size} back"
        </button>
      </li>
    }
  </ul>
}

fn day_and_hours(slot: Slot) -> Text {
  "{names.short_day_in_both(slot.day)}, {names.in_both_counts(slot.span)}"
}
