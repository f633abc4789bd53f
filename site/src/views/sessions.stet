// The screen with the one list of every session.
import browser
import icons { Icon }
import extra/data_table
import ../language/explain
import ../listing { Listed, to_csv }
import ../rules/clashes { Session }
import ../state
import ./clash_list { ClashList }
import ./move_dialog { MoveButton, MoveDialog }
import ./script { Amharic, spelled }

// The rows come in time order. Sorting a date's words would only put them in the alphabet's.
const columns = [
  data_table.column("ethiopian_date", "Ethiopian date", sortable: false),
  data_table.column("local_hours", "Local hours", sortable: false),
  data_table.column("gregorian_date", "Gregorian date", sortable: false),
  data_table.column("international_hours", "Hours", sortable: false),
  data_table.column("department", "Department", filter: true, cell_class: "words"),
  data_table.column("title", "Title", cell_class: "words", also_shows: ["latin_spelling"]),
  data_table.actions_column("Changes", width: 150),
]

pub view Sessions() {
  var to_move: Session? = none

  live table = data_table.table(state.sessions, row => row.id, columns)

  <div class="stack">
    if state.unsettled.size > 0 {
      <p class="alert warning">
        "This list leaves out {state.unsettled.size.with_noun("request", "requests")} that you still have to settle."
      </p>
    }
    <ClashList on.move={@to_move = value}/>
    <section class="card panel">
      <data_table.Toolbar table={@table}>
        <button
          disabled={state.sessions.is_empty()}
          on.click={Files.download(File([to_csv(state.sessions)], "sessions.csv"))}
        >
          <Icon name={icons.download}/>"Download all as CSV"
        </button>
      </data_table.Toolbar>
      <data_table.Table
        class="session-list"
        table={@table}
        label="All sessions"
        empty="Nothing is booked yet."
      >
        view row(index, row) {
          <data_table.TableRow table={@table} index={index} row={row}>
            view cell(listed, field) {
              <Cell row={listed} field={field} on.move={@to_move = value}/>
            }
          </data_table.TableRow>
          <MovedNote row={row.record} width={@table.visible_columns.size}/>
        }
      </data_table.Table>
      <data_table.Footer table={@table}/>
    </section>
  </div>
  if @to_move is some(session) {
    <MoveDialog session={session} on.close={@to_move = none}/>
  }
}

view Cell(row: Listed, field: Str, on.move: Session) {
  match field {
    "ethiopian_date" => <Amharic text={row.ethiopian_date}/>
    "local_hours" => <Amharic text={row.local_hours}/>
    "gregorian_date" => <span class="gregorian">{row.gregorian_date}</span>
    "international_hours" => {
      <span class="gregorian">{row.international_hours}</span>
      if row.is_clashing { " " <span class="badge danger">"Clash"</span> }
    }
    "department" => <strong>{spelled(row.department)}</strong>
    "actions" => <RowButtons row={row} on.move={on.move(value)}/>
    else => "{spelled(row.title)}"
  }
}

// No column is wide enough for this, so it runs under the whole of its session's row.
view MovedNote(row: Listed, width: Size) {
  asked = row.moved_from else return
  note = explain.moved_from(asked, row.session().slot())

  <tr class="moved-note">
    <td colspan={width}>
      <small class="hint moved">
        <Amharic text={note.amharic}/>" · "<span class="gregorian">{note.english}</span>
      </small>
    </td>
  </tr>
}

view RowButtons(row: Listed, on.move: Session) {
  <MoveButton
    class="ghost small"
    session={row.session()}
    label="Move the session of #{row.request} on {row.gregorian_date}"
    on.move={on.move(value)}
  />
  <button
    class="ghost small"
    aria-label="Cancel the session of #{row.request} on {row.gregorian_date}"
    on.click={state.cancel_sessions([row.session()])}
  >
    "Cancel"
  </button>
}
