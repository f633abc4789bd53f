// One request, with what each stage made of it.
import icons { Icon }
import ../book { Request }
import ../language/explain
import ../language/names
import ../plan { Entry }
import ../reading/chunks { Chunk, Meaning }
import ../state
import ./move_list { MoveList }
import ./questions { Questions }
import ./script { spelled }
import ./stage_results { ChangeDate, StageResults }

pub view RequestCard(entry: Entry) {
  var is_editing = false

  id = entry.request.id

  <li class="request card" data-status={entry.status()}>
    <header>
      <span class="request-number">"#{id}"</span>
      <MarkedLine line={entry.chunks}/>
      if entry.request.is_example { <small class="muted">"example"</small> }
      <StatusBadge entry={entry}/>
      <div class="tools">
        <button
          class="ghost icon small"
          aria-label="Edit #{id}"
          aria-expanded={@is_editing}
          on.click={@is_editing = not @is_editing}
        >
          <Icon name={icons.pencil}/>
        </button>
        <button class="ghost icon small" aria-label="Remove #{id}" on.click={state.remove([id])}>
          <Icon name={icons.x}/>
        </button>
      </div>
    </header>
    if @is_editing {
      <Editor request={entry.request} on.close={@is_editing = false}/>
    }
    match entry.outcome {
      :unclear(problem) => {
        <p class="problem">
          <strong>"{spelled(explain.summary(problem).english)}. "</strong>
          {explain.advice(problem)}
        </p>
        <ChosenDate request={entry.request}/>
        <KeptEnd request={entry.request}/>
      }
      :read(wanted, stages) => {
        <StageResults entry={entry} wanted={wanted} stages={stages}/>
        <Questions entry={entry} stages={stages}/>
        if wanted.repeat?.length == :rest_of_term { <KeptEnd request={entry.request}/> }
        <CanceledDays entry={entry}/>
      }
    }
    <MoveList entry={entry}/>
  </li>
}

view Editor(request: Request, on.close) {
  var text = request.text

  fn save() {
    if @text.is_blank() { return }
    state.reword(request.id, @text.trim())
    on.close()
  }

  <form class="editor" on.submit={save()} on.keydown.escape={on.close()}>
    <input aria-label="Wording of #{request.id}" autofocus spellcheck="false" value={edit @text}/>
    <button aria-label="Save #{request.id}" disabled={@text.is_blank()}>"Save"</button>
    <button type="button" class="ghost" on.click={on.close()}>"Cancel"</button>
  </form>
}

// The date that was chosen may be what makes a request unclear.
view ChosenDate(request: Request) {
  day = request.answers.dates?.first else return

  <p class="chosen">
    <span>"You chose {names.short_day_in_both(day)}. "</span>
    <ChangeDate id={request.id}/>
  </p>
}

view KeptEnd(request: Request) {
  day = request.kept_end else return

  <p class="chosen">
    <span>"You kept its end at {names.short_day_in_both(day)}. "</span>
    <button
      class="link"
      aria-label="Let #{request.id} run on"
      on.click={state.let_run_on(request.id)}
    >
      "Let it run on"
    </button>
  </p>
}

view CanceledDays(entry: Entry) {
  for session in entry.canceled_sessions() key session.day {
    <p class="canceled">
      <span>"Canceled on {names.short_day_in_both(session.day)}. "</span>
      <button
        class="link"
        aria-label="Restore #{session.request} on {names.full_date(session.day).english}"
        on.click={state.restore_sessions(session.request, [session.asked().day])}
      >
        "Restore"
      </button>
    </p>
  }
}

view StatusBadge(entry: Entry) {
  clashing_days = state.clashing_sessions.count(it => it.request == entry.request.id)

  match entry.status() {
    :booked if entry.sessions().is_empty() => <span class="badge">"Canceled"</span>
    :booked if clashing_days > 0 => <span class="badge danger">
      "Clash on {clashing_days.with_noun("day", "days")}"
    </span>
    :booked => <span class="badge success">"Booked"</span>
    :to_choose => <span class="badge warning">"Your choice"</span>
    :unclear => <span class="badge danger">"Unclear"</span>
  }
}

// Each piece of the line is marked in the color of the stage that reads it.
view MarkedLine(line: [Chunk]) {
  <p class="line">
    for at, chunk in line key at {
      if chunk.text.starts_with(" ") { " " }
      <span class={mark_class(chunk.meaning)}>{spelled(chunk.text.trim_prefix(" "))}</span>
    }
  </p>
}

fn mark_class(meaning: Meaning) -> Literal {
  match meaning {
    :piece(:date(_) | :starting(_) | :era(_) | :weekdays(_)) => "marked date-stage"
    :piece(:hours(_) | :part(_) | :counting(_)) => "marked hours-stage"
    :piece(:repeat(_) | :plural_weekdays(_) | :length(_) | :until(_)) => "marked repeat-stage"
    :stray => "marked stray"
    :label => "named"
    :nothing => "muted"
  }
}
