// One request, with what each stage made of it.
import ../language/explain
import ../plan { Entry, Status }
import ../reading/chunks { Chunk, Meaning }
import ./questions { Questions }
import ./stage_results { StageResults }

pub view RequestCard(entry: Entry) {
  <li class="request card" data-status={entry.status()}>
    <header>
      <span class="request-number">"#{entry.request.id}"</span>
      <MarkedLine line={entry.chunks}/>
      <StatusBadge status={entry.status()}/>
    </header>
    match entry.outcome {
      :unclear(problem) => <p class="problem">
        <strong>"{explain.summary(problem).english}. "</strong>
        {explain.advice(problem)}
      </p>
      :read(wanted, stages) => {
        <StageResults id={entry.request.id} wanted={wanted} stages={stages}/>
        <Questions entry={entry} stages={stages}/>
      }
    }
  </li>
}

view StatusBadge(status: Status) {
  match status {
    :booked => <span class="badge success">"Booked"</span>
    :to_choose => <span class="badge warning">"Your choice"</span>
    :unclear => <span class="badge danger">"Unclear"</span>
  }
}

// Each piece of the line is marked in the color of the stage that reads it.
view MarkedLine(line: [Chunk]) {
  <p class="line">
    for at, chunk in line key at {
      if chunk.text.starts_with(" ") { " " }
      <span class={mark_class(chunk.meaning)}>{chunk.text.trim_prefix(" ")}</span>
    }
  </p>
}

fn mark_class(meaning: Meaning) -> Literal {
  match meaning {
    :piece(:date(_) | :starting(_) | :era(_) | :weekdays(_)) => "marked date-stage"
    :piece(:hours(_) | :part(_) | :counting(_)) => "marked hours-stage"
    :piece(:repeat(_) | :every(_) | :length(_) | :until(_)) => "marked repeat-stage"
    :stray => "marked stray"
    :label => "named"
    :nothing => "muted"
  }
}
