// The Tour tab, which has a row for each hall.
import fields
import worker
import extra/data_table { Column, column }
import ../rules/attempt { Certainty }
import ../rules/problem { Problem }
import ../rules/summary { Summary, summarize }
import ../state/session

// A hall's figures are none until they've been worked out.
pub data Row {
  position: Size,
  hall: Text,
  covered: Int?,
  search: Text,
  changes: Int?,
  afresh: Int?,
}

pub Row is fields.Fields

// Each is only true of the problem that it was made for.
var summaries = Map<Size, (Problem, Summary)>()

live problems = session.tour.halls.map(hall => Problem { ..session.problem, hall })
live rows = List.filled_by(@problems.size, position => row_at(position))

fn summary_at(position: Size) -> Summary? {
  (problem, summary) = try @summaries.get(position)
  if problem == @problems[position] { summary } else { none }
}

table label_for(certainty: Certainty) -> Str {
  :complete      => "Complete"
  :time_in_doubt => "Time in doubt"
  :cut_short     => "Cut short"
}

fn row_at(position: Size) -> Row {
  summary = summary_at(position)
  Row {
    position,
    hall: @problems[position].hall.name,
    covered: summary?.covered,
    search: summary.map(one => label_for(one.certainty)) else "Working…",
    changes: summary.map(one => Int(one.changes)),
    afresh: summary?.afresh,
  }
}

fn columns_for(has_record: Bool) -> List<Column> {
  always = [column("hall", "Hall"), column("covered", "Covered"), column("search", "Search")]
  if not has_record { return always }
  always + [column("changes", "Changes"), column("afresh", "Covered afresh")]
}

pub view Itinerary() {
  live columns = columns_for(session.has_record)
  live table = data_table.table(@rows, row => "{row.position}", @columns)

  // The searches run in a worker, and only while this tab is open, so that they slow no drag.
  task work_out {
    restart on @problems

    for position, problem in copy @problems {
      if summary_at(position) is not none { continue }
      summary = (await worker.run(() => summarize(problem))) else summarize(problem)
      @summaries[position] = (problem, summary)
    }
  }

  <div class="itinerary">
    <data_table.Table table={@table} label="The tour’s halls">
      view cell(row, field) {
        <Cell row={row} field={field} text={@table.cell_text(row, field)}/>
      }
    </data_table.Table>
    <data_table.Footer table={@table}/>
  </div>
}

view Cell(row: Row, field: Str, text: Str) {
  is_tonight = row.position == session.tour.tonight

  match field {
    "hall" => {
      <button class="link row-link" aria-current={is_tonight} on.click={choose(row.position)}>
        {text}
      </button>
      if is_tonight { " " <span class="badge">"Tonight"</span> }
    }
    "covered" => if row.covered is some(covered) { "{covered} of {session.problem.cues.size}" }
    else => "{text}"
  }
}

// Late news from another tab may have taken the hall away, or put another in its place.
fn choose(position: Size) {
  name = copy session.tour.halls[position].name
  session.change(tour => if tour.halls.get(position)?.name == name { tour.tonight = position })
}
