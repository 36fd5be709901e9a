// The table of passages.
import fields
import icons { Icon }
import extra/data_table { DataTable, actions_column, column }
import widgets/toasts
import ../rules/score { Passage }
import ../rules/words
import ../state/session
import ./once_button { OnceButton }
import ./passage_form

pub data Row { id: Int, first_bar: Int, instrument: Text, sticks: Text, hands: Int, player: Text }
pub Row is fields.Fields

live rows = List.filled_by(session.plan.entries.size, position => row_at(position))

fn row_at(position: Size) -> Row {
  Passage { id, first_bar, instrument, sticks, hands, .. } =
    session.plan.problem.cues[position].passage
  player = session.plan.entries[position].map(entry => session.tour.players[entry.player])
  Row { id, first_bar, instrument, sticks: sticks.label, hands, player: player else "Uncovered" }
}

pub view Passages() {
  live columns = [
    column("instrument", "Instrument", filter: true),
    column("first_bar", "Bars"),
    column("hands", "Hands"),
    column("sticks", "Sticks"),
    column("player", "Player", filter: true),
    actions_column("Changes", width: 96),
  ]
  live table = data_table.table(@rows, row => "{row.id}", @columns)

  <DataTable
    table={@table}
    label="The score’s passages"
    empty="Add each stretch of bars that an instrument plays."
  >
    view buttons() {
      <button on.click={passage_form.open_new()}><Icon name={icons.plus}/>"Add a passage"</button>
    }
    view cell(row, field) {
      <Cell id={row.id} field={field} text={@table.cell_text(row, field)}/>
    }
  </DataTable>
}

view Cell(id: Int, field: Str, text: Str) {
  passage = session.tour.passage(id) else return

  match field {
    "first_bar" => {
      "{words.bar_range(passage, session.tour.tempo)}"
      if passage.as_played(session.tour.tempo) != passage {
        <small class="warning">
          " (as entered there’s no such beat, so the bar’s last is used)"
        </small>
      }
    }
    "player" => <span class.danger={session.uncovered.any(cue => cue.passage.id == id)}>
      {text}
      if passage.is_pinned() { " (pinned)" }
    </span>
    "actions" => <div class="row" style.flex-wrap="nowrap">
      <button
        class="ghost icon small"
        aria-label="Edit {session.title_of(passage)}"
        on.click={passage_form.open(passage)}
      >
        <Icon name={icons.pencil}/>
      </button>
      <OnceButton
        class="ghost icon small"
        aria-label="Delete {session.title_of(passage)}"
        on.press={delete(passage)}
      >
        <Icon name={icons.trash}/>
      </OnceButton>
    </div>
    else => "{text}"
  }
}

fn delete(passage: Passage) {
  session.change(tour => tour.delete_passage(passage.id))
  var message = "Deleted {session.title_of(passage)}. Undo brings it back."
  if not session.tour.calls_for(passage.instrument) {
    message.add(" {passage.instrument} stays until you take it off, under Halls.")
  }

  toasts.show(message)
}
