// The form that splits the selected passage at a bar line.
import unicode
import ../rules/score { Passage }
import ../state/session

pub view SplitForm(passage: Passage) {
  // This is text, since a field that's tied to a number would refuse "34.5" in its own words.
  var typed = ""
  var is_refused = false

  task start_over {
    restart on passage.first_bar, passage.last_bar

    (@typed, @is_refused) = ("{passage.first_bar + 1}", false)
  }

  fn submit() {
    bar = unicode.trim(@typed).to_int()
    if bar is some(chosen) and passage.can_split_at(chosen) {
      session.change(tour => if tour.passages.find(passage) is some(at) {
        tour.split_passage(at, chosen)
      })
    } else {
      @is_refused = true
    }
  }

  if passage.first_bar < passage.last_bar {
    <form class="splitting" on.submit={submit()}>
      <label class="row">
        "Split at bar"
        <input
          inputmode="numeric"
          aria-invalid={@is_refused}
          value={edit @typed}
          on.input={@is_refused = false}
        />
      </label>
      <button>"Split"</button>
      if @is_refused {
        <p role="alert">{choices(passage)}</p>
      }
    </form>
  }
}

fn choices(passage: Passage) -> Text {
  (second, last) = (passage.first_bar + 1, passage.last_bar)
  if second == last { "Choose bar {last}." } else { "Choose a bar from {second} to {last}." }
}
