// The form that splits the selected passage at a bar line.
import unicode
import widgets/toasts
import ../rules/score { Passage }
import ../rules/seen { seen_in }
import ../state/session
import ./once_button { OnceButton }

pub view SplitForm(passage: Passage) {
  // This is text, since a field that's tied to a number would refuse "34.5" in its own words.
  var typed = second_bar(passage)
  var is_refused = false

  // The number is meant for the passage as it was `seen`, and not as another tab has left it since.
  live current = seen_in(session.tour, passage.id)
  var seen = @current

  task start_over {
    restart on passage.first_bar, passage.last_bar

    (@typed, @is_refused) = (second_bar(passage), false)
  }

  task follow_own_edits {
    restart on @current

    if not session.is_from_elsewhere { @seen = @current }
  }

  fn submit() {
    session.catch_up()
    if @current != @seen {
      done = if @current is none { "deleted" } else { "changed" }
      toasts.show("Another tab has {done} this passage, so nothing was split.")
      @seen = @current
    } else if unicode.trim(@typed).to_int() is some(bar) and passage.can_split_at(bar) {
      session.change(tour => {
        position = tour.passages.find_where(other => other.id == passage.id)
        tour.split_passage(position else panic("a passage that's as it was seen is there"), bar)
      })
    } else {
      @is_refused = true
    }
  }

  if passage.first_bar < passage.last_bar {
    <form class="splitting" on.submit={submit()}>
      <label class="row">
        "Split at bar"
        <input
          inputmode="numeric"
          aria-invalid={@is_refused}
          value={edit @typed}
          on.input={(@seen, @is_refused) = (@current, false)}
        />
      </label>
      <OnceButton>"Split"</OnceButton>
      if @is_refused {
        <p role="alert">{choices(passage)}</p>
      }
    </form>
  }
}

fn second_bar(passage: Passage) -> Text { "{passage.first_bar + 1}" }

fn choices(passage: Passage) -> Text {
  (second, last) = (passage.first_bar + 1, passage.last_bar)
  if second == last { "Choose bar {last}." } else { "Choose a bar from {second} to {last}." }
}
