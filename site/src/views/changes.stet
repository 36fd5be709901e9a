// Keeping the parts, and how tonight's differ from those that were learned.
import widgets/toasts
import ../rules/changes { Change }
import ../rules/obstacles { learners_reason }
import ../state/selection
import ../state/session
import ./reasons { ReasonList }

pub view KeepButtons() {
  <div class="keeping">
    <button class="small" on.click={keep()}>"Keep these parts"</button>
    if session.has_record {
      <button class="ghost small" on.click={session.change(tour => tour.forget_parts())}>
        "Forget the learned parts"
      </button>
    }
  </div>
}

// After late news from another tab, the parts may not be those that were on show.
fn keep() {
  shown = copy session.problem
  session.catch_up()
  if session.problem == shown {
    session.change(tour => tour.keep_parts(session.plan))
  } else {
    toasts.show("Another tab has changed the piece. Look at the parts, and keep them again.")
  }
}

pub view Changes() {
  if session.changes.is_empty() { <p class="unchanged">"Everyone plays what they learned"</p> }
  for change in session.changes {
    cue = session.plan.problem.cues.get(change.cue) else continue
    <div class="change">
      <button class="link" on.click={selection.select(cue)}>
        "{session.title_of(cue.passage)}: {describe(change)}"
      </button>
      <Cause change={change}/>
    </div>
  }
}

pub fn describe(change: Change) -> Text {
  players = session.tour.players
  match (change.from, change.to) {
    (some(from), some(to)) => "from {players[from]} to {players[to]}"
    (some(from), none) => "dropped from {players[from]}'s part"
    (none, some(to)) => "added to {players[to]}'s part"
    (none, none) => panic("a change has a learner or a player")
  }
}

// Says why the learner doesn't play it.
pub view Cause(change: Change) {
  learner = change.from else return
  passage = (session.plan.problem.cues.get(change.cue) else return).passage

  <ReasonList
    passage={passage}
    reasons={learners_reason(session.plan, change.cue)}
    pinned_away={if passage.pin == learner { none } else { passage.pin }}
  />
}
