// One passage: who has it, or why nobody does, whom it's pinned to, and where to split it.
import icons { Icon }
import ../rules/words
import ../state/selection
import ../state/session
import ./changes { Cause, describe }
import ./passage_form
import ./pin_options { PinOptions }
import ./reasons { Reasons }
import ./split_form { SplitForm }

pub view Inspector(position: Size) {
  cue = session.plan.problem.cues.get(position) else return
  passage = cue.passage

  <div class="inspector stack" style.gap="0.6rem">
    <div class="row">
      <strong>{session.title_of(passage)}</strong>
      <button
        class="ghost icon small end"
        aria-label="Close the passage"
        on.click={selection.clear()}
      >
        <Icon name={icons.x}/>
      </button>
    </div>
    if session.plan.entries[position] is some(entry) {
      <p>
        "{session.tour.players[entry.player]} plays it for {words.available(cue.length())}, with {passage.sticks.label} ({entry.grip.label})."
      </p>
    } else {
      <p>"This passage is uncovered."</p>
      <Reasons cue={cue}/>
    }
    if session.change_to(passage.id) is some(change) {
      <div class="changed">
        <p>"It’s a change tonight: {describe(change)}."</p>
        if change.to is not none { <Cause change={change}/> }
      </div>
    }
    <label class="row">
      "Pin to"
      <select value={passage.pin} on.change={session.change(tour => tour.pin(passage.id, value))}>
        <PinOptions players={session.tour.players}/>
      </select>
    </label>
    <SplitForm key={passage.id} passage={passage}/>
    <button on.click={passage_form.open(passage)}>"Edit this passage"</button>
  </div>
}
