// Tests whether a duplicate of some instrument would help, and offers to bring it on.
import ../rules/duplicates { Benefit, Candidate, Gain, benefit_of, candidates }
import ../rules/hall { Placement }
import ../rules/plan { Plan }
import ../rules/problem { Problem }
import ../state/session

data Advice { duplicate: Placement, benefit: Benefit }

data Report {
  problem: Problem,
  helpful: List<Advice> = [],
  useless: List<Text> = [],
  no_room: List<Text> = [],
}

var latest: Report? = none
var trying = ""

// A report is only true of the problem that it was made for.
live report = if @latest?.problem == session.problem { @latest } else { none }

action run_trials() {
  restart if running

  var found = Report { problem: session.problem }
  plan = session.plan
  for candidate in candidates(plan) {
    @trying = candidate.instrument
    match await best_advice(candidate, plan) {
      some(advice) => found.helpful.push(advice)
      none if candidate.spots.is_empty() => found.no_room.push(candidate.instrument)
      none => found.useless.push(candidate.instrument)
    }

    if session.problem != found.problem { return }
  }

  found.helpful.sort_by(advice => (-advice.benefit.gain.pins, -advice.benefit.gain.passages))
  @latest = found
}

fn best_advice(candidate: Candidate, plan: Plan) -> Advice? {
  var best: Advice? = none
  for spot in candidate.spots {
    await sleep(1ms)  // This lets the page answer between trials.
    if session.problem != plan.problem { return none }
    duplicate = Placement { instrument: candidate.instrument, spot }
    found = benefit_of(plan, duplicate, to_beat: best?.benefit) else continue
    best = Advice { duplicate, benefit: found }
  }

  best
}

// Late news from another tab may withdraw the offer.
fn bring_on(duplicate: Placement) {
  session.catch_up()
  if @report is not none {
    session.change(tour => tour.hall().placements.push(duplicate))
  }
}

pub view Trials() {
  <div class="trials" aria-live="polite" tabindex="-1">
    if @report is some(report) {
      for advice in report.helpful key advice.duplicate.instrument { <Offer advice={advice}/> }
      if report.helpful.is_empty() { <strong>"No single duplicate was found to help."</strong> }
      if not report.useless.is_empty() {
        <p>"No help where tried: {report.useless.join(", ")}."</p>
      }
      if not report.no_room.is_empty() { <p>"No room to try: {report.no_room.join(", ")}."</p> }
    } else {
      <button disabled={run_trials.running} on.click={run_trials()}>
        if run_trials.running {
          "Trying another {@trying}…"
        } else {
          "Would a duplicate instrument help?"
        }
      </button>
    }
  </div>
}

view Offer(advice: Advice) {
  name = advice.duplicate.instrument
  neighbor = session.problem.hall.label_near(advice.duplicate.spot) else return

  <div class="offer">
    <span>
      "Another " <b>{name}</b>
      " beside {neighbor} {describe(advice.benefit.gain)}."
    </span>
    <button class="small" aria-label="Add another {name}" on.click={bring_on(advice.duplicate)}>
      "Add it"
    </button>
  </div>
}

fn describe(gained: Gain) -> Text {
  more = gained.passages.with_noun("more passage", "more passages")
  if gained.pins == 0 { return "covers {more}" }
  kept = "keeps {gained.pins.with_noun("more pin", "more pins")}"
  if gained.passages > 0 { return "{kept}, and covers {more} in all" }
  if gained.passages == 0 { return "{kept}, and covers no more passages in all" }
  "{kept}, but covers {(-gained.passages).with_noun("fewer passage", "fewer passages")} in all"
}
