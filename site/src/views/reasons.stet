// What keeps the players from a passage.
import ../rules/obstacles { Reason, reasons }
import ../rules/problem { Cue }
import ../rules/score { Passage }
import ../state/session

pub view Reasons(cue: Cue) {
  <ReasonList passage={cue.passage} reasons={reasons(session.plan, cue)}/>
}

// `pinned_away` is a player whom the passage is pinned to, if that's what stops the one in
// question.
pub view ReasonList(passage: Passage, reasons: List<Reason>, pinned_away: Size? = none) {
  <ul class="reasons">
    if pinned_away is some(player) {
      <li class="player-{player}">"It’s pinned to " <b>{session.tour.players[player]}</b> "."</li>
    }
    if not session.problem.hall.has(passage.instrument) {
      <li>"It isn’t on this platform."</li>
    }
    for reason in reasons {
      <li class="player-{reason.player}">
        <b>{session.tour.players[reason.player]}</b>
        if passage.is_pinned() { ", who is pinned to it," }
        " {reason.text}"
      </li>
    }
  </ul>
}
