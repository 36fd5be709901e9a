// A player on the platform, at the moment that the playhead is on.
import math { pi }
import ../rules/clock { second }
import ../rules/problem { Grip }
import ../rules/route { Route }
import ../state/playback
import ../state/session

const stick_length = 30.0

pub view Figure(player: Size, route: Route) {
  (x, y) = route.position_at(playback.time) else return

  <g class="figure player-{player}">
    if route.activity_at(playback.time) is :walking(step) {
      to = step.entry.spot
      <line class="path" x1={x} y1={y} x2={to.x} y2={to.y}/>
      <circle class="path" cx={to.x} cy={to.y} r="16"/>
    }
    <g class="body" transform="translate({x.to_fixed(0)} {y.to_fixed(0)})">
      <g class="stance" class.aside={is_in_the_way(player, x, y)}>
        <Arm route={route} hand={:left} x={x} y={y}/>
        <Arm route={route} hand={:right} x={x} y={y}/>
        <ellipse class="shoulders" rx="31" ry="19"/>
        <text y="5.5">{short_name(player)}</text>
      </g>
    </g>
  </g>
}

// Someone who's resting on a colleague's spot is drawn half a step back, so that both can be seen.
fn is_in_the_way(player: Size, x: F64, y: F64) -> Bool {
  if not session.routes[player].sounding_at(playback.time).is_empty() { return false }
  for other, route in session.routes {
    has_priority = other < player or not route.sounding_at(playback.time).is_empty()
    if has_priority and route.position_at(playback.time) == (x, y) { return true }
  }

  false
}

// "Beatrice" is Bea, and "Player 2" is P2.
fn short_name(player: Size) -> Text {
  names = session.tour.players[player].words().list()
  var short = ""
  for name in names {
    for letter in name.chars {
      if short.char_count() < 3 { short.push_char(letter) }
      if names.size > 1 { break }
    }
  }

  short
}

view Arm(route: Route, hand: Grip, x: F64, y: F64) {
  (side, tip_x, tip_y) = pose(route, hand, x, y)
  shoulder = side * 23.0
  length = max(stick_length, (tip_x - shoulder).hypot(tip_y))
  along = 1.0 - stick_length / length
  (hand_x, hand_y) = (shoulder + (tip_x - shoulder) * along, tip_y * along)

  <g class="arm" data-sticks={route.sticks_at(playback.time, hand) else :bare_hands}>
    <line class="stick" x1={hand_x} y1={hand_y} x2={tip_x} y2={tip_y}/>
    <line class="sleeve" x1={shoulder} y1="0" x2={hand_x} y2={hand_y}/>
    <circle class="tip" cx={tip_x.to_fixed(0)} cy={tip_y.to_fixed(0)} r="5"/>
  </g>
}

// Returns the side that an arm is on, as -1 or 1, and where its stick ends. Players face down the
// page, so their right is on its left, unless they turn round to keep their arms from crossing.
fn pose(route: Route, hand: Grip, x: F64, y: F64) -> (F64, F64, F64) {
  (right, left) = (instrument_under(route, :right), instrument_under(route, :left))
  is_turned = match (right, left) {
    (some((right_x, _)), some((left_x, _))) => right_x > left_x
    (some((right_x, _)), none) => right_x > x
    (none, some((left_x, _))) => left_x < x
    (none, none) => false
  }

  side = if (hand == :left) != is_turned { 1.0 } else { -1.0 }
  if (if hand == :left { left } else { right }) is some((target_x, target_y)) {
    spread = if left == right { side * 14.0 } else { 0.0 }
    return (side, target_x - x + spread, target_y - y - rebound())
  }

  if route.change_at(playback.time)?.grip.shares_a_hand(hand) else false {
    angle = F64(playback.time) / F64(second) * 2.0 * pi
    return (side, side * (62.0 + 10.0 * angle.cos()), 18.0 * angle.sin())
  }

  (side, side * 30.0, 44.0)
}

fn instrument_under(route: Route, hand: Grip) -> (F64, F64)? {
  sounding = route.sounding_at(playback.time)
  entry = try sounding.first_where(entry => entry.grip.shares_a_hand(hand))
  spot = session.problem.hall.placements[entry.placement].spot
  (F64(spot.x), F64(spot.y))
}

// Sticks come down on each beat.
fn rebound() -> F64 {
  (bar, beat) = playback.position
  measure = session.clock.measure(bar)
  (start, end) = (measure.start_of(beat), measure.end_of(beat))
  10.0 * (F64(playback.time - start) / F64(end - start) * pi).sin()
}
