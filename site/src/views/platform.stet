// The night's platform from above, with the audience at the bottom. One unit is a centimeter.
import ../rules/catalog
import ../rules/hall { Hall }
import ../rules/options { neighbors }
import ../state/arranging
import ../state/playback
import ../state/session
import ./drawings { Drawing }
import ./figure { Figure }

live sounding = session.routes.flat_map(route => route.sounding_at(playback.time))
live missed = session.uncovered.filter(cue => cue.is_sounding(playback.time))

pub view Platform() {
  hall = arranging.hall

  <svg
    id="platform"
    viewBox="0 0 {hall.width} {hall.depth}"
    role="group"
    aria-label="The platform at {hall.name}"
    on.pointermove={arranging.drag(event)}
    on.pointerup={arranging.drop(event)}
    on.pointercancel={arranging.cancel()}
  >
    <Floor hall={hall}/>
    for placement in 0..hall.placements.size { <Instrument hall={hall} placement={placement}/> }
    for player, route in session.routes key player { <Figure player={player} route={route}/> }
  </svg>
}

// The lines on the floor are a meter apart, and a band joins each two neighbors.
view Floor(hall: Hall) {
  spots = hall.placements.map(placement => placement.spot)

  <rect class="floor" width={hall.width} height={hall.depth} rx="14"/>
  for x in 100..hall.width by 100 { <line class="seam" x1={x} x2={x} y2={hall.depth}/> }
  for y in 100..hall.depth by 100 { <line class="seam" y1={y} y2={y} x2={hall.width}/> }
  for i, pair in neighbors(spots, session.problem.limits.reach) key i {
    (a, b) = (spots[pair.first], spots[pair.second])
    <line class="neighbors" x1={a.x} y1={a.y} x2={b.x} y2={b.y}/>
  }
}

view Instrument(hall: Hall, placement: Size) {
  placed = hall.placements[placement]

  <g
    class="instrument"
    transform="translate({placed.spot.x} {placed.spot.y})"
    role="button"
    tabindex="0"
    aria-label={hall.label(placement)}
    aria-description="Drag it, or move it with the arrow keys."
    on.pointerdown={arranging.grab(placement, event)}
    on.pointermove={}
    on.keydown={arranging.nudge(placement, event)}
  >
    <circle class="handle" r="58"/>
    if @sounding.first_where(entry => entry.placement == placement) is some(entry) {
      <circle class="glow player-{entry.player}" r="62"/>
    } else if @missed.any(cue => cue.passage.instrument == placed.instrument) {
      <circle class="missed" r="62"/>
      <text class="nobody" y="-72">"Nobody free"</text>
    }
    <Drawing shape={catalog.look_up(placed.instrument)?.shape else :tray}/>
    <text y="64">{hall.label(placement)}</text>
  </g>
}
