// Moving instruments on the platform. A drag changes the tour only when it's dropped.
import ../rules/hall { Hall }
import ./session

// `from` is the hall as it was when the drag began, and `x` and `y` are where the instrument is
// now. `origin` is where the pointer went down, in the window.
data Drag { pointer: Int, placement: Size, from: Hall, origin: (F64, F64), x: F64, y: F64 }

var held: Drag? = none

// If the hall changes under a drag, as it does with Undo, the drag no longer counts.
pub live hall = match @held {
  some(held) if held.from == session.problem.hall => held.hall()
  else => session.problem.hall
}

fn Drag.hall(self) -> Hall {
  var moved = @from
  moved.move(
    @placement,
    @x.round().to_int_clamped(0, moved.width),
    @y.round().to_int_clamped(0, moved.depth),
  )
  moved
}

pub fn grab(placement: Size, event: PointerEvent) {
  if event.button != 0 { return }
  from = session.problem.hall
  spot = from.placements[placement].spot
  @held = Drag {
    pointer: event.id,
    placement,
    from,
    origin: (event.client_x, event.client_y),
    x: F64(spot.x),
    y: F64(spot.y),
  }
}

// The event is the drawing's own, which fits the hall inside its box.
pub fn drag(event: PointerEvent) {
  current = @held else return
  if current.pointer != event.id { return }
  scale = max(F64(current.from.width) / event.width, F64(current.from.depth) / event.height)
  spot = current.from.placements[current.placement].spot
  x = F64(spot.x) + (event.client_x - current.origin.0) * scale
  y = F64(spot.y) + (event.client_y - current.origin.1) * scale
  @held = Drag { ..current, x, y }
}

pub fn drop(event: PointerEvent) {
  if @held?.pointer != event.id { return }
  session.change(tour => tour.halls[tour.tonight] = @hall)
  cancel()
}

pub fn cancel() { @held = none }

pub fn nudge(placement: Size, event: KeyEvent) {
  step = if event.shift { 50 } else { 10 }
  (across, down) = match event.key {
    "ArrowLeft" => (-step, 0)
    "ArrowRight" => (step, 0)
    "ArrowUp" => (0, -step)
    "ArrowDown" => (0, step)
    else => return
  }

  event.prevent_default()
  spot = session.problem.hall.placements[placement].spot
  session.change(tour => tour.hall().move(placement, spot.x + across, spot.y + down))
}
