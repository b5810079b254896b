// The roll that the player is about to make, by dragging a sleeper or pointing at a button.
import ./art/layout { center_x, square_width }
import ./bed { Side, Who }
import ./game
import ./turn { Roll }

// A shorter drag than this does nothing, so a player can change their mind.
const least_drag = 0.35 * square_width

data Drag { pointer: Int, who: Who, start_x: F64, toward: Side? = none }

var drag: Drag? = none
var hovered: Roll? = none

pub live intended: Roll? = if @drag is some(drag) { roll_of(drag) } else { @hovered }

// A button that's removed or disabled never hears the pointer leave.
task let_go {
  restart on game.night.id, game.status

  @drag = none
  @hovered = none
}

pub fn hover(roll: Roll?) { @hovered = roll }

pub fn grab(event: PointerEvent) {
  if event.button != 0 or @drag is not none { return }
  x = picture_x(event)
  to_ada = (center_x(game.position.column(:ada)) - x).abs()
  to_otto = (center_x(game.position.column(:otto)) - x).abs()
  if min(to_ada, to_otto) > square_width { return }
  @drag = Drag { pointer: event.id, who: if to_ada < to_otto { :ada } else { :otto }, start_x: x }
}

pub fn pull(event: PointerEvent) {
  if edit @drag is some(drag) and drag.pointer == event.id {
    distance = picture_x(event) - drag.start_x
    drag.toward = Side.all.first_where(side => distance * F64(side.step) >= least_drag)
  }
}

pub fn release(event: PointerEvent) {
  if @drag?.pointer != event.id { return }
  if @intended is some(roll) { game.roll(roll) }
  @drag = none
}

pub fn cancel() { @drag = none }

// A context menu takes the mouse away without a release or a cancel. A finger always ends with one
// of those, and a second finger that lifts mustn't end the first one's drag.
pub fn lose(event: PointerEvent) {
  if not event.touch { cancel() }
}

fn roll_of(held: Drag) -> Roll? { Roll { who: held.who, toward: try held.toward } }

fn picture_x(event: PointerEvent) -> F64 {
  layout.x_at_pixel(game.night.bed, event.x, event.width, event.height)
}
