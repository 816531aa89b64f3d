// Aiming by hand: take hold of the tape, drag it to set the throw, and let go to post it.
import ./session
import ./throw { Throw }

// The part of the wall that can be taken hold of, which is the slot's plate.
const width = 28.0
const height = 18.0

// What a centimeter of dragging does, sideways and downward.
const degrees_a_centimeter = 1.5
const shoves_a_centimeter = 0.5

// Which pointer has the tape, where it took hold, and the throw as it was then.
data Hold { pointer: Int, x: F64, y: F64, throw: Throw }

var hold: Hold? = none

fn take_hold(event: PointerEvent) {
  if event.button != 0 or @hold is not none or not session.can_post { return }
  @hold = Hold { pointer: event.id, x: event.x, y: event.y, throw: session.aim }
}

fn is_holding(event: PointerEvent) -> Bool { @hold?.pointer == event.id }

fn drag(event: PointerEvent) {
  from = @hold else return
  if not is_holding(event) { return }

  centimeters_a_pixel = width / event.width
  (across, down) =
    ((event.x - from.x) * centimeters_a_pixel, (event.y - from.y) * centimeters_a_pixel)
  session.set_tilt(from.throw.tilt + whole(across * degrees_a_centimeter))
  session.set_shove(from.throw.shove + whole(down * shoves_a_centimeter))
}

fn whole(amount: F64) -> Int { amount.round().to_int_clamped(-100, 100) }

fn let_go(event: PointerEvent) {
  if not is_holding(event) { return }
  @hold = none
  session.post(:tape)
}

// Puts the aim back as it was before the drag, and posts nothing.
pub fn cancel() {
  from = @hold.take() else return
  session.set_tilt(from.throw.tilt)
  session.set_shove(from.throw.shove)
}

// The drag is over if something has been posted some other way or taken back, or the night has
// changed.
pub fn forget() { @hold = none }

pub view Grip() {
  <rect
    id="grip"
    class.holding={@hold is not none}
    x={-width / 2.0}
    y={-height / 2.0}
    width={width}
    height={height}
    on.pointerdown={take_hold(event)}
    on.pointermove={drag(event)}
    on.pointerup={let_go(event)}
    on.pointercancel={if is_holding(event) { cancel() }}
  />
}
