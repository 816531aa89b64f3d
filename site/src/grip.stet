// Aiming by hand: take hold of the tape, drag it to set the throw, and let go to post it.
import ./aim
import ./bin { flap_space }
import ./session
import ./slab { Slab }
import ./slab_view { Outline }
import ./slot_view { held_placement }
import ./throw { Throw, level_tape }

// A drag is measured against this box, which has room for the tape at any aim, and so stays put.
const drag_box = Slab.level(-15.0, -10.0, 15.0, 10.0)

// What a centimeter of dragging does, sideways and downward.
const degrees_a_centimeter = 1.5
const shoves_a_centimeter = 0.5

// Which pointer has the tape, where it took hold, and the throw as it was then.
data Hold { pointer: Int, x: F64, y: F64, throw: Throw }

var hold: Hold? = none

fn take_hold(event: PointerEvent) {
  if event.button != 0 or @hold is not none or not session.can_post { return }
  @hold = Hold { pointer: event.id, x: event.x, y: event.y, throw: aim.current }
}

fn is_holding(event: PointerEvent) -> Bool { @hold?.pointer == event.id }

fn drag(event: PointerEvent) {
  from = @hold else return
  if not is_holding(event) { return }

  centimeters_a_pixel = 2.0 * drag_box.half_length / event.width
  (across, down) =
    ((event.x - from.x) * centimeters_a_pixel, (event.y - from.y) * centimeters_a_pixel)
  aim.set_tilt(from.throw.tilt + whole(across * degrees_a_centimeter))
  aim.set_shove(from.throw.shove + whole(down * shoves_a_centimeter))
}

fn whole(amount: F64) -> Int { amount.round().to_int_clamped(-100, 100) }

fn let_go(event: PointerEvent) {
  if not is_holding(event) { return }
  @hold = none
  session.post_tape()
}

// Puts the aim back as it was before the drag, and posts nothing.
pub fn cancel() {
  from = @hold.take() else return
  aim.set_tilt(from.throw.tilt)
  aim.set_shove(from.throw.shove)
}

// The drag is over if something has been posted some other way or taken back, or the night has
// changed.
pub fn forget() { @hold = none }

// Only the slot's opening and the held tape can be pressed. The rest is left to the chalkboard.
pub view Grip() {
  <g
    id="grip"
    class.holding={@hold is not none}
    on.pointerdown={take_hold(event)}
    on.pointermove={drag(event)}
    on.pointerup={let_go(event)}
    on.pointercancel={if is_holding(event) { cancel() }}
  >
    <Outline pointer-events="none" slab={drag_box}/>
    <Outline slab={flap_space}/>
    if session.can_post {
      <g transform={held_placement(aim.current)}><Outline slab={level_tape}/></g>
    }
  </g>
}
