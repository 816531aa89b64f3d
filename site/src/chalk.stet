// Chalking on the wall, to keep track of what's been heard.
import storage
import ./bin { floor_depth, half_width }
import ./pile { Pile }
import ./sketch { Sketch, column_width, depth_after }
import ./slab { Vector, vector }
import ./storefront { view_box }

// The wall takes chalk from level with the top of the flap down to the bin's floor.
const top = -bin.flap_space.half_thickness

// Which pointer is drawing, and where it has got to.
data Stick { pointer: Int, at: Vector }

live saved = storage.slot("chalk", Sketch(), area: :session)
pub live drawn = @saved.value
var stick: Stick? = none

// Where the keyboard is holding the chalk, which is always in the middle of a column.
const furthest_across = half_width - column_width / 2.0
var tip = vector(-furthest_across, floor_depth)

pub fn wipe() {
  @saved.set(Sketch())
  forget()
}

// Ends any stroke that's under way.
pub fn forget() { @stick = none }

fn point_of(event: PointerEvent) -> Vector {
  vector(event.x, event.y) * (2.0 * half_width / event.width) + vector(-half_width, top)
}

fn begin_stroke(event: PointerEvent) {
  if event.button != 0 or @stick is not none { return }
  @stick = Stick { pointer: event.id, at: point_of(event) }
  continue_stroke(event)
}

fn continue_stroke(event: PointerEvent) {
  last = @stick else return
  if last.pointer != event.id { return }
  mark(last.at, point_of(event))
  @stick = Stick { pointer: event.id, at: point_of(event) }
}

fn mark(from: Vector, to: Vector) { @saved.change(it => it.draw(from, to)) }

fn end_stroke(event: PointerEvent) {
  if @stick?.pointer == event.id { @stick = none }
}

pub view Chalkboard() {
  <rect
    id="chalkboard"
    x={-half_width}
    y={top}
    width={2.0 * half_width}
    height={floor_depth - top}
    on.pointerdown={begin_stroke(event)}
    on.pointermove={continue_stroke(event)}
    on.pointerup={end_stroke(event)}
    on.pointercancel={end_stroke(event)}
  />
}

pub fn pick_up() { Window.focus("chalk") }

fn press(event: KeyEvent) {
  if event.ctrl or event.alt or event.meta { return }
  match event.key {
    "ArrowLeft" => move_tip(-column_width, 0.0, event.shift)
    "ArrowRight" => move_tip(column_width, 0.0, event.shift)
    "ArrowUp" => move_tip(0.0, -1.0, event.shift)
    "ArrowDown" => move_tip(0.0, 1.0, event.shift)
    " " | "Enter" => mark(@tip, @tip)
    "Escape" => Window.focus("post")
    else => return
  }

  // These keys would otherwise aim and post a tape too.
  event.prevent_default()
  event.stop_propagation()
}

fn move_tip(across: F64, down: F64, is_drawing: Bool) {
  from = @tip
  @tip = vector(
    (from.x + across).clamp(-furthest_across, furthest_across),
    (from.y + down).clamp(top.ceil(), floor_depth),
  )
  if is_drawing { mark(from, @tip) }
}

// The keyboard's chalk, which shows only while it has the focus.
pub view ChalkTip() {
  help = "Arrows move, Shift draws, Esc puts it down"

  <svg
    id="chalk"
    viewBox={view_box}
    role="application"
    aria-label="Chalk. {help}."
    tabindex="0"
    on.keydown={press(event)}
  >
    <circle cx={@tip.x} cy={@tip.y} r="1.1"/>
    <text y="-10.6">{help}</text>
  </svg>
}

// An earlier customer has marked where the bin is, and how long a silence each depth makes.
pub view Ruler() {
  <g class="ruler">
    <path class="bounds" d="M {-half_width} {top} V {floor_depth} H {half_width} V {top}"/>
    for hundredths in [10, 20, 30, 40, 47] {
      seconds = F64(hundredths) / 100.0
      depth = depth_after(seconds)
      <path
        class="notch"
        d="M {-half_width} {depth.to_fixed(1)} h 2.5 M {half_width} {depth.to_fixed(1)} h -2.5"
      />
      <text x={0.7 - half_width} y={(depth - 0.7).to_fixed(1)}>"{seconds} s"</text>
    }
  </g>
}

// The first point comes twice, so that even a single one shows as a dot.
fn points_of(stroke: [Vector]) -> Text {
  (stroke[..1] + stroke).map(point => "{point.x},{point.y.to_fixed(1)}").join(" ")
}

pub view ChalkLine() {
  for i, stroke in @drawn.strokes() key i {
    <polyline class="chalk-line" points={points_of(stroke)}/>
  }
}

// Joins the chalk to the real top of the pile.
pub view Misses(pile: Pile) {
  for i, miss in @drawn.misses(pile) key i {
    <path class="miss" d="M {miss.guess.x} {miss.guess.y.to_fixed(1)} V {miss.truth.to_fixed(1)}"/>
  }
}
