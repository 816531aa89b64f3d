// Draws the slot, and the tape or the coin that's being held up to it.
import ./bin { flap_space }
import ./coin_view { CoinFace }
import ./drop { Drop }
import ./pile { gravity }
import ./slab
import ./slab_view { Outline }
import ./tape_view { Spine }
import ./throw { Throw, level_tape }
import ./visit { shove_ms }

pub view Slot(flap_opening: F64) {
  live (half_width, half_height) = (flap_space.half_length, flap_space.half_thickness)

  <defs>
    <linearGradient id="steel" x2="0.25" y2="1">
      <stop offset="0" stop-color="#d9d3cf"/>
      <stop offset="0.45" stop-color="#8e93a3"/>
      <stop offset="1" stop-color="#565c72"/>
    </linearGradient>
  </defs>
  <rect class="plate-shadow" x="-13" y="-8" width="26" height="18" rx="1.2"/>
  <rect fill="url(#steel)" x="-13" y="-9" width="26" height="18" rx="1.2"/>
  for (x, y) in [(-11.7, -7.7), (11.7, -7.7), (-11.7, 7.7), (11.7, 7.7)] key (x.bits(), y.bits()) {
    <circle class="screw" cx={x} cy={y} r="0.5"/>
  }
  <Outline class="opening" slab={flap_space}/>

  // The flap is hinged along its top and swings inward, so from the street it looks shorter.
  <g
    class="flap"
    transform="translate(0 {-@half_height}) scale(1 {flap_opening.cos().to_fixed(3)})"
  >
    <rect
      fill="url(#steel)"
      x={0.2 - @half_width}
      y="0.2"
      width={2.0 * @half_width - 0.4}
      height={2.0 * @half_height - 0.4}
    />
    <text class="stamp" y="3.5">"RETURNS"</text>
    <text class="stamp fine" y="11.4">"BE KIND, REWIND"</text>
  </g>
}

// How far through the shove the hand is, from 0 to 1. It speeds up as it goes.
fn shove_progress(ms: Int) -> F64 { (F64(ms + shove_ms) / F64(shove_ms)).clamp(0.0, 1.0).powi(2) }

// Before a drop's first frame, the flap is being pushed open.
pub fn flap_opening_at(drop: Drop, ms: Int) -> F64 {
  drop.frame_at(ms).flap_opening * shove_progress(ms)
}

// The tape is drawn back toward you for a harder shove, so it looks larger.
fn nearness_of(throw: Throw, progress: F64) -> F64 {
  (0.08 + 0.04 * F64(throw.shove)) * (1.0 - progress)
}

pub fn held_placement(throw: Throw, progress: F64 = 0.0) -> Text {
  "rotate({throw.tilt}) scale({(1.0 + nearness_of(throw, progress)).to_fixed(3)})"
}

pub view HeldTape(number: Int, throw: Throw, ms: Int = -shove_ms) {
  live progress = shove_progress(ms)

  <g class="held" opacity={1.0 - @progress.powi(3)}>
    <g transform="translate(0 {nearness_of(throw, @progress) * 7.0}) rotate({throw.tilt})">
      <Outline class="held-shadow" slab={level_tape} rx="0.6"/>
    </g>
    <g class="held-tape" transform={held_placement(throw, @progress)}>
      <Spine number={number}/>
    </g>
  </g>
}

pub view HeldCoin(ms: Int) {
  live progress = shove_progress(ms)

  <g
    class="held-coin"
    opacity={1.0 - @progress.powi(3)}
    transform="scale({(1.8 - 0.8 * @progress).to_fixed(3)})"
  >
    <CoinFace/>
  </g>
}

// The start of the path that the tape will take, which says nothing about what's in its way.
pub view AimPath(throw: Throw) {
  live sideways = throw.tape().velocity.x

  for step in 5..=14 {
    seconds = F64(step) * 0.03
    (x, y) = (@sideways * seconds, gravity * seconds * seconds / 2.0)
    if x.abs() < bin.half_width and flap_space.distance_to(slab.vector(x, y)) > 2.6 {
      <circle
        class="aim-dot"
        cx={x.to_fixed(2)}
        cy={y.to_fixed(2)}
        r="0.38"
        opacity={1.0 - F64(step) / 18.0}
      />
    }
  }
}
