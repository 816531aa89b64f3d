// Draws the slot, and the tape that's being held up to it.
import ./bin { flap_space }

pub view Slot(flap_opening: F64) {
  live (half_width, half_height) = (flap_space.half_length, flap_space.half_thickness)

  <defs>
    <linearGradient id="steel" x2="0.25" y2="1">
      <stop offset="0" stop-color="#d9d3cf"/>
      <stop offset="0.45" stop-color="#8e93a3"/>
      <stop offset="1" stop-color="#565c72"/>
    </linearGradient>
  </defs>
  <rect class="plate-shadow" x="-13" y="-8" width="26" height="18" rx="1.2"/>
  <rect fill="url(#steel)" x="-13" y="-9" width="26" height="18" rx="1.2"/>
  for (x, y) in [(-11.7, -7.7), (11.7, -7.7), (-11.7, 7.7), (11.7, 7.7)] key (x.bits(), y.bits()) {
    <circle class="screw" cx={x} cy={y} r="0.5"/>
  }
  <rect class="opening" x={-@half_width} y={-@half_height} width={2.0 * @half_width} height={2.0 * @half_height}/>

  // The flap is hinged along its top and swings inward, so from the street it looks shorter.
  <g class="flap" transform="translate(0 {-@half_height}) scale(1 {flap_opening.cos().to_fixed(3)})">
    <rect fill="url(#steel)" x={0.2 - @half_width} y="0.2" width={2.0 * @half_width - 0.4} height={2.0 * @half_height - 0.4}/>
    <text class="stamp" y="3.5">"RETURNS"</text>
    <text class="stamp fine" y="11.4">"BE KIND, REWIND"</text>
  </g>
}
