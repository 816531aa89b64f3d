// Draws videotapes.
import ./films { film }
import ./game { tape_count }
import ./throw { tape_length, tape_thickness }

// A tape's spine, with its middle at the origin.
pub view Spine(number: Int) {
  live shown = film(number)
  live left = -tape_length / 2.0
  live top = -tape_thickness / 2.0

  <rect class="case" x={@left} y={@top} width={tape_length} height={tape_thickness} rx="0.3"/>
  <rect x="-9" y="-1.15" width="18" height="2.3" rx="0.2" fill={@shown.color}/>
  <rect class="label" x="-6" y="-1.15" width="13.4" height="2.3"/>
  <text class="serial" x="-7.5" y="0.55">"{number + 1}"</text>
  <text class="title" x="0.7" y="0.52">{@shown.title}</text>
  <rect class="gloss" x="-9.3" y="-1.45" width="18.6" height="0.7" rx="0.3"/>
}

// The tapes that are waiting their turn, in an untidy stack on the pavement. The next is on top.
pub view Stack(count: Int) {
  <g transform="translate(-49 42.4)">
    if count > 0 { <ellipse class="shadow" cy="0.2" rx="13" ry="1.2"/> }
    for height in 0..count {
      x = F64(height * height * 7 % 11) * 0.26 - 1.3
      <g class="waiting" transform="translate({x} {-(F64(height) + 0.5) * tape_thickness})">
        <Spine number={tape_count - 1 - height}/>
      </g>
    }
  </g>
}
