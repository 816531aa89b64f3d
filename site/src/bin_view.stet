// Draws the inside of the bin, as it's seen once the wall has turned transparent.
import ./bin { Fixture, flap_space, floor_depth, half_width, lid_depth }
import ./coin_view { CoinFace }
import ./drop { Cue, Drop, slipping_away_ms }
import ./pile { tick_ms }
import ./slab { Slab }
import ./slab_view { Outline, placement }
import ./tape_view { Spine }

// A contact's ring spreads for this long.
const ring_ms = 400

// `blocker` is the number of a tape to point out as the one that jammed the slot.
pub view Cutaway(
  fixtures: [Fixture],
  drop: Frozen<Drop>,
  ms: Int,
  blocker: Int?,
  shows_contacts: Bool,
) {
  live tapes = drop.frame_at(ms).tapes

  <g class="cutaway">
    <Interior/>
    for i, fixture in bin.clutter_in(fixtures) key i {
      <Clutter fixture={fixture}/>
    }
    <Outline class="flap-space" class.blocked={blocker is not none} slab={flap_space}/>
    <text class="flap-name" y="-3.8">"FLAP"</text>
    if shows_contacts { <polyline class="trail" points={trail_of(drop, ms)}/> }
    <FallingCoin drop={drop} ms={ms}/>
    for number, tape in @tapes key number {
      <g class="piled" transform={placement(tape)}><Spine number={number}/></g>
    }
    if blocker is some(number) and @tapes.get(number) is some(tape) {
      <Outline class="blocker" slab={tape}/>
    }
    <Front/>
    if shows_contacts {
      for i, cue in drop.cues() key i {
        if 0 <= ms - cue.ms < ring_ms { <Ring cue={cue} age={F64(ms - cue.ms) / F64(ring_ms)}/> }
      }
    }
  </g>
}

// Once it has landed, a coin shrinks and fades as it slips away behind the pile.
view FallingCoin(drop: Frozen<Drop>, ms: Int) {
  center = drop.frame_at(ms).coin else return
  nearness = min(F64(drop.duration_ms() - ms) / F64(slipping_away_ms), 1.0)

  if nearness > 0.0 {
    <g
      class="falling-coin"
      transform="translate({center.x.to_fixed(2)} {center.y.to_fixed(2)}) scale({(0.6 + 0.4 * nearness).to_fixed(2)})"
      opacity={nearness.to_fixed(2)}
    >
      <CoinFace/>
    </g>
  }
}

const inside = Slab.level(-half_width, lid_depth, half_width, floor_depth)

view Interior() {
  <linearGradient id="interior" x2="0" y2="1">
    <stop offset="0" stop-color="#6c7fa8"/>
    <stop offset="1" stop-color="#333f68"/>
  </linearGradient>
  <Outline fill="url(#interior)" slab={inside}/>
  for rib in -2..=2 {
    <path class="rib" d="M {F64(rib) * half_width / 2.5} {lid_depth} V {floor_depth}"/>
  }
}

// The bin's steel shell, and a trace of the wall's tiles, like a reflection in glass.
view Front() {
  <Outline
    class="casing"
    slab={Slab.level(-half_width - 0.6, lid_depth - 0.6, half_width + 0.6, floor_depth + 0.6)}
  />
  <Outline class="ghost-tiles" fill="url(#tiles)" slab={inside}/>
}

view Clutter(fixture: Fixture) {
  live slab = fixture.slab

  if fixture.material == :carton {
    <Outline class="carton" slab={@slab}/>
    <g transform={placement(@slab)}>
      <rect class="packing-tape" x="-1" y={-@slab.half_thickness} width="2" height="3"/>
      <text class="stencil" y="1.6">
        if @slab.half_length > 6.0 { "POPCORN" } else { "STOCK" }
      </text>
    </g>
  } else {
    <Outline class="panel" slab={@slab}/>
  }
}

// Marks where a sound came from. A harder blow spreads further.
view Ring(cue: Cue, age: F64) {
  live point = cue.contact.point()
  live reach = if cue.contact is :flap_shut(_) {
    2.0
  } else {
    1.0 + min(cue.contact.speed(), 150.0) / 25.0
  }

  <circle
    class="ring ring-{cue.contact.material().name}"
    cx={@point.x.to_fixed(2)}
    cy={@point.y.to_fixed(2)}
    r={(0.3 + @reach * age.sqrt()).to_fixed(2)}
    opacity={(1.0 - age).to_fixed(2)}
  />
}

// The path of the coin or the newest tape so far.
fn trail_of(drop: Drop, until_ms: Int) -> Text {
  var points = ""
  for ms in 0..=until_ms by 4 * tick_ms {
    frame = drop.frame_at(ms)
    center = frame.coin else (frame.tapes.last()?.center else continue)
    points.add("{center.x.to_fixed(1)},{center.y.to_fixed(1)} ")
  }

  points
}
