// The closed video store, which never moves. It's drawn in the bin's own centimeters, and runs well
// past the view box so that it fills a window of any shape.
import ./bin

pub const view_box = "-33 -35 66 83"

pub view Storefront() {
  <svg viewBox={view_box} aria-hidden="true">
    <Paints/>
    <rect fill="url(#tiles)" x="-300" y="-200" width="600" height="241"/>
    <ShopWindow x={-137.0}/>
    <ShopWindow x={37.0}/>
    <rect fill="url(#dusk)" x="-300" y="-200" width="600" height="241"/>
    <Pavement/>
    <ellipse fill="url(#pink-glow)" cy="-24" rx="70" ry="44"/>
    <path
      fill="url(#lamplight)"
      d="M -5 -14 H 5 L {bin.half_width + 6.0} 41 H {-bin.half_width - 6.0} Z"
    />
    <rect class="lamp" x="-5.5" y="-15.4" width="11" height="1.5" rx="0.7"/>
    <rect class="bulb" x="-4.5" y="-14.1" width="9" height="0.5" rx="0.25"/>
    <NeonSign/>
  </svg>
}

view Paints() {
  <defs>
    <pattern id="tiles" width="12" height="8" x="0" y="1" patternUnits="userSpaceOnUse">
      <rect width="12" height="8" fill="#0b1c28"/>
      <rect x="0.15" y="0.15" width="11.7" height="3.7" rx="0.4" fill="#17414f"/>
      <rect x="-5.85" y="4.15" width="11.7" height="3.7" rx="0.4" fill="#153b4b"/>
      <rect x="6.15" y="4.15" width="11.7" height="3.7" rx="0.4" fill="#153b4b"/>
      <path
        d="M 0.8 0.6 h 7 M 6.8 4.6 h 4.5"
        stroke="#fff"
        stroke-opacity="0.07"
        stroke-width="0.3"
      />
    </pattern>
    <radialGradient id="dusk" cx="0" cy="0" r="125" gradientUnits="userSpaceOnUse">
      <stop offset="0.2" stop-color="#0b0a18" stop-opacity="0"/>
      <stop offset="1" stop-color="#0b0a18" stop-opacity="0.85"/>
    </radialGradient>
    <radialGradient id="pink-glow">
      <stop offset="0" stop-color="#ff3d96" stop-opacity="0.34"/>
      <stop offset="1" stop-color="#ff3d96" stop-opacity="0"/>
    </radialGradient>
    <linearGradient id="lamplight" x2="0" y2="1">
      <stop offset="0" stop-color="#ffd98a" stop-opacity="0.26"/>
      <stop offset="1" stop-color="#ffd98a" stop-opacity="0"/>
    </linearGradient>
    <filter id="haze" x="-30%" y="-100%" width="160%" height="300%">
      <feGaussianBlur stdDeviation="0.9"/>
    </filter>
  </defs>
}

// Through the glass, the shelves are just visible by the light of the sign.
view ShopWindow(x: F64) {
  <g transform="translate({x} 0)">
    <rect class="glass" y="-30" width="100" height="60"/>
    for row in 0..4 {
      top = -26.5 + F64(row) * 14.0
      for place in 0..31 {
        hue = (place * place * 37 + row * 91) % 360
        if hue % 7 != 0 {
          <rect
            x={2.0 + F64(place) * 3.1}
            y={top}
            width="2.7"
            height="10.5"
            fill="hsl({hue} 38% 19%)"
          />
        }
      }
      <rect class="shelf" y={top + 10.5} width="100" height="0.9"/>
    }
    <path class="sheen" d="M 14 -30 h 9 l -20 60 h -3 v -18 Z M 88 -30 h 4 l -20 60 h -4 Z"/>
    <rect class="frame" y="-30" width="100" height="60"/>
    <rect class="sill" x="-1.5" y="30" width="103" height="1.8"/>
  </g>
}

view Pavement() {
  <rect class="pavement" x="-300" y="41" width="600" height="200"/>
  for slab in -8..=8 {
    <path class="joint" d="M {slab * 24 + 12} 41 L {(slab * 24 + 12) * 3} 91"/>
  }
  <path class="joint" d="M -300 41 H 300"/>
  <ellipse fill="url(#pink-glow)" cy="46" rx="48" ry="5"/>
}

// The words are drawn twice, blurred and then sharp, to make them glow.
view NeonSign() {
  <rect class="signboard" x="-30" y="-32.5" width="60" height="15.5" rx="2"/>
  <g filter="url(#haze)" class="halo"><NeonWords/></g>
  <g class="tubes"><NeonWords/></g>
}

view NeonWords() {
  <text class="neon-name" y="-24" textLength="50" lengthAdjust="spacingAndGlyphs">
    "Night Return"
  </text>
  <text class="neon-hours" y="-19" textLength="46">"VIDEO STORE CLOSED"</text>
}
