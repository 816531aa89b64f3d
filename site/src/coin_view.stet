// Draws a coin.
import ./coin { coin_radius }

// Its middle is at the origin.
pub view CoinFace() {
  <circle class="coin" r={coin_radius}/>
  <circle class="rim" r={coin_radius - 0.25}/>
  <text y="0.45">"25¢"</text>
}
