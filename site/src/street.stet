// Everything in the street that moves, in one picture over the storefront.
import ./session
import ./slot_view { AimPath, HeldTape, Slot, flap_opening_at }
import ./storefront { Storefront, view_box }
import ./tape_view { Stack }

pub view Street() {
  <div class="street">
    <Storefront/>
    <svg id="wall" viewBox={view_box} role="img" aria-label="A slot in a tiled wall">
      match session.visit.phase {
        :aiming => <Aiming/>
        :listening(ms) => <Listening ms={ms}/>
        :looking => <Stack count={session.visit.game.in_hand}/>
      }
    </svg>
  </div>
}

view Aiming() {
  <Stack count={session.visit.game.in_hand - 1}/>
  <Slot flap_opening={0.0}/>
  <AimPath throw={session.aim}/>
  <HeldTape number={session.visit.game.in_bin()} throw={session.aim}/>
}

view Listening(ms: Int) {
  drop = session.visit.latest_drop() else return

  <Stack count={session.visit.game.in_hand}/>
  <Slot flap_opening={flap_opening_at(drop, ms)}/>
  if ms < 0 {
    <HeldTape number={session.visit.game.in_bin() - 1} throw={drop.throw} ms={ms}/>
  }
}
