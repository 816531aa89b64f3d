// The Night Return Slot: post videotapes into a bin that you can't see, and judge the pile by ear.
import ./slot_view { Slot }
import ./storefront { Storefront, view_box }
import ./tape_view { Stack }

view Page() {
  <main class="dark">
    <h1 class="sr-only">"The Night Return Slot"</h1>
    <div class="street">
      <Storefront/>
      <svg viewBox={view_box} role="img" aria-label="A slot in a tiled wall">
        <Slot flap_opening={0.0}/>
        <Stack count={20}/>
      </svg>
    </div>
  </main>
}
