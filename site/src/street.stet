// Everything in the street that moves, in one picture over the storefront.
import ./aim
import ./bin_view { Cutaway }
import ./caption_switch
import ./caption_view { Captions }
import ./chalk { ChalkLine, ChalkTip, Chalkboard, Misses, Ruler }
import ./grip { Grip }
import ./playback
import ./replay
import ./session
import ./slot_view { AimPath, HeldCoin, HeldTape, Slot, flap_opening_at }
import ./storefront { Storefront, view_box }
import ./tape_view { Stack }

pub view Street() {
  live description = if session.visit.phase == :looking {
    "The pile of tapes, seen through the wall"
  } else {
    "A slot in a tiled wall, with a bin hidden behind it"
  }

  <div class="street" class.in-play={session.visit.phase != :looking}>
    <Storefront/>
    <svg id="wall" viewBox={view_box} role="img" aria-label={@description}>
      <Ruler/>
      match session.visit.phase {
        :aiming => <Aiming/>
        :listening(ms) => <Listening ms={ms}/>
        :looking => <Looking/>
      }
      <ChalkLine/>
      if session.visit.phase != :looking {
        <Chalkboard/>
        <Grip/>
      }
    </svg>
    if session.visit.phase != :looking { <ChalkTip/> }
    <div class="captions" role="log" aria-label="Captions">
      if caption_switch.is_on and replay.mode != :rewinding { <LatestCaptions/> }
      if session.visit.game.drops.is_empty() {
        <p class="hint">"Drag the tape, let go, and listen."</p>
      }
    </div>
  </div>
}

view LatestCaptions() {
  playhead = playback.playhead else return

  <Captions
    key={playhead.number}
    drop={session.visit.game.drops[playhead.number]}
    ms={playhead.ms}
  />
}

view Aiming() {
  <Stack count={session.visit.game.in_hand - 1}/>
  <Slot flap_opening={0.0}/>
  <AimPath throw={aim.current}/>
  <HeldTape number={session.visit.game.in_bin()} throw={aim.current}/>
}

view Listening(ms: Int) {
  drop = session.visit.latest_drop() else return

  <Stack count={session.visit.game.in_hand}/>
  <Slot flap_opening={flap_opening_at(drop, ms)}/>
  if ms < 0 {
    match drop.thing {
      :tape => <HeldTape number={session.visit.game.in_bin() - 1} throw={drop.throw} ms={ms}/>
      :coin => <HeldCoin ms={ms}/>
    }
  }
}

view Looking() {
  playhead = replay.playhead else return

  <Stack count={replay.in_hand}/>

  // The cutaway fades in over this.
  <Slot flap_opening={0.0}/>
  <Cutaway
    fixtures={session.visit.game.pile.fixtures}
    drop={session.visit.game.drops[playhead.number]}
    ms={playhead.ms}
    blocker={if replay.is_at_end { session.visit.game.jammed_by() } else { none }}
    shows_contacts={replay.mode != :rewinding and not replay.is_at_end}
  />
  if replay.is_at_end { <Misses pile={session.visit.game.pile}/> }
  <OnScreenDisplay/>
}

// The words that a video recorder puts in the corner of the picture.
view OnScreenDisplay() {
  <text class="on-screen" x="-27.3" y="-8">
    match replay.mode {
      :playing => "Play"
      :rewinding => "Rewind"
      :paused if not replay.is_at_end => "Pause"
      :paused => if session.visit.game.jammed_by() is none { "All in" } else { "Jammed" }
    }
  </text>
}
