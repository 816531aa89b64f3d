// The Night Return Slot: post videotapes into a bin that you can't see, and judge the pile by ear.
import widgets/dialog
import ./deck { Deck }
import ./keys
import ./notice { Paper }
import ./speaker { Speaker, WebAudio }
import ./street { Street }

with Speaker = WebAudio {}

// No handler, action or task can give the speaker a sound that isn't in a drop.
claim never uses Speaker.play except [speaker.play_drop]

view Page() {
  <main
    class="dark"
    on.keydown={keys.press(event)}
    on.keyup={keys.release(event)}
    on.mousedown={keys.note_click(event)}
  >
    <h1 class="sr-only">"The Night Return Slot"</h1>
    <Street/>
    <Deck/>
    <Paper/>
    <dialog.ConfirmDialog/>
  </main>
}
