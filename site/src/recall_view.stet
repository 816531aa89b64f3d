// The list of all that has gone through the slot tonight, from which any of it can be heard again.
import icons { Icon }
import ./caption_switch
import ./captions { captions_of }
import ./drop { Drop }
import ./recall
import ./session
import ./throw { describe_tilt }

pub view HeardSoFar() {
  if not session.visit.ended_drops().is_empty() {
    <section aria-labelledby="heard-title">
      <h2 id="heard-title">"Hear it again"</h2>
      <div class="scroller">
        <ol id="heard">
          for number, drop in session.visit.ended_drops() key number {
            <li><Entry number={number} drop={drop}/></li>
          }
        </ol>
      </div>
    </section>
  }
}

view Entry(number: Int, drop: Frozen<Drop>) {
  live captions = captions_of(drop.cues())

  <button
    class="plain entry entry-{drop.thing.name}"
    aria-current={recall.is_playing and recall.playhead?.number == number}
    aria-disabled={not recall.can_hear}
    on.click={recall.hear(number)}
  >
    <span class="heading">
      <Icon name={icons.play}/>
      <b class="entry-name">{session.visit.game.name_of(number)}</b>
      " "
      <span class="entry-aim">"{describe_tilt(drop.throw.tilt)}, shove {drop.throw.shove}"</span>
    </span>
    if caption_switch.is_on {
      for i, caption in @captions key i { <span class="entry-caption">{caption.words()}</span> }
    }
  </button>
}
