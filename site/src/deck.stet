// The controls, which are dressed as the front of a video recorder.
import icons { Icon }
import ./aim
import ./caption_switch
import ./films { film }
import ./meter { Levels, levels_at }
import ./playback
import ./replay
import ./session
import ./throw { describe_tilt, hardest_shove, steepest_tilt }

pub view Deck() {
  <section class="deck" aria-label="Controls">
    if session.visit.phase == :looking {
      <Display in_hand={replay.in_hand} in_bin={replay.in_bin} coins={replay.coins_left}/>
      <ReplayControls/>
    } else {
      <Display
        in_hand={session.visit.game.in_hand}
        in_bin={session.visit.game.in_bin()}
        coins={session.visit.game.coins_left}
      />
      <AimControls/>
    }
    <button
      class="icon subtitles"
      aria-label="Show captions"
      title="Captions"
      aria-pressed={caption_switch.is_on}
      on.click={caption_switch.toggle()}
    >
      <Icon name={if caption_switch.is_on { icons.captions } else { icons.captions_off }}/>
    </button>
  </section>
}

view Display(in_hand: Int, in_bin: Int, coins: Int) {
  <div class="display">
    <dl><dt>"In hand"</dt><dd id="in-hand">{in_hand.zero_pad(2)}</dd></dl>
    <dl><dt>"In bin"</dt><dd id="in-bin">{in_bin.zero_pad(2)}</dd></dl>
    <dl><dt>"Coins"</dt><dd id="coins">{coins}</dd></dl>
    <Meters/>
  </div>
}

view Meters() {
  live levels = if playback.is_sounding and playback.playhead is some(playhead) {
    levels_at(session.visit.game.drops[playhead.number].cues(), playhead.ms)
  } else {
    Levels {}
  }

  <div class="meters" aria-hidden="true">
    <Meter id="left-meter" ear="L" level={@levels.left}/>
    <Meter id="right-meter" ear="R" level={@levels.right}/>
  </div>
}

view Meter(ear: Str, level: Int, ...div) {
  <div class="meter" ...>
    <b>{ear}</b>
    for segment in 0..meter.segments { <i class.lit={segment < level}></i> }
  </div>
}

view AimControls() {
  live tilt: Int = aim.current.tilt
  live shove: Int = aim.current.shove

  <div class="dial">
    <label for="tilt">"Tilt"</label>
    <span id="tilt-reading" class="reading">{describe_tilt(@tilt)}</span>
    <input
      id="tilt"
      type="range"
      min={-steepest_tilt}
      max={steepest_tilt}
      aria-valuetext={describe_tilt(@tilt)}
      value={@tilt}
      on.input={aim.set_tilt(value)}
    />
  </div>
  <div class="dial">
    <label for="shove">"Shove"</label>
    <span id="shove-reading" class="reading">"{@shove} of {hardest_shove}"</span>
    <input
      id="shove"
      type="range"
      min="1"
      max={hardest_shove}
      value={@shove}
      on.input={aim.set_shove(value)}
    />
  </div>

  // A disabled button would lose the focus after every drop, so these only say that they're
  // disabled.
  <button
    id="post"
    class="primary post"
    aria-disabled={not session.can_post}
    on.click={session.post_tape()}
  >
    if session.can_post { "Post it" } else { "Listen…" }
  </button>
  <button
    class="drop-coin"
    aria-disabled={not session.visit.can_drop_coin()}
    on.click={session.spend_coin()}
  >
    "Drop a coin"
  </button>
  <button
    class="take-back"
    aria-disabled={not session.visit.can_take_back()}
    on.click={session.take_back()}
  >
    "Take it back"
  </button>
}

view ReplayControls() {
  playhead = replay.playhead else return
  name = session.visit.game.name_of(playhead.number)

  <div class="transport">
    <button class="icon" aria-label="Previous tape" on.click={replay.skip_drops(-1)}>
      <Icon name={icons.skip_back}/>
    </button>
    <button
      class="icon"
      aria-label={if replay.mode == :paused { "Play" } else { "Pause" }}
      on.click={replay.play_or_pause()}
    >
      <Icon name={if replay.mode == :paused { icons.play } else { icons.pause }}/>
    </button>
    <button class="icon" aria-label="Next tape" on.click={replay.skip_drops(1)}>
      <Icon name={icons.skip_forward}/>
    </button>
  </div>
  <div class="dial scrubber">
    <label for="position">"Replay"</label>
    <span class="reading">
      match session.visit.game.drops[playhead.number].thing {
        :tape => "{replay.in_bin}. {film(replay.in_bin - 1).title}"
        :coin => "{name}"
      }
    </span>
    <input
      id="position"
      type="range"
      min="0"
      max={replay.end_ms}
      aria-valuetext={name}
      value={replay.position_ms}
      on.input={replay.seek(value)}
    />
  </div>
}
