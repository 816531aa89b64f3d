// What the captions and the meters follow, whether it's a fall, an entry or the replay.
import ./recall
import ./replay
import ./session
import ./timeline { Playhead }

// The drop that's being heard or was heard last, and how far it has got. A take-back leaves none.
pub live playhead: Playhead? = match session.visit.phase {
  :looking => replay.playhead
  :listening(ms) => Playhead { number: session.visit.game.drops.size - 1, ms }
  :aiming if recall.playhead is not none => recall.playhead
  :aiming if session.visit.has_just_taken_back() => none
  :aiming => timeline.locate(session.visit.game.drops, timeline.end_of(session.visit.game.drops))
}

pub live is_sounding =
  session.visit.phase is :listening(_) or replay.mode == :playing or recall.is_playing
