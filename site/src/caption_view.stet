// Shows the captions along the foot of the street, as a television would.
import ./captions { captions_of }
import ./drop { Drop }

// Each caption appears when its sound does, and not before.
pub view Captions(drop: Frozen<Drop>, ms: Int) {
  live all = captions_of(drop.cues())

  for i, caption in @all key i {
    if caption.ms <= ms {
      <p class="caption" class.hardest={caption.is_hardest}>{caption.words()}</p>
    }
  }
}
