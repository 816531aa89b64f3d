// The player's best on each night, which all of a browser's tabs share.
import storage
import ./night { Night }
import ./scores { Scores }

live saved = storage.slot("scores", Scores {})
pub live scores = @saved.value

pub fn note(night: Night, returned: Int) { @saved.change(it => it.note(night, returned)) }
