// Whether captions are shown, which each tab chooses for itself.
import storage

live saved = storage.slot("captions", true, area: :session)
pub live is_on = @saved.value

pub fn toggle() { @saved.set(not @is_on) }
