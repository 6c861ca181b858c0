// The logbook's entries, as the browser keeps them.
import page
import storage
import ./logbook { Entry, Logbook }
import ./weighing { Weighing }

// Each lot of gravel has its own record, so no tab saves over another's, and one that can't be read
// is left out by itself.
live saved = storage.records<Entry>("logbook", shows_notice: false)

// Another tab or a later visit may be given the same seed, and that's another lot of gravel.
var visit = page.uuid()

pub live book = Logbook(@saved.all)
pub live is_loading = @saved.is_loading
pub live is_unsaved = @saved.has_failed or @saved.is_unavailable

fn key_of(seed: Int) -> Text { "{@visit}-{seed}" }

pub fn has_ring(seed: Int) -> Bool { @saved.all.get(key_of(seed))?.weighing.ring is not none }

pub fn write(seed: Int, weighing: Weighing) {
  @saved.set(key_of(seed), logbook.entry_for(weighing, Clock.now(), @saved.all))
}
