// The logbook's entries, as the browser keeps them.
import storage
import ./logbook { Entry, Logbook }

// Each lot of gravel has its own record, so no tab saves over another's, and one that can't be read
// is left out by itself.
live saved = storage.records<Entry>("logbook", shows_notice: false)

pub live book = Logbook(@saved.all)
pub live is_loading = @saved.is_loading
pub live is_unsaved = @saved.has_failed or @saved.is_unavailable
