// Whether a pinch has left only part of the page showing. Fingers are then left to the browser, so
// that they can slide the page and zoom out.
import browser

pub var is_zoomed = false

// A reload keeps the zoom, so the page may start with one.
task follow_zoom {
  viewport = window.visual_viewport else return
  loop {
    // The scale wouldn't do, since a phone may show the whole page at under 1.
    @is_zoomed = viewport.width < F64(document.document_element.client_width) - 1
    _ = await viewport.next_resize()
  }
}
