// The menus and the result can be zoomed, for reading, and the zoom outlasts them. Until it's
// undone, fingers on the field only move the view.
import browser

pub var is_zoomed = false

// Whether a finger has tried the field since it was zoomed.
pub var is_in_the_way = false

task follow_view {
  viewport = window.visual_viewport else return
  loop {
    // The scale won't do for this, since a phone that shows a "desktop site" begins below 1.
    @is_zoomed = viewport.width + 1.0 < F64(document.document_element.client_width)
    if not @is_zoomed { @is_in_the_way = false }
    _ = await viewport.next_resize()
  }
}

pub fn note_in_the_way() { @is_in_the_way = true }
