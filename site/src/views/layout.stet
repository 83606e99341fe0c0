// What the views ask of the browser's layout.
import page

// The stylesheets put the page in one column by this same query.
pub fn is_single_column() -> Bool { Window.matches_media("(max-width: 900px)") }

// A test that measures anything has to run in Chromium, which is slow. Every wait measures its
// button, so it does that through this port, and a test that doesn't care can provide NoLayout.
pub port Layout {
  rect(selector: Str) -> page.Rect?
}

pub data BrowserLayout {}

pub BrowserLayout is Layout {
  fn rect(self, selector: Str) -> page.Rect? { page.rect(selector) }
}
