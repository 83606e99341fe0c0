// Nothing can be measured, so a wait leaves its button to move, and the test needs no Chromium.
pub data NoLayout {}

pub NoLayout is Layout {
  fn rect(self, _selector: Str) -> page.Rect? { none }
}
