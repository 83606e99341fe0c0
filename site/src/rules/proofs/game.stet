part of game

proof fn refusal_is_final(invention: Invention, steps: [Step], refused: Int, later: Int) {
  require 0 <= refused < later <= steps.size, outcome(invention, steps[..refused + 1]) is none
  decreases later
  claim outcome(invention, steps[..later]) is none

  if later > refused + 1 { refusal_is_final(invention, steps, refused, later - 1) }
}

// Steps that are all allowed are replayed to the end.
pub proof fn replays_in_full(invention: Invention, steps: [Step], shop: Workshop) {
  require outcome(invention, steps) == shop
  claim replay(invention, steps) == shop
}

// A wait that's allowed after some steps is replayed too.
pub proof fn replays_wait(invention: Invention, made: [Step], shop: Workshop, steps: [Step]) {
  require outcome(invention, made) == shop, shop.allows_step(:wait), steps == made + [Step.wait]
  claim replay(invention, steps).steps_taken() == steps.size
  claim replay(invention, steps).week == shop.week + 1

  prove steps[..made.size] == made and steps[..steps.size] == steps
  prove replay(invention, steps).steps_taken() >= made.size
  prove outcome(invention, steps) == replay(invention, steps)
}
