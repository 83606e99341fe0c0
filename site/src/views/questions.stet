// What the player is asked before a game is ended or erased.
import widgets/dialog
import ../session

pub action ask_to_start_over() {
  skip if running

  seen = session.career
  detail = "The machine goes back to chalk. You keep any medals and wagers that it has won."
  if await dialog.confirm("Start this invention again?", detail: detail, accept: "Start again") {
    session.start_over(seen)
  }
}

pub action ask_to_unveil() {
  skip if running

  seen = session.career
  missing = session.plaque.unbuilt().with_noun("missing part", "missing parts")
  loops = session.plaque.paradoxes().with_noun("paradox", "paradoxes")
  detail = "The plaque will admit to {missing} and {loops}, and you still have time to work."
  is_done = session.shop.allowed_moves().is_empty()
  if is_done or await dialog.confirm("Unveil it as it is?", detail: detail, accept: "Unveil it") {
    session.unveil(seen)
  }
}
