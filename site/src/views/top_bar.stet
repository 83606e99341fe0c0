import icons { Icon }
import widgets/dialog
import ../session

pub view TopBar() {
  <header id="top" class="top-bar dark">
    <button
      class="ghost icon"
      aria-label="All inventions"
      data-tip="All inventions"
      on.click={session.open(none)}
    >
      <Icon name={icons.arrow_left}/>
    </button>
    <h1 tabindex="-1" autofocus>{session.invention.title}</h1>
    <p class="countdown">
      <strong>{session.shop.weeks_left().with_noun("week", "weeks")} " left"</strong>
      <span>"{session.shop.week} of {session.invention.deadline} spent"</span>
    </p>
    <button class="ghost" disabled={session.shop.diary.is_empty()} on.click={session.undo()}>
      <Icon name={icons.undo_2}/><span class="words">"Undo"</span>
    </button>
    <button class="ghost" disabled={session.shop.diary.is_empty()} on.click={ask_to_start_over()}>
      <Icon name={icons.rotate_ccw}/><span class="words">"Start over"</span>
    </button>
    <button on.click={ask_to_unveil()}>
      <Icon name={icons.landmark}/><span class="words">"Go to the Exhibition"</span>
    </button>
  </header>
}

action ask_to_start_over() {
  skip if running

  seen = session.career
  detail = "The machine goes back to chalk. You keep any medals that it has won."
  if await dialog.confirm("Start this invention again?", detail: detail, accept: "Start again") {
    session.start_over(seen)
  }
}

action ask_to_unveil() {
  skip if running

  seen = session.career
  missing = session.plaque.unbuilt().with_noun("missing part", "missing parts")
  loops = session.plaque.paradoxes().with_noun("paradox", "paradoxes")
  detail = "The plaque will admit to {missing} and {loops}, and you still have time to work."
  is_done = session.shop.allowed_moves().is_empty()
  if is_done or await dialog.confirm("Unveil it as it is?", detail: detail, accept: "Unveil it") {
    session.unveil(seen)
  }
}
