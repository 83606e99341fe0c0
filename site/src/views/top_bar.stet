import icons { Icon }
import ../session
import ./questions

pub view TopBar() {
  <header id="top" class="top-bar dark">
    <button
      class="ghost icon"
      aria-label="All inventions"
      data-tip="All inventions"
      on.click={session.open(none)}
    >
      <Icon name={icons.arrow_left}/>
    </button>
    <h1 tabindex="-1" autofocus>{session.invention.title}</h1>
    <p class="countdown">
      <strong>{session.shop.weeks_left().with_noun("week", "weeks")} " left"</strong>
      <span>"{session.shop.week} of {session.invention.deadline} spent"</span>
    </p>
    <button class="ghost" disabled={session.shop.steps_taken() == 0} on.click={session.undo()}>
      <Icon name={icons.undo_2}/><span class="words">"Undo"</span>
    </button>
    <button
      class="ghost"
      disabled={session.shop.steps_taken() == 0}
      on.click={questions.ask_to_start_over()}
    >
      <Icon name={icons.rotate_ccw}/><span class="words">"Start over"</span>
    </button>
    <button on.click={questions.ask_to_unveil()}>
      <Icon name={icons.landmark}/><span class="words">"Go to the Exhibition"</span>
    </button>
  </header>
}
