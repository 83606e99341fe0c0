import icons { Icon }
import ../session
import ./bench { Bench }
import ./brass_plaque { BrassPlaque }
import ./calendar { Calendar }
import ./diagram { Diagram }
import ./part_tabs { PartTabs }
import ./scene { Scene }
import ./speech { Speech }

pub view WorkshopScreen() {
  <TopBar/>
  <main class="workshop">
    <Scene/>
    <Speech/>
    <section id="sources" class="sources" aria-label="Where each idea comes from">
      <PartTabs/>
      <Diagram/>
    </section>
    <Bench/>
    <Calendar/>
    <BrassPlaque/>
  </main>
}

view TopBar() {
  <header class="top-bar dark">
    <h1>{session.invention.title}</h1>
    <p class="countdown">
      <strong>{session.shop.weeks_left().with_noun("week", "weeks")} " left"</strong>
      <span>"{session.shop.week} of {session.invention.deadline} spent"</span>
    </p>
    <button class="ghost" disabled={session.shop.diary.is_empty()} on.click={session.undo()}>
      <Icon name={icons.undo_2}/>"Undo"
    </button>
  </header>
}
