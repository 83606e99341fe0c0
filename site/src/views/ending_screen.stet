import ../session
import ../story/epilogues { epilogue }
import ./brass_plaque { BrassPlaque }
import ./goals { Goals }
import ./museum { Museum }
import ./questions
import ./wager_list { WagerList }

pub view EndingScreen() {
  <main class="ending">
    <header>
      <p class="eyebrow">"One hundred years later"</p>
      <h1 tabindex="-1" autofocus>{session.visitor.era.title}</h1>
    </header>
    <div class="hall">
      <Museum/>
      <section class="epilogue paper" aria-label="How it turned out">
        <p>{epilogue(session.visitor.era)}</p>
        <Goals/>
        <div class="row">
          <button class="primary" on.click={session.open(none)}>"All inventions"</button>
          <button on.click={questions.ask_to_start_over()}>"Try another history"</button>
          <button on.click={session.undo()}>"Back to 1899"</button>
        </div>
      </section>
      <WagerList/>
    </div>
    <BrassPlaque/>
  </main>
}
