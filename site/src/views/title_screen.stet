import ../art/machine { Machine }
import ../art/skyline { Skyline }
import ../art/traveler { Traveler }
import ../rules/future { Era, Visitor }
import ../rules/inventions { Invention }
import ../rules/wagers { wagers_on }
import ../session
import ../story/voices { cause }
import ./goals { Medal }
import ./wager_list { WagerBadge }

pub view TitleScreen() {
  <main class="title">
    <header>
      // A screen reader may skip an alert that came with the page, but it reads what has the focus.
      <h1
        tabindex="-1"
        autofocus
        aria-describedby={if session.is_save_lost { "lost-save" } else { none }}
      >
        "Admirers From Next Century"
      </h1>
      <p>
        "It’s 1899, and fans from the future keep blurting out the secrets of a machine that you "
        "haven’t invented yet. Borrow all you like, but "
        <em>"somebody"</em>
        " has to think of it first."
      </p>
    </header>
    if session.is_save_lost {
      <p id="lost-save" class="lost-save paper" role="alert">
        "Your saved games couldn't be read, so this is a fresh start."
      </p>
    }
    <ul class="futures" aria-label="Possible futures">
      for era in Era.all { <Future era={era}/> }
    </ul>
    <label class="signature">
      "Pick an invention. History will know you as"
      <input
        dir="auto"
        maxlength="24"
        placeholder={session.default_name}
        value={session.career.name}
        on.input={session.rename(value)}
      />
    </label>
    <div class="inventions">
      for invention in Invention.all { <InventionCard invention={invention}/> }
    </div>
    <Rules/>
  </main>
}

view Future(era: Era) {
  live echoes = if era == :tuesday { 2 } else { 0 }
  live visitor = Visitor {
    number: Int(era),
    era,
    echoes: @echoes,
    idols: [],
    quote: none,
    hint: none,
  }

  <li class="era-{era.name}" class.reached={session.career.endings.has(era)}>
    <svg viewBox="-146 -296 292 316" aria-hidden="true">
      <path class="sky" d="M-140 0v-150a140 140 0 0 1 280 0V0z"/>
      <g transform="translate(-140 0)"><Skyline era={era}/></g>
      <g transform="translate(0 16)"><Traveler visitor={@visitor}/></g>
    </svg>
    <b>{era.title}</b>
    <small>
      if session.career.endings.has(era) { "★ Ending reached" } else { "{cause(era)}" }
    </small>
  </li>
}

view InventionCard(invention: Invention) {
  live shop = session.career.attempt(invention).workshop(invention)
  live won = session.career.medals_won(invention)

  <button class="invention plain" on.click={session.open(invention)}>
    <svg viewBox="-60 -16 560 316" aria-hidden="true"><Machine invention={invention}/></svg>
    <b>{invention.title}</b>
    <small>
      "{invention.parts().size} parts. {invention.honest_weeks()} weeks’ work, and {invention.deadline} to do it in."
    </small>
    <span class="bets">
      for wager in wagers_on(invention) { <WagerBadge wager={wager}/> }
    </span>
    <span class="record">
      for medal in 1..=3 { <Medal is_earned={@won >= medal}/> }
      <span class="eyebrow">
        if @shop.week == 0 { "Begin →" } else { "Continue →" }
      </span>
    </span>
  </button>
}

view Rules() {
  <section class="rules" aria-label="How to play">
    <p>
      <b>"Borrow."</b>
      " A hint builds a part in one week. But you heard it from someone who learned "
      "it from you, so nobody ever invented it."
    </p>
    <p>
      <b>"Repair."</b>" Run the experiment yourself, credit an assistant who scribbled it down "
      "first, or mail a clue to a rival who can solve it in time."
    </p>
    <p>
      <b>"Be remembered."</b>" Each choice rewrites the museum’s plaque, and the plaque decides "
      "which future sends your next visitor, and so which gadget they lend you."
    </p>
  </section>
}
