// All that is saved between visits to the page.
import json { Json }
import ./future { Era, implied_era }
import ./game { replay }
import ./inventions { Invention }
import ./moves { Move, Step }
import ./plaque { Medals, medals }
import ./wagers { Wager, earns, is_earned, wagers_on }
import ./workshop { Workshop }

// `best_medals` and `kept_wagers` may leave out what the moves now earn, so ask Career.medals_won
// and Career.has_won.
pub data Attempt {
  steps: List<Step> = [],
  is_unveiled: Bool = false,
  best_medals: Medals = 0,
  kept_wagers: List<Wager> = [],
}

pub Attempt is Json {
  version = 2

  fn upgrade(take old: AttemptV1) -> Attempt {
    Attempt {
      steps: old.moves.map(move => Step.move(move)),
      is_unveiled: old.is_unveiled,
      best_medals: old.best_medals,
      kept_wagers: old.kept_wagers,
    }
  }
}

// An attempt as it was saved before the player could wait.
data AttemptV1 {
  moves: List<Move> = [],
  is_unveiled: Bool = false,
  best_medals: Medals = 0,
  kept_wagers: List<Wager> = [],
}

pub AttemptV1 is Json

pub data Career {
  name: Text = "",
  // The invention on the bench, or none on the title screen.
  current: Invention? = none,
  attempts: Map<Invention, Attempt> = Map(),
  // The futures in which a game has ended.
  endings: List<Era> = [],
}

pub Career is Json { is_saved = true }

pub fn Career.attempt(self, invention: Invention) -> Attempt {
  @attempts.get(invention) else Attempt {}
}

pub fn Attempt.workshop(self, invention: Invention) -> Workshop {
  // The unveiling only uses up the weeks, so the final plaque is the one that the moves earned.
  spec played = replay(invention, @steps)
  claim result.invention == invention
    and result.diary == played.diary
    and result.waits == played.waits
    and result.hints == played.hints
    and result.lineage == played.lineage
  claim result.week == if @is_unveiled { invention.deadline } else { played.week }

  var shop = replay(invention, @steps)
  if @is_unveiled { shop.unveil() }
  shop
}

// The most medals that the invention has earned, in this game or an earlier one.
pub fn Career.medals_won(self, invention: Invention) -> Medals {
  attempt = @attempt(invention)
  max(attempt.best_medals, medals(replay(invention, attempt.steps)))
}

// Whether the wager has been won, in this game or an earlier one.
pub fn Career.has_won(self, wager: Wager) -> Bool {
  attempt = @attempt(wager.invention)
  attempt.kept_wagers.has(wager) or earns(replay(wager.invention, attempt.steps), wager)
}

// What the player can do to the game on the bench.
pub type Command = play(Step) | undo | unveil | start_over

spec fn is_carried_out(
  command: Command,
  invention: Invention,
  earlier: Attempt,
  later: Attempt,
) -> Bool {
  shop = replay(invention, earlier.steps)
  made = earlier.steps[..shop.steps_taken()]
  match command {
    :play(step) if shop.allows_step(step) and not earlier.is_unveiled =>
      later.steps == made + [step] and not later.is_unveiled
    :play(_) => later.steps == earlier.steps and later.is_unveiled == earlier.is_unveiled
    :undo if earlier.is_unveiled => later.steps == earlier.steps and not later.is_unveiled
    :undo => later.steps == made[..max(made.size - 1, 0)] and not later.is_unveiled
    :unveil => later.steps == earlier.steps and later.is_unveiled
    :start_over => later.steps.is_empty() and not later.is_unveiled
  }
}

// `seen` is the career that was on the screen when the player decided.
pub fn Career.obey(edit self, command: Command, seen: Career) {
  // A tab that's behind never touches what another has done since.
  claim if old self != seen { identical(self, old self) }

  // Otherwise it's carried out on the game on the bench, and on no other.
  claim every machine: Invention {
    if old self == seen and seen.current == machine {
      is_carried_out(command, machine, seen.attempt(machine), @attempt(machine))
    } else {
      @attempt(machine) == old @attempt(machine)
    }
  }

  // No medal is ever lost, and a new one only comes from moves that earn it.
  claim every machine: Invention {
    @medals_won(machine)
      == max(old @medals_won(machine), medals(replay(machine, @attempt(machine).steps)))
  }

  // Nor is a wager, and it's won as soon as the moves earn it.
  claim every wager: Wager {
    played = replay(wager.invention, @attempt(wager.invention).steps)
    @has_won(wager) == (old @has_won(wager) or is_earned(played, wager))
  }

  claim @name == old @name and @current == old @current
  claim every ending in old @endings { @endings.has(ending) }

  if self != seen { return }
  invention = @current else return
  var attempt = Attempt {
    ..@attempt(invention),
    best_medals: @medals_won(invention),
    kept_wagers: wagers_on(invention).filter(wager => @has_won(wager)),
  }

  prove every wager: Wager {
    if wager.invention == invention { attempt.kept_wagers.has(wager) == @has_won(wager) }
  }

  match command {
    :play(step) => attempt.play(invention, step)
    :undo => attempt.undo(invention)
    :unveil => {
      attempt.is_unveiled = true
      era = implied_era(attempt.workshop(invention))
      if not @endings.has(era) { @endings.push(era) }
    }
    :start_over => attempt = Attempt { ..attempt, steps: [], is_unveiled: false }
  }

  @attempts[invention] = attempt
}

// A step that isn't allowed changes nothing.
fn Attempt.play(edit self, invention: Invention, step: Step) {
  shop = @workshop(invention)
  if @is_unveiled or not shop.can_take(step) { return }
  @steps.truncate(shop.steps_taken())
  @steps.push(step)
}

// Takes back the unveiling if there has been one, and otherwise the last move or wait.
fn Attempt.undo(edit self, invention: Invention) {
  if @is_unveiled {
    @is_unveiled = false
  } else {
    @steps.truncate(@workshop(invention).steps_taken())
    _ = @steps.pop()
  }
}

// Undo takes back a wait and nothing else, whatever the save held. Only the proof calls this.
pub fn undo_reverses_wait(career: Career, invention: Invention) -> Bool {
  require career.current == invention
  require not career.attempt(invention).is_unveiled
  require career.attempt(invention).workshop(invention).can_wait()
  claim result

  before = career.attempt(invention).workshop(invention)
  spec made = career.attempt(invention).steps[..before.steps_taken()]

  var later = copy career
  later.obey(:play(:wait), career)
  proof game.replays_wait(invention, made, before, later.attempt(invention).steps)
  waited = later.attempt(invention).workshop(invention)

  later.obey(:undo, copy later)
  proof game.replays_in_full(invention, later.attempt(invention).steps, before)
  waited.week == before.week + 1 and later.attempt(invention).workshop(invention) == before
}
