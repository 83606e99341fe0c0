// Every test writes a game as a list of steps, such as
//
//     [borrow(:coil), :wait, experiment(:coil, using: :stopwatch)]
//
// and gives it to one of the functions here, or plays it on the page with driver.choose.
import ./career { Attempt, Career }
import ./cast { Assistant, Rival }
import ./gadgets { Gadget }
import ./game { replay }
import ./inventions { Invention, Part }
import ./moves { Method, Move, Step }
import ./wagers { Wager }
import ./workshop { Workshop }

fn move(method: Method, part: Part, gadget: Gadget?) -> Step {
  :move(Move { part, method, gadget })
}

pub fn borrow(part: Part, using: Gadget? = none) -> Step { move(:borrow, part, using) }

pub fn adapt(part: Part, using: Gadget? = none) -> Step { move(:adapt, part, using) }

pub fn discover(part: Part, using: Gadget? = none) -> Step { move(:discover, part, using) }

pub fn experiment(part: Part, using: Gadget? = none) -> Step { move(:experiment, part, using) }

pub fn credit(assistant: Assistant, part: Part) -> Step { move(:credit(assistant), part, none) }

pub fn mail(rival: Rival, part: Part, using: Gadget? = none) -> Step {
  move(:mail(rival), part, using)
}

pub fn waits(weeks: Int) -> List<Step> { List.filled(weeks, Step.wait) }

// A real game after these steps, in which hints come only from visitors.
pub fn game_after(invention: Invention, steps: [Step]) -> Workshop {
  shop = replay(invention, steps)
  if shop.steps_taken() < steps.size { panic("step {shop.steps_taken()} was refused") }
  shop
}

// A workshop that has heard every hint, after these steps. It fails with any move's refusal.
pub fn workshop_after(invention: Invention, steps: [Step]) -> Workshop {
  var shop = Workshop(invention)
  for part in invention.parts() { shop.overhear(part) }
  for step in steps {
    match step {
      :move(made) => shop.make(made)
      :wait => shop.wait()
    }
  }

  shop
}

// A career with just this game, which is on the bench.
pub fn career_after(invention: Invention, steps: [Step], is_unveiled: Bool = false) -> Career {
  var saved = Career { current: invention }
  saved.attempts[invention] = Attempt { steps, is_unveiled }
  saved
}

// A game whose last move wins the wager.
pub fn winning_game(wager: Wager) -> List<Step> {
  match wager {
    :own_work => [
      borrow(:coil), discover(:pump), borrow(:clock), adapt(:crane), borrow(:kettle),
      experiment(:coil, using: :stopwatch), experiment(:clock), credit(:wilf, :kettle),
    ]
    :early_riser => [
      borrow(:coil), mail(:voss, :coil), borrow(:kettle), borrow(:clock), mail(:lacroix, :kettle),
      experiment(:clock, using: :stopwatch), adapt(:crane), borrow(:pump), credit(:hattie, :pump),
    ]
    :tailwind => [
      borrow(:gas), mail(:lacroix, :gas), borrow(:dynamo), mail(:voss, :dynamo), borrow(:lamp),
      experiment(:lamp, using: :stopwatch), borrow(:gearbox), credit(:hattie, :gearbox),
      adapt(:propeller), adapt(:varnish, using: :drill),
    ]
    :mail_order => [
      borrow(:gas), mail(:lacroix, :gas), adapt(:varnish), borrow(:gearbox),
      mail(:voss, :gearbox, using: :envelope), adapt(:propeller), borrow(:dynamo),
      mail(:voss, :dynamo, using: :fax), adapt(:lamp),
    ]
    :family_business => [
      discover(:battery), adapt(:lure), borrow(:tail), credit(:wilf, :tail), adapt(:fin),
      discover(:gill, using: :thermos), borrow(:hull), credit(:hattie, :hull), adapt(:spout),
    ]
    :fin_de_siecle => [
      borrow(:fin, using: :biography), borrow(:gill), mail(:lacroix, :gill), adapt(:spout),
      mail(:lacroix, :fin, using: :envelope), borrow(:battery), mail(:voss, :battery),
      discover(:hull), adapt(:tail), adapt(:lure),
    ]
  }
}
