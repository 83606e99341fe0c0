import ./career { Attempt, Career }
import ./gadgets { Gadget }
import ./game { replay }
import ./inventions { Invention, Part }
import ./moves { Method, Move, Step }
import ./wagers { Wager }
import ./workshop { Workshop }

// A workshop that has heard every hint, after these moves.
pub fn workshop_after(invention: Invention, steps: [(Method, Part)]) -> Workshop {
  var shop = Workshop(invention)
  for part in invention.parts() { shop.overhear(part) }
  for (method, part) in steps { shop.make(Move { part, method }) }
  shop
}

// A real game after these moves, in which hints come only from visitors.
pub fn game_after(invention: Invention, steps: [(Method, Part)]) -> Workshop {
  shop = replay(invention, steps.map(((method, part)) => Step.move(Move { part, method })))
  if shop.diary.size < steps.size { panic("move {shop.diary.size} was refused") }
  shop
}

pub fn as_steps(moves: [Move]) -> List<Step> { moves.map(move => Step.move(move)) }

// A career with just this game, which is on the bench.
pub fn career_after(invention: Invention, steps: [Step], is_unveiled: Bool = false) -> Career {
  var saved = Career { current: invention }
  saved.attempts[invention] = Attempt { steps, is_unveiled }
  saved
}

fn plain(method: Method, part: Part) -> Move { Move { part, method } }

fn aided(method: Method, part: Part, gadget: Gadget) -> Move { Move { part, method, gadget } }

// A game whose last move wins the wager.
pub fn winning_game(wager: Wager) -> List<Move> {
  match wager {
    :own_work => [
      plain(:borrow, :coil), plain(:discover, :pump), plain(:borrow, :clock), plain(:adapt, :crane),
      plain(:borrow, :kettle), aided(:experiment, :coil, :stopwatch), plain(:experiment, :clock),
      plain(:credit(:wilf), :kettle),
    ]
    :early_riser => [
      plain(:borrow, :coil), plain(:mail(:voss), :coil), plain(:borrow, :kettle),
      plain(:borrow, :clock), plain(:mail(:lacroix), :kettle),
      aided(:experiment, :clock, :stopwatch), plain(:adapt, :crane), plain(:borrow, :pump),
      plain(:credit(:hattie), :pump),
    ]
    :tailwind => [
      plain(:borrow, :gas), plain(:mail(:lacroix), :gas), plain(:borrow, :dynamo),
      plain(:mail(:voss), :dynamo), plain(:borrow, :lamp), aided(:experiment, :lamp, :stopwatch),
      plain(:borrow, :gearbox), plain(:credit(:hattie), :gearbox), plain(:adapt, :propeller),
      aided(:adapt, :varnish, :drill),
    ]
    :mail_order => [
      plain(:borrow, :gas), plain(:mail(:lacroix), :gas), plain(:adapt, :varnish),
      plain(:borrow, :gearbox), aided(:mail(:voss), :gearbox, :envelope), plain(:adapt, :propeller),
      plain(:borrow, :dynamo), aided(:mail(:voss), :dynamo, :fax), plain(:adapt, :lamp),
    ]
    :family_business => [
      plain(:discover, :battery), plain(:adapt, :lure), plain(:borrow, :tail),
      plain(:credit(:wilf), :tail), plain(:adapt, :fin), aided(:discover, :gill, :thermos),
      plain(:borrow, :hull), plain(:credit(:hattie), :hull), plain(:adapt, :spout),
    ]
    :fin_de_siecle => [
      aided(:borrow, :fin, :biography), plain(:borrow, :gill), plain(:mail(:lacroix), :gill),
      plain(:adapt, :spout), aided(:mail(:lacroix), :fin, :envelope), plain(:borrow, :battery),
      plain(:mail(:voss), :battery), plain(:discover, :hull), plain(:adapt, :tail),
      plain(:adapt, :lure),
    ]
  }
}
