import ./career { Attempt, Career }
import ./game { replay }
import ./inventions { Invention, Part }
import ./moves { Method, Move }
import ./workshop { Workshop }

// A workshop that has heard every hint, after these moves.
pub fn workshop_after(invention: Invention, steps: [(Method, Part)]) -> Workshop {
  var shop = Workshop(invention)
  for part in invention.parts() { shop.overhear(part) }
  for (method, part) in steps { shop.make(Move { part, method }) }
  shop
}

// A real game after these moves, in which hints come only from visitors.
pub fn game_after(invention: Invention, steps: [(Method, Part)]) -> Workshop {
  shop = replay(invention, steps.map(((method, part)) => Move { part, method }))
  if shop.diary.size < steps.size { panic("move {shop.diary.size} was refused") }
  shop
}

// A career with just this game, which is on the bench.
pub fn career_after(invention: Invention, made: [Move], is_unveiled: Bool = false) -> Career {
  var saved = Career { current: invention }
  saved.attempts[invention] = Attempt { moves: made, is_unveiled }
  saved
}
