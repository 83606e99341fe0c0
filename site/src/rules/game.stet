// A game is only a list of moves and waits. Everything else comes from playing them in order.
// To see what would happen next, use after_step or before_next_visitor.
import ./future { Era, is_implied, is_news, is_next_secret, next_hint }
import ./history { was_built }
import ./inventions { Invention, Part }
import ./moves { Move, Step }
import ./workshop { Workshop }

part proofs/game

// The latest visitor's hint is the one that their future would spill, after all that the earlier
// visitors said.
spec fn has_heard_visitor(shop: Workshop) -> Bool {
  number = shop.diary.size
  earlier = shop.hints[..min(number, shop.hints.size)]
  shop.hints.size <= number + 1
    and (any era: Era {
      is_implied(shop, era) and is_next_secret(shop, era, earlier, shop.hints.get(number))
    })
}

// While a part is missing and a week is left, the player is never without a hint to use.
spec fn has_hint_to_use(shop: Workshop) -> Bool {
  parts = shop.invention.parts()
  shop.week == shop.invention.deadline
    or (every part in parts { was_built(shop.diary, part) })
    or (any part in parts { shop.hints.has(part) and not was_built(shop.diary, part) })
}

// Each visitor so far has spilled one secret, until there were none left.
spec fn has_kept_spilling(shop: Workshop, visitors: Int) -> Bool {
  shop.hints.size == visitors
    or (shop.hints.size < visitors and (every part: Part { not is_news(shop, shop.hints, part) }))
}

// How things stand after these steps, or none if one of them isn't allowed.
pub spec fn outcome(invention: Invention, steps: [Step]) -> Workshop? {
  decreases steps.size
  claim if result is some(shop) { has_kept_spilling(shop, shop.diary.size + 1) }

  // In any game, a wait takes one week, and leaves the moves, the hints and the sources alone.
  claim if result is some(later) and steps.last() == :wait {
    outcome(invention, steps[..steps.size - 1]) is some(earlier)
      and later.week == earlier.week + 1
      and later.diary == earlier.diary
      and later.hints == earlier.hints
      and later.lineage == earlier.lineage
  }

  last = steps.last() else return opening(invention)
  after_step(try outcome(invention, steps[..steps.size - 1]), last)
}

// Stops at a step that isn't allowed, which only a damaged save can hold.
pub fn replay(invention: Invention, steps: [Step]) -> Workshop {
  claim result.invention == invention and result.steps_taken() <= steps.size
  spec taken = steps[..result.steps_taken()]
  claim outcome(invention, taken) == result
  claim every more in taken.size + 1..=steps.size { outcome(invention, steps[..more]) is none }
  claim result.diary.map(entry => Step.move(entry.move)) == taken.filter(step => step != :wait)
  claim if steps.get(taken.size) is some(next) { not result.allows_step(next) }
  spec has_waited = taken.last() == :wait
  claim has_waited or has_heard_visitor(result)
  claim has_hint_to_use(result)

  // The latest visitor's secret can be used, unless the player has since waited out the last week.
  claim if result.hints.get(result.diary.size) is some(part) {
    result.allows(Move { part, method: :borrow }) or (has_waited and result.weeks_left() == 0)
  }

  // No list of steps, however damaged, can crash or hang the game that loads it.
  claim terminates
  claim never panics

  var shop = opening(invention)
  for at, step in steps {
    invariant outcome(invention, steps[..at]) == shop and shop.steps_taken() == at
    invariant has_hint_to_use(shop) and has_kept_spilling(shop, shop.diary.size + 1)

    // A visitor chose their secret on arriving, and a wait may have changed the future since.
    invariant steps[..at].last() == :wait or has_heard_visitor(shop)

    if not take_step(edit shop, step) {
      prove every more in at + 1..=steps.size { outcome(invention, steps[..more]) is none } by {
        refusal_is_final(invention, steps, at, more)
      }

      break
    }
  }

  shop
}

fn opening(invention: Invention) -> Workshop {
  claim result.steps_taken() == 0 and has_kept_spilling(result, 1)

  var shop = Workshop(invention)
  admit_visitor(edit shop)
  shop
}

// Returns false if the step isn't allowed. A move brings the next visitor, and a wait doesn't.
fn take_step(edit shop: Workshop, step: Step) -> Bool {
  claim if has_kept_spilling(old shop, (old shop).diary.size + 1) {
    has_kept_spilling(shop, shop.diary.size + 1)
  }

  claim result == (old shop).allows_step(step)
  claim if result {
    shop.steps_taken() == (old shop).steps_taken() + 1
  } else {
    identical(shop, old shop)
  }

  match step {
    :move(move) => {
      shop.make(move) catch _ { return false }
      admit_visitor(edit shop)
    }
    :wait => if shop.can_wait() { shop.wait() } else { return false }
  }

  true
}

// How things would stand once the step is taken and any new visitor has spoken. It's none if the
// step isn't allowed.
pub fn after_step(shop: Workshop, step: Step) -> Workshop? {
  var later = copy shop
  if take_step(edit later, step) { later } else { none }
}

// How things would stand after a move that's allowed, but without the next visitor's hint. That's
// quicker than after_step, and will do for a forecast that borrows nothing more.
pub fn before_next_visitor(shop: Workshop, move: Move) -> Workshop {
  var later = copy shop
  later.make(move) catch _ { panic("the move is allowed") }
  later
}

fn admit_visitor(edit shop: Workshop) {
  claim shop.invention == old shop.invention and shop.diary == old shop.diary
  spec is_due = has_kept_spilling(old shop, (old shop).diary.size)
  claim if is_due { has_heard_visitor(shop) }
  claim if is_due { has_hint_to_use(shop) }

  if next_hint(shop) is some(part) { shop.overhear(part) }
}
