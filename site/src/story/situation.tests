import ../rules/gadgets { Gadget }
import ../rules/game { replay }
import ../rules/helpers { as_steps, game_after }
import ../rules/inventions { Invention }
import ../rules/model { Model, random_turns }

test "the bench gives up on a loop exactly when no move mends it, and otherwise says where to work" {
  set_time_limit(120s)
  invention = Invention.all[each(0..Invention.all.size)]
  for seed in 0..300 {
    turns = random_turns(invention, seed)
    for turn in turns { expect_sound_advice(turn, turns[turns.size - 1]) }
  }
}

fn expect_sound_advice(turn: Model, ending: Model) {
  shop = replay(turn.invention, turn.steps)
  for part in turn.invention.parts() {
    if turn.credit(part) != :paradox { continue }
    advice = situation(shop, part, "Ada")
    mends = turn.choices().filter(move => turn.after(move).credit(part) != :paradox)
    if mends.is_empty() {
      expect advice.contains("only Undo")
      if advice.contains("gadget") {
        expect not [Gadget.stopwatch, :fax, :envelope].all(gadget => turn.has_used(gadget))
      } else {
        expect ending.credit(part) == :paradox
        if shop.weeks_left() <= 4 { expect not can_ever_mend(turn, part) }
      }
    } else if mends.any(move => move.part == part) {
      expect advice.ends_with("Give it an origin.")
    } else {
      expect mends.any(move => advice.ends_with("Give the {move.part.noun()} an origin."))
    }
  }
}

fn can_ever_mend(turn: Model, part: Part) -> Bool {
  if turn.credit(part) != :paradox { return true }
  if turn.choices().any(move => can_ever_mend(turn.after(move), part)) { return true }
  if not turn.can_wait() { return false }
  var later = copy turn
  later.follow(:wait)
  can_ever_mend(later, part)
}

test "the bench doesn't give up on a loop that a later visitor's stopwatch would mend" {
  shop = game_after(:breakfast, [(:borrow, :coil), (:discover, :clock), (:discover, :kettle)])
  expect situation(shop, :coil, "Ada")
    == "Nobody invented it, and only Undo or a later visitor’s gadget can help now."

  timed = Move { part: :coil, method: :experiment, gadget: :stopwatch }
  expect mends(shop.after(Move { part: :pump, method: :borrow }), timed, :coil)
}

const only_undo = "Nobody invented it, and only Undo can help now."

test "the bench holds out no later visitor whose future can't be brought about in time" {
  shop = game_after(:breakfast, [
    (:discover, :pump), (:discover, :crane), (:borrow, :coil), (:borrow, :kettle),
    (:credit(:wilf), :kettle),
  ])
  expect shop.weeks_left() == 3 and situation(shop, :coil, "Ada") == only_undo
}

test "the bench holds out no later visitor when there's no move left to bring one" {
  before = as_steps([
    Move { part: :gas, method: :borrow },
    Move { part: :dynamo, method: :borrow },
    Move { part: :dynamo, method: :mail(:voss) },
    Move { part: :gas, method: :credit(:hattie) },
    Move { part: :gas, method: :mail(:voss) },
    Move { part: :varnish, method: :borrow },
    Move { part: :varnish, method: :mail(:lacroix) },
    Move { part: :gearbox, method: :borrow },
    Move { part: :gearbox, method: :credit(:hattie) },
    Move { part: :propeller, method: :adapt },
  ])
  shop = replay(:bicycle, before + [:wait, :move(Move { part: :lamp, method: :adapt })])
  expect shop.weeks_left() == 6 and situation(shop, :gas, "Ada") == only_undo
}
