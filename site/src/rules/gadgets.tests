import ./game { replay }
import ./helpers { adapt, borrow, game_after, workshop_after }
import ./inventions { Invention }
import ./model { Model, random_game }
import ./moves { Move }

test "the stopwatch takes off a week for each loop, adapted ones too, but leaves one" {
  shop = workshop_after(:breakfast, [borrow(:coil), borrow(:clock), adapt(:crane)])
  expect shop.weeks_for(Move { part: :coil, method: :experiment, gadget: :stopwatch }) == 2
  expect shop.weeks_for(Move { part: :clock, method: :experiment, gadget: :stopwatch }) == 1
}

test "a gadget is refused for a move that it doesn't fit, or when it isn't on loan" {
  shop = game_after(:breakfast, [borrow(:coil)])
  expect shop.refusal(Move { part: :pump, method: :discover, gadget: :stopwatch }) == :wrong_gadget
  expect shop.refusal(Move { part: :pump, method: :discover, gadget: :thermos }) == :not_on_loan
}

test "a save that names any gadget for any move stops just where the model does" (
  invention: Invention,
  seed: u32,
  gadget: Gadget,
) {
  steps = random_game(invention, seed)
  for at in 0..steps.size {
    :move(honest) = steps[at] else continue
    var forged = copy steps, model = Model(invention)
    forged[at] = :move(Move { ..honest, gadget })
    for step in forged {
      is_allowed = if step is :move(move) { model.choices().has(move) } else { model.can_wait() }
      if not is_allowed { break }
      model.follow(step)
    }

    shop = replay(invention, forged)
    expect shop.diary.map(entry => entry.move) == model.moves and shop.week == model.week
  }
}
