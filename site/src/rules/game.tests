import ./career { Attempt }
import ./cast { Rival }
import ./future { Era, visitor_to }
import ./gadgets { Gadget }
import ./helpers { adapt, borrow, credit, discover, experiment, game_after, mail, winning_game }
import ./model { Model, random_game }
import ./plaque { Plaque, credit_for, medals }
import ./wagers { Wager, earns }

test "no machine can be finished without a hint, even by adapting" (invention: Invention) {
  quickest = invention.parts()
    .map(part => Move { part, method: if part.parent() is none { :discover } else { :adapt } })
  expect quickest.sum(move => move.usual_weeks()) > invention.deadline
}

test "the Breakfast Engine can earn every medal" {
  shop = game_after(:breakfast, [
    borrow(:coil), mail(:voss, :coil), discover(:clock), adapt(:crane), borrow(:kettle),
    credit(:wilf, :kettle), discover(:pump),
  ])
  expect medals(shop) == 3
}

test "the Cloud Bicycle can earn every medal" {
  shop = game_after(:bicycle, [
    borrow(:gas), mail(:lacroix, :gas), borrow(:dynamo), mail(:voss, :dynamo), borrow(:varnish),
    experiment(:varnish), borrow(:gearbox), experiment(:gearbox), adapt(:propeller),
    discover(:lamp),
  ])
  expect medals(shop) == 3
}

test "the Omnibus Whale can earn every medal" {
  shop = game_after(:whale, [
    discover(:fin), borrow(:gill), mail(:lacroix, :gill), borrow(:spout), experiment(:spout),
    borrow(:tail), credit(:wilf, :tail), borrow(:battery), experiment(:battery), borrow(:hull),
    credit(:hattie, :hull), adapt(:lure),
  ])
  expect medals(shop) == 3
}

test "a replay stops at a move that isn't allowed" {
  expect replay(:breakfast, [discover(:clock), borrow(:hull), adapt(:crane)]).week == 4
}

test "in any game, there's always a hint to use, and using one leaves a loop" (
  invention: Invention,
  picks: [u8; 16],
) {
  var shop = replay(invention, [])
  for pick in picks {
    allowed = shop.allowed_moves()
    if allowed.is_empty() { break }
    expect shop.unbuilt().is_empty() or allowed.any(move => move.method == :borrow)

    move = allowed[Int(pick) % allowed.size]
    expect take_step(edit shop, :move(move))
    if move.method == :borrow { expect credit_for(shop, move.part) == :paradox }
    if visitor_to(shop).hint is some(part) { expect not shop.is_built(part) }
  }
}

// Compares the two at each turn of a game, and at its Exhibition. Returns those turns.
fn compare_with_model(invention: Invention, steps: [Step]) -> List<Model> {
  var model = Model(invention), turns = List<Model>()
  for made in 0..=steps.size {
    shop = replay(invention, steps[..made])
    expect shop.allowed_moves() == model.choices() and shop.can_wait() == model.can_wait()
    expect Wager.all.filter(wager => earns(shop, wager)) == model.wagers()
    expect_agreement(shop, model)
    turns.push(model)
    if steps.get(made) is some(step) { model.follow(step) }
  }

  model.week = invention.deadline
  expect_agreement(Attempt { steps, is_unveiled: true }.workshop(invention), model)
  turns
}

fn expect_agreement(shop: Workshop, model: Model) {
  expect shop.week == model.week and shop.hints == model.heard
  expect Plaque(shop).lines == model.lines()
  expect visitor_to(shop) == model.visitor()
  expect medals(shop) == model.medals()
}

test "the moves, the plaque and the visitors agree with a plain model" (
  invention: Invention,
  seed: u32,
) {
  _ = compare_with_model(invention, random_game(invention, seed))
}

test "they also agree over games that are known to reach the rare cases" {
  set_time_limit(120s)
  var turns = List<Model>()
  for invention in Invention.all {
    for seed in 0..2000 {
      turns.append(compare_with_model(invention, random_game(invention, seed)))
    }
  }

  // Each future came about, and each founder won a tie with each later one.
  for era in Era.all {
    expect turns.any(turn => turn.era() == era)
    founder = era.founder() else continue
    for other in Era.all[Int(era) + 1..].filter_map(later => later.founder()) {
      expect turns.any(turn => turn.era() == era and turn.share(founder) == turn.share(other))
    }
  }

  for gadget in Gadget.all { expect turns.any(turn => turn.has_used(gadget)) }

  // Each rival both failed and solved a clue with each gadget that takes one. Voss can only solve a
  // faxed one after he has had the envelope, which chance doesn't manage, so the next test's Mail
  // Order does.
  for rival in Rival.all {
    for gadget in [Gadget.fax, :envelope] {
      outcomes = turns.filter_map(turn => {
        last = try turn.moves.last()
        if last.method != :mail(rival) or last.gadget != gadget { return none }
        turn.credit(last.part) == :paradox
      })

      expect outcomes.has(true)
      expect outcomes.has(false) or (rival, gadget) == (:voss, :fax)
    }
  }

  // Each future's visitor sat through a wait, and waits came first, ran on and reached the
  // deadline.
  waited = turns.filter(turn => turn.steps.last() == :wait)
  for era in Era.all { expect waited.any(turn => turn.era() == era) }
  expect waited.any(turn => turn.moves.is_empty() and turn.week > 1)
  expect waited.any(turn => turn.week == turn.invention.deadline and turn.latest_hint is not none)

  for count in 0..=3 { expect turns.any(turn => turn.medals() == count) }

  // The tables offer no false hope: every note was credited, and every clue in a rival's field was
  // solved, with no help from the fax machine or the envelope.
  for part in Part.all {
    finders = turns.filter_map(turn => {
      if turn.has_used(:envelope) or turn.has_used(:fax) { return none }
      if turn.credit(part) is :origin(found) and found.part == part { found.person } else { none }
    })

    expect finders.any(person => person is :assistant(_)) == (part.note() is not none)
    expect finders.any(person => person is :rival(_)) == (part.field != :mechanics)
  }

  // A note was written in the last week that counts, and a clue was solved in the last week.
  expect turns.any(turn => turn.credits.any((_, credit) => {
    credit is :origin(found)
      and found.person is :assistant(_)
      and found.week == turn.started[found.part]
  }))

  expect turns.any(turn => turn.busy_until.any((_, week) => week == turn.invention.deadline))
}

test "they agree on the way to each wager" {
  wager = Wager.all[each(0..Wager.all.size)]
  turns = compare_with_model(wager.invention, winning_game(wager))
  expect turns.flat_map(turn => turn.wagers()) == [wager]
}
