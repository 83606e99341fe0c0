import ./gadgets { Gadget }
import ./helpers { adapt, borrow, career_after, game_after, waits, winning_game }
import ./inventions { Part }
import ./model { random_game }

fn give(edit career: Career, command: Command) { career.obey(command, copy career) }

test "a move made twice, or after the unveiling, is ignored" {
  var career = Career { current: :breakfast }
  give(edit career, :play(borrow(:coil)))
  give(edit career, :play(borrow(:coil)))
  give(edit career, :unveil)
  give(edit career, :play(borrow(:kettle)))
  expect career.attempt(:breakfast).steps == [borrow(:coil)]
}

test "undo takes back the unveiling first, and stops at the beginning" {
  var career = Career { current: :breakfast }
  give(edit career, :play(borrow(:coil)))
  give(edit career, :unveil)
  give(edit career, :undo)
  expect career.attempt(:breakfast) == Attempt { steps: [borrow(:coil)] }
  give(edit career, :undo)
  give(edit career, :undo)
  expect career.attempt(:breakfast) == Attempt {}
}

test "medals and endings outlast a worse attempt" {
  var career = Career { current: :breakfast }
  for part in [Part.coil, :kettle, :pump, :clock, :crane] { give(edit career, :play(borrow(part))) }
  give(edit career, :unveil)
  give(edit career, :unveil)
  give(edit career, :start_over)
  give(edit career, :unveil)
  expect career.attempt(:breakfast).best_medals == 1 and career.endings == [:tuesday, :footnote]
}

test "play goes on from the last good move of a damaged save" {
  var career = Career { current: :breakfast }
  career.attempts[:breakfast] = Attempt { steps: [borrow(:coil), borrow(:hull)] }
  give(edit career, :play(borrow(:kettle)))
  expect career.attempt(:breakfast).steps == [borrow(:coil), borrow(:kettle)]
}

test "undo takes back the last good move of a damaged save" {
  var career = Career { current: :breakfast }
  career.attempts[:breakfast] = Attempt { steps: [borrow(:coil), borrow(:hull)] }
  give(edit career, :undo)
  expect career.attempt(:breakfast).steps == []
}

test "any game can be undone, a step at a time" (invention: Invention, seed: u32) {
  steps = random_game(invention, seed)
  var career = Career { current: invention }
  for step in steps { give(edit career, :play(step)) }
  give(edit career, :unveil)
  for left in reverse 0..=steps.size {
    give(edit career, :undo)
    expect career.attempt(invention).steps == steps[..left]
    expect not career.attempt(invention).is_unveiled
  }
}

fn won(career: Career) -> List<Wager> { Wager.all.filter(wager => career.has_won(wager)) }

test "a wager is won by its last move, and outlasts whatever comes next" (
  wager: Wager,
  commands: List<Command>,
) {
  var career = Career { current: wager.invention }
  for step in winning_game(wager) {
    expect won(career) == []
    give(edit career, :play(step))
  }

  expect won(career) == [wager]
  for command in commands {
    give(edit career, command)
    expect career.has_won(wager)
  }
}

test "a machine's second wager joins its first" {
  var career = career_after(:bicycle, winning_game(:mail_order))
  give(edit career, :start_over)
  for step in winning_game(:tailwind) { give(edit career, :play(step)) }
  give(edit career, :undo)
  expect won(career) == [:tailwind, :mail_order]
}

test "a wager for speed is missed by a single week" {
  (wager, gadget) = each((Wager.early_riser, Gadget.stopwatch), (:tailwind, :drill))
  steps = winning_game(wager)
  slower = steps.map(step => match step {
    :move(move) if move.gadget == gadget => Step.move(Move { ..move, gadget: none })
    else => step
  })

  career = career_after(wager.invention, slower)
  expect game_after(wager.invention, slower).week == game_after(wager.invention, steps).week + 1
  expect career.medals_won(wager.invention) == 2 and won(career) == []
}

test "a save wins nothing with a gadget that wasn't on loan" {
  early_drill = [adapt(:propeller, using: :drill), adapt(:varnish)]
  career = career_after(:bicycle, winning_game(:tailwind)[..8] + early_drill)
  expect career.medals_won(:bicycle) == 0 and won(career) == []
}

test "undo takes back one wait at a time, and starting over clears them all" {
  var career = career_after(:breakfast, [:wait, borrow(:coil)])
  give(edit career, :play(:wait))
  give(edit career, :play(:wait))
  expect career.attempt(:breakfast).workshop(:breakfast).waits == [1, 3, 4]
  give(edit career, :undo)
  expect career.attempt(:breakfast).workshop(:breakfast).waits == [1, 3]
  give(edit career, :start_over)
  expect career.attempt(:breakfast) == Attempt {}
}

test "a wait is ignored at the deadline, with no part missing, or after the unveiling" {
  seen = each(
    career_after(:breakfast, waits(15)),
    career_after(:breakfast, [Part.coil, :kettle, :pump, :clock, :crane].map(part => borrow(part))),
    career_after(:breakfast, [], is_unveiled: true),
  )
  var career = copy seen
  give(edit career, :play(:wait))
  expect career.attempt(:breakfast).steps == seen.attempt(:breakfast).steps
}

test "a damaged save's waits stop at the deadline, and undo takes back the last good one" {
  var career = career_after(:breakfast, waits(40))
  expect career.attempt(:breakfast).workshop(:breakfast).week == 15
  give(edit career, :undo)
  expect career.attempt(:breakfast).steps == waits(14)
}
