import ./inventions { Part }
import ./model { random_game }

fn borrow(part: Part) -> Move { Move { part, method: :borrow } }

fn give(edit career: Career, command: Command) { career.obey(command, copy career) }

test "a move made twice, or after the unveiling, is ignored" {
  var career = Career { current: :breakfast }
  give(edit career, :play(borrow(:coil)))
  give(edit career, :play(borrow(:coil)))
  give(edit career, :unveil)
  give(edit career, :play(borrow(:kettle)))
  expect career.attempt(:breakfast).moves == [borrow(:coil)]
}

test "undo takes back the unveiling first, and stops at the beginning" {
  var career = Career { current: :breakfast }
  give(edit career, :play(borrow(:coil)))
  give(edit career, :unveil)
  give(edit career, :undo)
  expect career.attempt(:breakfast) == Attempt { moves: [borrow(:coil)] }
  give(edit career, :undo)
  give(edit career, :undo)
  expect career.attempt(:breakfast) == Attempt {}
}

test "medals and endings outlast a worse attempt" {
  var career = Career { current: :breakfast }
  for part in [Part.coil, :kettle, :pump, :clock, :crane] { give(edit career, :play(borrow(part))) }
  give(edit career, :unveil)
  give(edit career, :unveil)
  give(edit career, :start_over)
  give(edit career, :unveil)
  expect career.attempt(:breakfast).best_medals == 1 and career.endings == [:tuesday, :footnote]
}

test "play goes on from the last good move of a damaged save" {
  var career = Career { current: :breakfast }
  career.attempts[:breakfast] = Attempt { moves: [borrow(:coil), borrow(:hull)] }
  give(edit career, :play(borrow(:kettle)))
  expect career.attempt(:breakfast).moves == [borrow(:coil), borrow(:kettle)]
}

test "undo takes back the last good move of a damaged save" {
  var career = Career { current: :breakfast }
  career.attempts[:breakfast] = Attempt { moves: [borrow(:coil), borrow(:hull)] }
  give(edit career, :undo)
  expect career.attempt(:breakfast).moves == []
}

test "any game can be undone, a move at a time" (invention: Invention, seed: u32) {
  moves = random_game(invention, seed)
  var career = Career { current: invention }
  for move in moves { give(edit career, :play(move)) }
  give(edit career, :unveil)
  for left in reverse 0..=moves.size {
    give(edit career, :undo)
    expect career.attempt(invention).moves == moves[..left]
    expect not career.attempt(invention).is_unveiled
  }
}
