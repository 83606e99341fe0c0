import ./inventions { Part }
import ./model { random_game }

fn borrow(part: Part) -> Move { Move { part, method: :borrow } }

test "a move made twice, or after the unveiling, is ignored" {
  var career = Career {}
  career.play(:breakfast, borrow(:coil))
  career.play(:breakfast, borrow(:coil))
  career.unveil(:breakfast)
  career.play(:breakfast, borrow(:kettle))
  expect career.attempt(:breakfast).moves == [borrow(:coil)]
}

test "undo takes back the unveiling first, and stops at the beginning" {
  var career = Career {}
  career.play(:breakfast, borrow(:coil))
  career.unveil(:breakfast)
  career.undo(:breakfast)
  expect career.attempt(:breakfast) == Attempt { moves: [borrow(:coil)] }
  career.undo(:breakfast)
  career.undo(:breakfast)
  expect career.attempt(:breakfast) == Attempt {}
}

test "medals and endings outlast a worse attempt" {
  var career = Career {}
  for part in [Part.coil, :kettle, :pump, :clock, :crane] { career.play(:breakfast, borrow(part)) }
  career.unveil(:breakfast)
  career.unveil(:breakfast)
  career.start_over(:breakfast)
  career.unveil(:breakfast)
  expect career.attempt(:breakfast).best_medals == 1 and career.endings == [:tuesday, :footnote]
}

test "play goes on from the last good move of a damaged save" {
  var career = Career {}
  career.attempts[:breakfast] = Attempt { moves: [borrow(:coil), borrow(:hull)] }
  career.play(:breakfast, borrow(:kettle))
  expect career.attempt(:breakfast).moves == [borrow(:coil), borrow(:kettle)]
}

test "undo takes back the last good move of a damaged save" {
  var career = Career {}
  career.attempts[:breakfast] = Attempt { moves: [borrow(:coil), borrow(:hull)] }
  career.undo(:breakfast)
  expect career.attempt(:breakfast).moves == []
}

test "any game can be undone, a move at a time" (invention: Invention, seed: u32) {
  moves = random_game(invention, seed)
  var career = Career {}
  for move in moves { career.play(invention, move) }
  career.unveil(invention)
  for left in reverse 0..=moves.size {
    career.undo(invention)
    expect career.attempt(invention).moves == moves[..left]
    expect not career.attempt(invention).is_unveiled
  }
}
