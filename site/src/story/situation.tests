import ../rules/game { replay }
import ../rules/inventions { Invention }
import ../rules/model { Model, random_turns }

test "the bench gives up on a loop exactly when no move mends it, and otherwise says where to work" {
  set_time_limit(120s)
  invention = Invention.all[each(0..Invention.all.size)]
  for seed in 0..300 {
    turns = random_turns(invention, seed)
    for turn in turns { expect_sound_advice(turn, turns[turns.size - 1]) }
  }
}

fn expect_sound_advice(turn: Model, ending: Model) {
  shop = replay(turn.invention, turn.moves)
  for part in turn.invention.parts() {
    if turn.credit(part) != :paradox { continue }
    advice = situation(shop, part, "Ada")
    mends = turn.choices().filter(move => turn.after(move).credit(part) != :paradox)
    if mends.is_empty() {
      expect advice.contains("only Undo") and ending.credit(part) == :paradox
    } else if mends.any(move => move.part == part) {
      expect advice.ends_with("Give it an origin.")
    } else {
      expect mends.any(move => advice.ends_with("Give the {move.part.noun()} an origin."))
    }
  }
}
