import ../rules/cast { Assistant, Person, Rival }
import ../rules/gadgets { Gadget }
import ../rules/game { replay }
import ../rules/helpers { adapt, borrow, credit, discover, experiment, game_after, mail }
import ../rules/inventions { Invention }
import ../rules/model { Model, random_turns }
import ../rules/moves { Step }

const only_undo = "Nobody invented it, and only Undo can help now."
const later_gadget = "Nobody invented it, and only Undo or a later visitor’s gadget can help now."

test "the bench says where to mend a loop, and gives up on it exactly when no further play would" {
  set_time_limit(120s)
  invention = Invention.all[each(0..Invention.all.size)]
  for seed in 0..300 {
    for turn in random_turns(invention, seed) { expect_sound_advice(turn) }
  }
}

fn expect_sound_advice(turn: Model) {
  shop = replay(turn.invention, turn.steps)
  for part in turn.invention.parts() {
    if turn.credit(part) != :paradox { continue }
    advice = situation(shop, part, "Ada")
    mends = turn.choices().filter(move => turn.after(move).credit(part) != :paradox)
    if mends.is_empty() {
      var tried = Set<Position>()
      expect advice == if can_ever_mend(turn, part, edit tried) { later_gadget } else { only_undo }
    } else if mends.any(move => move.part == part) {
      expect advice.ends_with("Give it an origin.")
    } else {
      expect mends.any(move => advice.ends_with("Give the {move.part.noun()} an origin."))
    }
  }
}

// Tries every move and wait, in every order, up to the deadline.
fn can_ever_mend(turn: Model, part: Part, edit tried: Set<Position>) -> Bool {
  if turn.credit(part) != :paradox { return true }
  position = position_of(turn)
  if tried.has(position) { return false }
  tried.add(position)

  var steps = turn.choices().map(move => Step.move(move))
  if turn.can_wait() { steps.push(:wait) }
  for step in steps {
    var later = copy turn
    later.follow(step)
    if can_ever_mend(later, part, edit tried) { return true }
  }

  false
}

// All that the rest of a game depends on. Many orders of play come to the same one.
data Position { week: Int, parts: List<PartState>, used: List<Gadget>, busy_until: List<Int?> }

data PartState {
  is_built: Bool,
  originator: Person?,
  is_heard: Bool,
  is_adapted: Bool,
  is_noted: Bool,
  is_credited: Bool,
  is_mailed: Bool,
}

fn position_of(turn: Model) -> Position {
  Position {
    week: turn.week,
    parts: turn.invention.parts().map(part => PartState {
      is_built: turn.credit(part) != :unbuilt,
      originator: turn.credit(part).originator(),
      is_heard: turn.heard.has(part),
      is_adapted: turn.did(:adapt, part),
      is_noted: part.note() is some(note)
        and turn.started.get(part) is some(start)
        and note.week <= start,
      is_credited: Assistant.all.any(who => turn.did(:credit(who), part)),
      is_mailed: Rival.all.any(who => turn.did(:mail(who), part)),
    }),
    used: Gadget.all.filter(gadget => turn.has_used(gadget)),
    busy_until: Rival.all.map(who => turn.busy_until.get(who)),
  }
}

test "the bench doesn't give up on a loop that a later visitor's stopwatch would mend" {
  stuck: List<Step> = [borrow(:coil), discover(:clock), discover(:kettle)]
  expect situation(game_after(:breakfast, stuck), :coil, "Ada") == later_gadget

  mended = game_after(:breakfast, stuck + [borrow(:pump), experiment(:coil, using: :stopwatch)])
  expect credit_for(mended, :coil) is :origin(_)
}

test "the bench holds out no later visitor whose future can't be brought about in time" {
  shop = game_after(:breakfast, [
    discover(:pump), discover(:crane), borrow(:coil), borrow(:kettle), credit(:wilf, :kettle),
  ])
  expect shop.weeks_left() == 3 and situation(shop, :coil, "Ada") == only_undo
}

test "the bench holds out no later visitor when there's no move left to bring one" {
  shop = game_after(:bicycle, [
    borrow(:gas), borrow(:dynamo), mail(:voss, :dynamo), credit(:hattie, :gas), mail(:voss, :gas),
    borrow(:varnish), mail(:lacroix, :varnish), borrow(:gearbox), credit(:hattie, :gearbox),
    adapt(:propeller), :wait, adapt(:lamp),
  ])
  expect shop.weeks_left() == 6 and situation(shop, :gas, "Ada") == only_undo
}

// Random games seldom come to this. The stopwatch is gone, and Voss's future is some moves away.
test "the bench looks several moves ahead for a fax machine" {
  var turn = Model(:whale)
  for step in [
    borrow(:hull), experiment(:hull, using: :stopwatch), borrow(:battery), mail(:voss, :battery),
    borrow(:tail), experiment(:tail), borrow(:gill),
  ] {
    turn.follow(step)
  }

  expect situation(replay(:whale, turn.steps), :gill, "Ada") == later_gadget
  while turn.can_wait() {
    expect_sound_advice(turn)
    turn.follow(:wait)
  }
}
