import ./helpers { adapt, borrow, credit, discover, experiment, mail, workshop_after }

// Who discovered the part and when, after these steps on the Breakfast Engine.
fn origin_after(part: Part, steps: [Step]) -> (Person, Int)? {
  origin = try workshop_after(:breakfast, steps).lineage.origin(held_by(:player, part))
  (origin.discovery.person, origin.discovery.week)
}

test "a hint leaves a loop, and an experiment repairs it" {
  expect origin_after(:coil, [borrow(:coil)]) is none
  expect origin_after(:coil, [borrow(:coil), experiment(:coil)]) is some((:player, 6))
}

test "an adapted part shares its parent's loop, and its repair" {
  expect origin_after(:crane, [borrow(:clock), adapt(:crane)]) is none
  expect origin_after(:crane, [borrow(:clock), adapt(:crane), experiment(:clock)])
    is some((:player, 5))
}

test "repairing an adapted part does nothing for its parent" {
  expect origin_after(:clock, [borrow(:clock), adapt(:crane), experiment(:crane)]) is none
}

test "a credit works only if the note was written before the part was built" {
  two_weeks: List<Step> = [borrow(:coil), borrow(:clock)]
  three_weeks = two_weeks + [borrow(:kettle)]
  to_hattie: List<Step> = [borrow(:pump), credit(:hattie, :pump)]
  to_wilf: List<Step> = [borrow(:pump), credit(:wilf, :pump)]
  expect origin_after(:pump, three_weeks + to_hattie) is some((:assistant(:hattie), 3))
  expect origin_after(:pump, two_weeks + to_hattie) is none
  expect origin_after(:pump, three_weeks + to_wilf) is none
}

test "a clue works only in the rival's own field" {
  expect origin_after(:coil, [borrow(:coil), mail(:voss, :coil)]) is some((:rival(:voss), 13))
  expect origin_after(:coil, [borrow(:coil), mail(:lacroix, :coil)]) is none
}

test "a rival may finish in the last week, and no later" {
  var steps: List<Step> = [borrow(:coil), borrow(:clock), borrow(:pump), mail(:voss, :coil)]
  expect origin_after(:coil, steps) is some((:rival(:voss), 15))
  steps.insert(0, borrow(:kettle))
  expect origin_after(:coil, steps) is none
}

test "a rival works on one clue at a time" {
  shop = workshop_after(:whale, [borrow(:battery), mail(:voss, :battery), borrow(:lure)])
  expect shop.week_solved(:voss, :lure, none) == 2 + 12 + 10
  expect shop.week_solved(:lacroix, :spout, none) == 4 + 9
  expect shop.week_solved(:voss, :lure, :fax) == 2 + 12 + 1
  expect shop.week_solved(:lacroix, :spout, :fax) == 4 + 1
}

test "moves that make no sense are refused" {
  expect Workshop(:breakfast).refusal(Move { part: :coil, method: :borrow }) == :no_hint
  expect workshop_after(:breakfast, [discover(:hull)]) fails Refusal.not_in_machine
  expect workshop_after(:breakfast, [adapt(:crane)]) fails Refusal.nothing_to_adapt
  expect workshop_after(:breakfast, [adapt(:coil)]) fails Refusal.nothing_to_adapt
  expect workshop_after(:breakfast, [experiment(:coil)]) fails Refusal.not_built
  expect workshop_after(:breakfast, [borrow(:coil), discover(:coil)]) fails Refusal.already_built
  expect workshop_after(:breakfast, [
    discover(:coil), experiment(:coil),
  ]) fails Refusal.nothing_to_repair
  expect workshop_after(:breakfast, [
    borrow(:clock), adapt(:crane), credit(:wilf, :crane),
  ]) fails Refusal.not_borrowed
  expect workshop_after(:breakfast, [
    borrow(:coil, using: :biography),
  ]) fails Refusal.hint_already_known
  expect workshop_after(:breakfast, [
    borrow(:coil), mail(:lacroix, :coil), mail(:voss, :coil),
  ]) fails Refusal.already_tried
  expect workshop_after(:breakfast, [
    discover(:coil), discover(:pump), discover(:clock),
  ]) fails Refusal.too_few_weeks
}

test "the very last week can be spent" {
  shop = workshop_after(:breakfast, [discover(:coil), discover(:crane), discover(:clock)])
  expect shop.weeks_left() == 0 and shop.unbuilt() == [:kettle, :pump]
}

test "a wait can be the week in which a note is written" {
  shop = workshop_after(:breakfast, [
    borrow(:coil), mail(:voss, :coil), :wait, borrow(:pump), credit(:hattie, :pump),
  ])
  expect shop.week == 5 and shop.waits == [3]
  expect shop.lineage.discoveries.map(found => (found.person, found.week))
    == [(:rival(:voss), 13), (:assistant(:hattie), 3)]
}

test "the player can wait while a part is missing and a week is left" {
  var idle = Workshop(:breakfast)
  while idle.can_wait() { idle.wait() }
  expect idle.week == 15 and idle.waits.size == 15 and idle.diary.is_empty()

  expect not workshop_after(:breakfast, [
    borrow(:clock), borrow(:crane), borrow(:coil), borrow(:kettle), borrow(:pump),
  ]).can_wait()
}
