import ../rules/game { replay }
import ../rules/helpers {
  adapt, borrow, discover, experiment, game_after, mail, waits, winning_game,
}
import ../rules/inventions { Invention }
import ../rules/model { Model, random_game, random_turns }
import ../rules/moves { Move, Step }
import ../rules/wagers { wagers_on }

const nobody_else = "Nobody else will think of this one."

test "a rival's lead allows a week to borrow and a week to write" {
  expect leads(game_after(:breakfast, []), :coil)
    == "Given a clue, Voss could solve this by week 13."
}

test "a rival who is too busy is no lead" {
  shop = game_after(:bicycle, [borrow(:gas), mail(:lacroix, :gas)])
  expect rival_lead(shop, :varnish) == "Lacroix couldn’t solve a clue to this in time."
}

test "a lead says where the gadget on loan would get a clue solved" {
  republic = game_after(:bicycle, [borrow(:gas), mail(:lacroix, :gas)])
  expect leads(republic, :varnish)
    == "Lacroix couldn’t solve a clue to this in time. Voss would need the scented envelope to solve a clue to this."
  expect leads(republic, :propeller)
    == "Voss would need the scented envelope to solve a clue to this."

  empire =
    game_after(:bicycle, [borrow(:gas), borrow(:dynamo), mail(:voss, :dynamo), experiment(:gas)])
  expect leads(empire, :lamp) == "Voss would need the fax machine to solve a clue to this."
  expect leads(empire, :propeller) == nobody_else
}

test "a lead allows for an envelope that a later visitor might bring" {
  expect leads(game_after(:whale, []), :fin)
    == "Voss or Lacroix would need the scented envelope to solve a clue to this."

  // Voss is busy until week 13.
  expect leads(game_after(:breakfast, [borrow(:coil), mail(:voss, :coil)]), :crane)
    == "Lacroix would need the scented envelope to solve a clue to this."
}

test "nobody else will think of a part once the envelope is too late or used up" {
  expect leads(game_after(:breakfast, waits(6)), :crane) == nobody_else
  expect leads(game_after(:bicycle, winning_game(:mail_order)[..5]), :propeller) == nobody_else
}

test "a note becomes a lead in the week that it's written" {
  expect assistant_lead(game_after(:breakfast, [discover(:coil)]), :kettle)
    == "Wilf will scribble this down in week 8, unless you start on it sooner."
  expect assistant_lead(game_after(:breakfast, [discover(:clock), discover(:crane)]), :kettle)
    == "Wilf has scribbled something like this, and could be credited."
}

test "a lead promises nothing that there's no hint or no time for" {
  // Waiting even a week for the hint would take Voss past the Exhibition.
  twelfth_week =
    game_after(:whale, [borrow(:fin, using: :biography), discover(:gill), adapt(:spout)])
  expect leads(twelfth_week, :lure) == "Voss couldn’t solve a clue to this in time."
  expect rival_lead(game_after(:bicycle, [borrow(:gas)]), :varnish)
    == "It’s in Lacroix’s field, but a clue has to wait for a hint."

  last_week =
    game_after(:breakfast, [discover(:coil), borrow(:kettle), discover(:clock), adapt(:crane)])
  expect leads(last_week, :pump)
    == "Hattie has scribbled something like this, but there’s no time left to give the credit."
}

test "with the biography on loan, a lead doesn't wait for a hint" {
  expect leads(game_after(:whale, [discover(:hull)]), :lure)
    == "Given a clue, Voss could solve this by week 24."
  expect leads(game_after(:bicycle, [discover(:dynamo)]), :gearbox).contains("could be credited")
}

test "an offshoot is mentioned until it's built" {
  expect leads(game_after(:breakfast, []), :clock) == "The egg crane can be adapted from it."
  expect leads(game_after(:breakfast, [discover(:crane)]), :clock)
    == "Voss or Lacroix would need the scented envelope to solve a clue to this."
}

test "a lead makes a promise exactly when the next two moves can keep it" {
  set_time_limit(120s)
  invention = Invention.all[each(0..Invention.all.size)]
  for seed in 0..200 {
    turns = random_turns(invention, seed)
    for turn in turns {
      shop = replay(invention, turn.steps)
      for part in shop.unbuilt() {
        said = leads(shop, part)
        promises = promises_kept(turn, part)
        expect promises.all(promise => said.contains(promise))
        expect said.words().list().count(word => word is "could" | "can") == promises.size

        for rival in rivals_within_reach(turn, part) { expect_mention(said, rival) }

        // Nor is a rival written off who goes on to solve it, unaided or with the gadget on loan.
        ending = turns[turns.size - 1]
        letter = ending.moves.first_where(move => move.part == part and move.method is :mail(_))
          else continue
        if letter.gadget is some(gadget) and turn.loan() != gadget { continue }
        if ending.credit(part) is :origin(found) and found.person is :rival(who) {
          expect_mention(said, who)
        }
      }
    }
  }
}

fn expect_mention(said: Str, rival: Rival) {
  expect said.contains(rival.short_name) and not said.contains("{rival.short_name} couldn’t")
}

// Who can be credited with the part in two moves, with any gadgets.
fn rivals_within_reach(turn: Model, part: Part) -> List<Rival> {
  turn.choices()
    .filter(move => move.part == part and move.method == :borrow)
    .flat_map(borrowing => {
      built = turn.after(borrowing)
      built.choices().filter_map(next => {
        if built.after(next).credit(part).originator() is some(:rival(who)) { who } else { none }
      })
    })
}

// What can truly be promised, going by each way to build the part and each move after that. A
// repair that needs a gadget is never promised.
fn promises_kept(turn: Model, part: Part) -> Set<Text> {
  var promises = Set<Text>()
  for building in turn.choices().filter(move => move.part == part) {
    built = turn.after(building)
    for next in built.choices() {
      if next.method == :adapt and next.part.parent() == part {
        promises.add("The {next.part.noun()} can be adapted from it.")
      } else if next.part == part
          and next.gadget is none
          and built.after(next).credit(part) is :origin(found) {
        match found.person {
          :rival(who) => promises.add("{who.short_name} could solve this by week {found.week}.")
          :assistant(who) => promises.add(
            "{who.short_name} has scribbled something like this, and could be credited."
          )
          :player => continue
        }
      }
    }
  }

  promises
}

test "no rival or assistant goes on to discover a part that nobody else would think of" {
  set_time_limit(120s)
  invention = Invention.all[each(0..Invention.all.size)]
  winners = wagers_on(invention).map(wager => winning_game(wager))
  for game in winners + List.filled_by(600, seed => random_game(invention, seed)) {
    discoveries =
      replay(invention, game).lineage.discoveries.filter(found => found.person != :player)
    for taken in 0..game.size {
      shop = replay(invention, game[..taken])
      for found in discoveries {
        if not shop.is_built(found.part) { expect leads(shop, found.part) != nobody_else }
      }
    }
  }
}

test "a part with no other lead names just the rivals whom the envelope could reach in time" {
  set_time_limit(120s)
  invention = Invention.all[each(0..Invention.all.size)]
  for seed in 0..200 {
    for turn in random_turns(invention, seed) {
      shop = replay(invention, turn.steps)
      for part in shop.unbuilt() {
        said = leads(shop, part)
        if part.field == :mechanics and part.note() is none and not said.contains("adapted") {
          expect said == lead_on_envelope(turn, part)
        } else {
          expect said != nobody_else and (turn.loan() == :envelope or not said.contains("envelope"))
        }
      }
    }
  }
}

// Borrows the part as soon as there could be a hint, and supposes that the envelope then comes.
fn lead_on_envelope(turn: Model, part: Part) -> Text {
  if turn.has_used(:envelope) or turn.era() == :footnote { return nobody_else }
  var soonest = copy turn
  if not turn.choices().any(move => move.part == part and move.method == :borrow) {
    soonest.follow(:wait)
  }

  soonest.play(Move { part, method: :borrow })
  solvers = Rival.all.filter(rival => {
    soonest.after(Move { part, method: :mail(rival), gadget: :envelope }).credit(part) != :paradox
  })

  if solvers.is_empty() { return nobody_else }
  names = solvers.map(rival => rival.short_name).join(" or ")
  "{names} would need the scented envelope to solve a clue to this."
}
