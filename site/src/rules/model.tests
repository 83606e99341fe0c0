// The game as README.md tells it, with no links and no Workshop. All that it takes from the real
// code is the list of parts and machines in inventions.stet, and the types of its answers.
import random
import ./cast { Field, Person, Rival }
import ./future { Era, Visitor }
import ./gadgets { Gadget }
import ./inventions { Invention, Part }
import ./lineage { Discovery }
import ./moves { Method, Move, Step }
import ./plaque { Credit, Line }
import ./wagers { Wager }

const methods: List<Method> = [
  :borrow, :adapt, :discover, :experiment, :credit(:hattie), :credit(:wilf), :mail(:voss),
  :mail(:lacroix),
]

// These are in the order that wins a tie.
const founders: List<(Person, Era)> = [
  (:rival(:voss), :empire), (:rival(:lacroix), :republic), (:assistant(:hattie), :guild),
  (:assistant(:wilf), :siesta), (:player, :golden),
]

pub data Model {
  invention: Invention,
  week: Int = 0,
  steps: List<Step> = [],
  moves: List<Move> = [],
  heard: List<Part> = [],
  latest_hint: Part? = none,
  started: Map<Part, Int> = Map(),
  credits: Map<Part, Credit> = Map(),
  busy_until: Map<Rival, Int> = Map(),
}

pub fn Model.new(invention: Invention) -> Model {
  var model = Model { invention }
  model.hear_visitor()
  model
}

pub fn Model.credit(self, part: Part) -> Credit { @credits.get(part) else :unbuilt }

pub fn Model.lines(self) -> List<Line> {
  @invention.parts().map(part => Line { part, credit: @credit(part) })
}

pub fn Model.did(self, method: Method, part: Part) -> Bool {
  @moves.any(move => move.part == part and move.method == method)
}

pub fn Model.has_used(self, gadget: Gadget) -> Bool { @moves.any(move => move.gadget == gadget) }

fn Model.cost(self, move: Move) -> Int {
  match move.method {
    :discover if move.gadget == :thermos => (move.part.weeks + 1) / 2
    :experiment if move.gadget == :stopwatch => max(move.part.weeks - 2 - @count(:paradox), 1)
    :adapt if move.gadget == :drill => 1
    :discover => move.part.weeks
    :experiment => move.part.weeks - 2
    :adapt => 2
    else => 1
  }
}

pub fn Model.choices(self) -> List<Move> {
  var choices = List<Move>()
  loan = @loan()
  for part in @invention.parts() {
    (is_new, is_loop) = (@credit(part) == :unbuilt, @credit(part) == :paradox)
    is_hearsay = is_loop and @did(:borrow, part)
    for method in methods {
      makes_sense = match method {
        :discover => is_new
        :borrow => is_new and @heard.has(part)
        :adapt => is_new and part.parent() is some(parent) and @credit(parent) != :unbuilt
        :experiment => is_loop
        :credit(_) =>
          is_hearsay and not @did(:credit(:hattie), part) and not @did(:credit(:wilf), part)
        :mail(_) => is_hearsay and not @did(:mail(:voss), part) and not @did(:mail(:lacroix), part)
      }

      takes_gadget = match method {
        :discover => loan == :thermos
        :adapt => loan == :drill
        :experiment => loan == :stopwatch
        :mail(_) => loan == :fax or loan == :envelope
        :borrow | :credit(_) => false
      }

      if method == :borrow and loan == :biography and is_new and not @heard.has(part) {
        choices.push(Move { part, method, gadget: loan })
      }

      if makes_sense { choices.push(Move { part, method }) }
      if makes_sense and takes_gadget { choices.push(Move { part, method, gadget: loan }) }
    }
  }

  choices.filter(move => @week + @cost(move) <= @invention.deadline)
}

pub fn Model.play(edit self, move: Move) {
  part = move.part
  if not @started.has(part) { @started[part] = @week }
  @week += @cost(move)
  @steps.push(:move(move))
  @moves.push(move)
  match move.method {
    :borrow => @credits[part] = :paradox
    :adapt => @credits[part] = @credit(part.parent() else panic("it has no parent"))
    :discover | :experiment => @settle(part, Discovery { person: :player, part, week: @week })
    :credit(who) => if part.note() is some(note)
        and note.assistant == who
        and note.week <= @started[part] {
      @settle(part, Discovery { person: :assistant(who), part, week: note.week })
    }
    :mail(who) => {
      pace = if move.gadget == :fax { 1 } else { part.weeks + 4 }
      week = max(@week, @busy_until.get(who) else 0) + pace
      is_expert = (who, part.field) is (:voss, :electricity) | (:lacroix, :chemistry)
      if (is_expert or move.gadget == :envelope) and week <= @invention.deadline {
        @busy_until[who] = week
        @settle(part, Discovery { person: :rival(who), part, week })
      }
    }
  }

  @hear_visitor()
}

pub fn Model.can_wait(self) -> Bool { @count(:unbuilt) > 0 and @week < @invention.deadline }

pub fn Model.follow(edit self, step: Step) {
  match step {
    :move(move) => @play(move)
    :wait => {
      @week += 1
      @steps.push(:wait)
    }
  }
}

pub fn Model.after(self, move: Move) -> Model {
  var later = copy self
  later.play(move)
  later
}

// A repair passes down to each adapted part that's still in the loop.
fn Model.settle(edit self, part: Part, discovery: Discovery) {
  @credits[part] = :origin(discovery)
  for child in @invention.parts() {
    if child.parent() == part and @did(:adapt, child) and @credit(child) == :paradox {
      @settle(child, discovery)
    }
  }
}

fn Model.hear_visitor(edit self) {
  favorite: Field? = match @era() {
    :empire => :electricity
    :republic => :chemistry
    :guild => :mechanics
    else => none
  }

  var news = @invention.parts().filter(part => @credit(part) == :unbuilt and not @heard.has(part))
  if @week == @invention.deadline { news.clear() }
  if news.any(part => favorite == part.field) { news.retain(part => favorite == part.field) }
  hardest = news.map(part => part.weeks).max()
  @latest_hint = news.first_where(part => hardest == part.weeks)
  if @latest_hint is some(part) { @heard.push(part) }
}

pub fn Model.count(self, credit: Credit) -> Int { @lines().count(line => line.credit == credit) }

pub fn Model.share(self, person: Person) -> Int {
  @lines().count(line => line.credit is :origin(found) and found.person == person)
}

pub fn Model.era(self) -> Era {
  if @week + @count(:unbuilt) > @invention.deadline { return :footnote }
  if @moves.is_empty() { return :golden }
  var leader = Era.tuesday, most = @count(:paradox)
  for (person, era) in founders {
    if @share(person) > most {
      leader = era
      most = @share(person)
    }
  }

  leader
}

// The future if the machine went to the Exhibition now.
pub fn Model.ending(self) -> Era { Model { ..self, week: @invention.deadline }.era() }

pub fn Model.loan(self) -> Gadget? {
  if @week == @invention.deadline { return none }
  gadget: Gadget = match @era() {
    :golden => :biography
    :tuesday => :stopwatch
    :empire => :fax
    :republic => :envelope
    :guild => :drill
    :siesta => :thermos
    :footnote => return none
  }

  if @has_used(gadget) { none } else { gadget }
}

pub fn Model.visitor(self) -> Visitor {
  Visitor {
    number: @moves.size,
    era: @era(),
    echoes: @count(:paradox),
    idols: founders.map(founder => founder.0).filter(person => @share(person) > 0),
    quote: @moves.last().map(move => Line { part: move.part, credit: @credit(move.part) }),
    hint: @latest_hint,
    loan: @loan(),
  }
}

pub fn Model.medals(self) -> Int {
  if @count(:unbuilt) > 0 { return 0 }
  if @count(:paradox) > 0 { return 1 }
  if @share(:player) >= @invention.ambition { 3 } else { 2 }
}

pub fn Model.wagers(self) -> List<Wager> {
  if @count(:unbuilt) > 0 or @count(:paradox) > 0 { return [] }
  left = @invention.deadline - @week
  rivals = @share(:rival(:voss)) + @share(:rival(:lacroix))
  is_fin_hers = @credit(:fin) is :origin(found) and found.person == :rival(:lacroix)
  conditions: List<(Wager, Bool)> = match @invention {
    :breakfast => [(:own_work, @share(:player) >= 4), (:early_riser, left >= 5)]
    :bicycle => [(:tailwind, left >= 9), (:mail_order, rivals == 6)]
    :whale => [(:family_business, rivals == 0), (:fin_de_siecle, is_fin_hers)]
  }

  conditions.filter(condition => condition.1).map(condition => condition.0)
}

// Whether the move is a credit or a clue that works.
fn Model.is_generous(self, move: Move) -> Bool {
  move.method is :credit(_) | :mail(_) and @after(move).credit(move.part) != :paradox
}

// Whether the move throws away a chance to credit somebody else.
fn Model.is_wasteful(self, move: Move) -> Bool {
  if move.method is :credit(_) | :mail(_) { return not @is_generous(move) }
  move.part.note() is some(note) and (@week < note.week or move.method != :borrow)
}

// Whether the move uses a gadget that only an assistant's or a rival's future lends, or brings one.
fn Model.is_steering(self, move: Move) -> Bool {
  [move.gadget, @after(move).loan()].any(
    gadget => gadget is some(:fax | :envelope | :drill | :thermos)
  )
}

// A game that goes on until no move is left. Some of its moves are chosen with care, since blind
// play seldom gets an assistant or a rival onto the plaque, or their gadget onto the bench. One
// game in four has waits.
pub fn random_game(invention: Invention, seed: Int) -> List<Step> {
  var model = Model(invention), rng = random.new(seed)
  care = rng.below(5)
  steers = rng.below(3) == 0
  dawdles = seed % 4 == 1
  loop {
    while dawdles and model.can_wait() and rng.below(3) == 0 { model.follow(:wait) }
    var choices = model.choices()
    if choices.is_empty() { return model.steps }
    if steers {
      steering = choices.filter(move => model.is_steering(move))
      if not steering.is_empty() { choices = steering }
    }

    if rng.below(4) < care {
      generous = choices.filter(move => model.is_generous(move))
      thrifty = choices.filter(move => not model.is_wasteful(move))
      if not generous.is_empty() {
        choices = generous
      } else if not thrifty.is_empty() {
        choices = thrifty
      }
    }

    model.play(choices[rng.below(choices.size)])
  }
}

// How that game stood at its start, and after each step.
pub fn random_turns(invention: Invention, seed: Int) -> List<Model> {
  var model = Model(invention), turns: List<Model> = [model]
  for step in random_game(invention, seed) {
    model.follow(step)
    turns.push(model)
  }

  turns
}

// The first random game whose last turn passes the test.
pub fn first_game_where(invention: Invention, is_wanted: fn(Model) -> Bool) -> List<Step> {
  for seed in 0..5000 {
    turns = random_turns(invention, seed)
    if is_wanted(turns[turns.size - 1]) { return turns[turns.size - 1].steps }
  }

  panic("no random game is like that")
}
