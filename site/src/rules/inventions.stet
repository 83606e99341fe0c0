// The three machines, and the parts that each one needs.
import ./cast { Assistant, Field }

// `weeks` is how long a part takes to discover with no help.
pub table Part | title: Str        | field: Field | weeks: Int {
  clock        | "Cockerel clock"  | :mechanics   | 4
  crane        | "Egg crane"       | :mechanics   | 4
  coil         | "Toasting coil"   | :electricity | 7
  kettle       | "Fireless kettle" | :chemistry   | 6
  pump         | "Marmalade pump"  | :mechanics   | 5
  gas          | "Lifting gas"     | :chemistry   | 9
  varnish      | "Wing varnish"    | :chemistry   | 5
  gearbox      | "Sky gearbox"     | :mechanics   | 7
  propeller    | "Propeller"       | :mechanics   | 6
  dynamo       | "Storm dynamo"    | :electricity | 8
  lamp         | "Fog lamp"        | :electricity | 4
  hull         | "Ribbed hull"     | :mechanics   | 12
  tail         | "Tail drive"      | :mechanics   | 7
  fin          | "Steering fin"    | :mechanics   | 4
  gill         | "Brass gill"      | :chemistry   | 9
  spout        | "Ballast spout"   | :chemistry   | 5
  battery      | "Eel battery"     | :electricity | 8
  lure         | "Angler light"    | :electricity | 6
}

// The part that this one can be adapted from.
pub fn Part.parent(self) -> Part? {
  match self {
    :crane => :clock
    :varnish => :gas
    :propeller => :gearbox
    :lamp => :dynamo
    :tail => :hull
    :fin => :tail
    :spout => :gill
    :lure => :battery
    else => none
  }
}

// The part's name in the middle of a sentence.
pub fn Part.noun(self) -> Text { @title.lower_ascii() }

// A scribble that an assistant will make unprompted. It means nothing to anyone who doesn't
// already know the answer.
pub data Note { assistant: Assistant, week: Int }

pub fn Part.note(self) -> Note? {
  match self {
    :pump => Note { assistant: :hattie, week: 3 }
    :kettle => Note { assistant: :wilf, week: 8 }
    :gearbox => Note { assistant: :hattie, week: 6 }
    :gas => Note { assistant: :wilf, week: 14 }
    :tail => Note { assistant: :wilf, week: 9 }
    :hull => Note { assistant: :hattie, week: 17 }
    else => none
  }
}

// `deadline` is the number of weeks until the Exhibition. `ambition` is how many parts have to be
// the player's own to earn the last medal.
pub table Invention | title: Str             | deadline: Int | ambition: Int {
  breakfast         | "The Breakfast Engine" | 15            | 3
  bicycle           | "The Cloud Bicycle"    | 20            | 4
  whale             | "The Omnibus Whale"    | 24            | 4
}

// A part comes straight after its parent, so that the diagram can draw them side by side.
pub fn Invention.parts(self) -> List<Part> {
  match self {
    :breakfast => [:clock, :crane, :coil, :kettle, :pump]
    :bicycle => [:gas, :varnish, :gearbox, :propeller, :dynamo, :lamp]
    :whale => [:hull, :tail, :fin, :gill, :spout, :battery, :lure]
  }
}

// How long it would take to discover every part from nothing.
pub fn Invention.honest_weeks(self) -> Int { @parts().sum(part => part.weeks) }
