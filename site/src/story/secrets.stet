// What gives each part away: a souvenir, and a remark that should never have been made.
import ../rules/inventions { Part }

pub table Souvenir | title: Str {
  mug              | "mug"
  globe            | "snow globe"
  pennant          | "pennant"
  lunchbox         | "lunch box"
  postcard         | "postcard"
  cassette         | "audio tour"
  plate            | "collector’s plate"
}

// No machine has more parts than there are souvenirs, so a shelf never holds two alike.
pub fn souvenir_of(part: Part) -> Souvenir { Souvenir.all[Int(part) % Souvenir.all.size] }

pub table slip(part: Part) -> Str {
  :clock     => "Winding the spring by the cockerel’s own strutting! So simple!"
  :crane     => "And a sugar tong on a fishing reel, to lift the egg!"
  :coil      => "However did you think of nickel wire, wound round mica?"
  :kettle    => "Quicklime in a false bottom, and it boils with no fire! We did it at school."
  :pump      => "Of course the marmalade only flows once you use a corkscrew for a piston."
  :gas       => "To think that the gas is only pickled rhubarb and zinc!"
  :varnish   => "Egg white and pine resin, three coats. I can smell those wings now!"
  :gearbox   => "Oval cogs! Everyone else was wasting their lives on round ones."
  :propeller => "Is it true that you took the twist of the blades from a sycamore seed?"
  :dynamo    => "Trailing a copper comb through the cloud to milk it! Such nerve."
  :lamp      => "And the lens is amber, naturally, since fog can’t stand amber."
  :hull      => "I love that the ribs are built like a corset. The deeper, the tighter!"
  :tail      => "Up and down, and not side to side! That’s the whole secret of the tail."
  :fin       => "It’s the bumps on the fin that make it steer, isn’t it?"
  :gill      => "Four hundred silk tea strainers, to sieve the air out of the sea!"
  :spout     => "Baking soda and vinegar in the ballast tank, and up she comes!"
  :battery   => "And you wire the eels head to tail! We have a song about it."
  :lure      => "A bamboo filament in a jam jar, and the whole seabed lights up!"
}
