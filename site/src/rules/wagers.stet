// Two challenges for each machine, beyond its medals.
import ./history { was_built }
import ./inventions { Invention }
import ./lineage { held_by }
import ./plaque { Plaque, credit_for, medals, parts_in_loops, parts_missing, parts_owed_to }
import ./workshop { Workshop }

pub table Wager   | title: Str        | invention: Invention {
  own_work        | "All My Own Work" | :breakfast
  early_riser     | "Early Riser"     | :breakfast
  tailwind        | "Tailwind"        | :bicycle
  mail_order      | "Mail Order"      | :bicycle
  family_business | "Family Business" | :whale
  fin_de_siecle   | "Fin de Siècle"   | :whale
}

pub fn wagers_on(invention: Invention) -> List<Wager> {
  claim every wager: Wager { result.has(wager) == (wager.invention == invention) }

  Wager.all.filter(wager => wager.invention == invention)
}

// This names each machine again, so that a slip in the table is caught.
pub spec fn is_earned(shop: Workshop, wager: Wager) -> Bool {
  parts = shop.invention.parts()
  parts_missing(shop) == 0 and parts_in_loops(shop) == 0 and match (shop.invention, wager) {
    (:breakfast, :own_work) => parts_owed_to(shop, :player) >= 4
    (:breakfast, :early_riser) => shop.week + 5 <= shop.invention.deadline
    (:bicycle, :tailwind) => shop.week + 9 <= shop.invention.deadline
    (:bicycle, :mail_order) => every part in parts {
      shop.originator(part)?.person is some(:rival(_))
    }
    (:whale, :family_business) => every part in parts {
      shop.originator(part)?.person is not some(:rival(_))
    }
    (:whale, :fin_de_siecle) => shop.originator(:fin)?.person == :rival(:lacroix)
    else => false
  }
}

// Ask this of the workshop that the moves left, since the unveiling uses up the weeks.
pub fn earns(shop: Workshop, wager: Wager) -> Bool {
  claim result == is_earned(shop, wager)

  // No wager is paid out on a machine with a part missing, or with an idea that nobody had.
  claim if result {
    every part in shop.invention.parts() {
      was_built(shop.diary, part) and not shop.lineage.has_no_origin(held_by(:player, part))
    }
  }

  claim terminates
  claim never panics

  if wager.invention != shop.invention or medals(shop) < 2 { return false }
  plaque = Plaque(shop)
  match wager {
    :own_work => plaque.credited_to(:player) >= 4
    :early_riser => shop.weeks_left() >= 5
    :tailwind => shop.weeks_left() >= 9
    :mail_order => plaque.lines.all(line => line.credit.originator() is some(:rival(_)))
    :family_business => not plaque.lines.any(line => line.credit.originator() is some(:rival(_)))
    :fin_de_siecle => credit_for(shop, :fin).originator() == :rival(:lacroix)
  }
}
