// Chooses a seed's things: the house, the family, the sofa, its way up and the evidence.
import random
import ./blanket
import ./dealer { Dealer }
import ./evidence { Evidence }
import ./family
import ./house { House }
import ./obstacles
import ./party { Party }
import ./route
import ./sofa
import ./tower
import ./upholstery

// Everything that a seed decides, and whether the curtains are up.
pub data Film {
  seed: Int,
  home: House,
  party: Party,
  clutter: obstacles.Clutter,
  evidence: Evidence,
}

// With no ports, this can't depend on anything but its arguments.
pub fn Film.new(seed: Int, has_curtains: Bool = true) -> Film uses nothing {
  var rng = random.new(seed), sofas = Dealer(seed), houses = Dealer(seed)
  cloth = upholstery.choose(edit sofas)
  way_up = route.Route { ..route.choose(edit rng, sofas.pick(sofa.Length.all)), has_curtains }
  home = house.choose(edit rng, edit houses, cloth.color)
  cousins = family.choose(edit rng, cloth.color)
  Film {
    seed,
    home,
    party: Party { route: way_up, upholstery: cloth, blanket: blanket.choose(edit rng), cousins },
    clutter: obstacles.choose(edit rng),
    evidence: evidence.choose(edit rng, cousins),
  }
}

// How many pixels the tower has slid down the page by a frame.
pub fn Film.scroll(self, frame: Int) -> Int { tower.scroll_to(@party.route.bearing(frame)) }
