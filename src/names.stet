// The cousins' names, which follow them about.
//
// Each name has a place beside its cousin's head, and may hop to another. The places are planned a
// whole turn at a time, so that a name can go where it won't soon have to hop again. What a place
// costs in each frame is in crowd.stet.
import parallel
import ./crayon { Sheet }
import ./crowd { Crowd }
import ./family { Cousin }
import ./geometry { point }
import ./nameplate { Nameplate, Place }
import ./party { Party }
import ./rota
import ./sight { Sight }

// The places that a cousin's name can have. The first ring is too close for a pointer.
fn places_for(cousin: Cousin) -> List<Place> {
  reach = nameplate.reach_of(cousin.name)
  var places = List<Place>()
  for distance in [54.0, 72.0, 100.0, 135.0] {
    for degrees in 0..360 by 15 {
      way = geometry.heading(F64(degrees))
      aside = point((way.x * 2.0).clamp(-1.0, 1.0) * (reach.x - nameplate.strip_end), 0.0)
      places.push(Place { cousin: cousin.corner, offset: way * distance + aside, reach })
    }
  }

  places
}

// It's a rule that a name doesn't flit, so it only hops between one spell and the next.
const spell_frames = 4

// How seldom it hops is a matter of taste.
const hop_cost = 80.0

fn cost_of_spell(spell: [Crowd], place: Place) -> F64 {
  var cost = 0.0
  for crowd in spell {
    if not crowd.is_speaking(place.cousin) { cost += crowd.cost(place) }
  }

  cost
}

fn cheapest(costs: [F64]) -> Int {
  costs.find_min_by(cost => cost) else panic("there's no place")
}

// Chooses a place for each spell, so that their costs and the hops add up to the least.
fn cheapest_places(take costs: List<List<F64>>) -> List<Int> {
  // Each cost becomes the least that it can have cost to be in that place by then.
  for spell in 1..costs.size {
    hopping = costs[spell - 1][cheapest(costs[spell - 1])] + hop_cost
    for place in 0..costs[spell].size {
      costs[spell][place] += min(costs[spell - 1][place], hopping)
    }
  }

  var chosen = List.filled(costs.size, 0), place = cheapest(costs[costs.size - 1])
  for spell, totals in reverse costs {
    best = cheapest(totals)
    if totals[best] + hop_cost < totals[place] { place = best }
    chosen[spell] = place
  }

  chosen
}

// The place for a cousin's name in each spell of a run of frames.
fn choose_places(crowds: [Crowd], cousin: Cousin) -> List<Place> {
  places = places_for(cousin)
  costs = parallel.filled_by(crowds.size / spell_frames, i => {
    spell = crowds[i * spell_frames..][..spell_frames]
    places.map(place => cost_of_spell(spell, place))
  })

  cheapest_places(costs).map(i => places[i])
}

pub data Name { place: Place, has_pointer: Bool }

// The names in each of a run of frames. Each cousin's fits round the ones before it.
fn arrange(party: Party, take crowds: List<Crowd>) -> List<List<Name>> {
  var names = List.filled(crowds.size, List<Name>())
  for cousin in party.cousins {
    places = choose_places(crowds, cousin)
    for frame, edit crowd in crowds {
      if crowd.is_speaking(cousin.corner) { continue }
      place = places[frame / spell_frames]
      names[frame].push(Name { place, has_pointer: crowd.can_point(place) })
      crowd.settle(place)
    }
  }

  names
}

// The names in some of the loop's frames.
pub type Plan { by_frame: Map<Int, List<Name>> }

// Plans each turn that has any of the frames `from..to`. A turn starts as one cousin takes over
// from another, when names come and go anyway, and so the loop's join is in the middle of one.
pub fn Plan.new(party: Party, from: Int, to: Int, sights_in: pure fn(Int) -> List<Sight>) -> Plan {
  var by_frame = Map<Int, List<Name>>()
  for wanted in from..to {
    if by_frame.has(wanted.floor_mod(rota.frames)) { continue }
    first = wanted - rota.beat_of(wanted - rota.swap_beat)
    turn = List.filled_by(rota.shift_frames, i => (first + i).floor_mod(rota.frames))
    crowds = parallel.filled_by(turn.size, i => Crowd(party, turn[i], sights_in(turn[i])))
    for i, names in arrange(party, crowds) { by_frame[turn[i]] = names }
  }

  Plan { by_frame }
}

pub fn Plan.names_in(self, frame: Int) -> [Name] {
  @by_frame.get(frame.floor_mod(rota.frames)) else panic("that frame wasn't planned")
}

pub fn Plan.draw(self, edit sheet: Sheet, party: Party, frame: Int) {
  heads = party.heads(frame)
  for Name { place, has_pointer } in @names_in(frame) {
    Nameplate(place, heads).draw(edit sheet, party.cousins[Int(place.cousin)], has_pointer)
  }
}
