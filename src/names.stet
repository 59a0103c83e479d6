// The cousins' names, which follow them about.
//
// Each name has a place beside its cousin's head, and may hop to another. The places are planned a
// whole turn at a time, so that a name can go where it won't soon have to hop again.
import parallel
import ./colors
import ./crayon { Sheet }
import ./flipbook
import ./geometry { Point, distance_to_line, point }
import ./hiding
import ./party { Party }
import ./rota { Corner }
import ./sight { Sight }
import ./tags { Tag, head_room }
import ./tower { project }
import ./words

data Line { from: Point, to: Point }

fn Line.distance_to(self, at: Point) -> F64 { distance_to_line(at, @from, @to) }

// What's on the paper in a frame, for the names to fit round. `heads` and `sights` are by corner.
data Crowd {
  heads: List<Point>,
  sights: List<Sight>,
  bubbles: List<words.Bubble>,
  sofa: Point,
  gap: Line,
}

fn Crowd.new(party: Party, frame: Int, take sights: List<Sight>) -> Crowd {
  (heads, couch) = (party.heads(frame), party.route.sofa(frame))
  gap = hiding.Gap(couch, party.route.rota.resting(frame))
  Crowd {
    bubbles: words.bubbles_in(party, heads, frame),
    heads,
    sights,
    sofa: project(couch.at(0.0, 0.0, 0.35)),
    gap: Line { from: project(gap.top), to: project(gap.floor) },
  }
}

fn Crowd.is_speaking(self, cousin: Int) -> Bool {
  @bubbles.any(bubble => Int(bubble.speaker) == cousin)
}

pub fn name_reach(name: Str) -> Point { tags.reach_of(name) + point(4.0, 0.0) }

// The middle of the strip of paper that a name is written on.
fn spine(name: Tag) -> Line {
  half = point(name.reach.x - 14.0, 0.0)
  Line { from: name.center - half, to: name.center + half }
}

fn is_across(name: Tag, line: Line) -> Bool {
  Line { from, to } = spine(name)
  [from, name.center, to].any(at => line.distance_to(at) < 24.0)
}

// A pointer ends this far from the middle of its face.
const pointer_end = 40.0

// What counts as nearer has to be nearer by this much, since the crayon trembles.
const plainly = 7.0

// The shortest line from a name to its cousin's face, if there's room for one.
fn line_to(head: Point, name: Tag) -> Line? {
  Line { from, to } = spine(name)
  start = point(head.x.clamp(from.x, to.x), name.center.y)
  if (head - start).length() < pointer_end + 25.0 { return none }
  way = (head - start).normalize_or_zero()
  Line { from: start + way * 17.0, to: head - way * pointer_end }
}

// Whether a name can have a pointer, which couldn't be taken to mean somebody else or the gap.
fn Crowd.can_point(self, cousin: Int, name: Tag) -> Bool {
  line = line_to(@heads[cousin], name) else return false
  if @sights[cousin] != :clear or @gap.distance_to(line.to) < pointer_end + plainly { return false }
  for i, other in @heads {
    if i == cousin or @sights[i] == :hidden { continue }
    if (line.to - other).length() < pointer_end + plainly or line.distance_to(other) < head_room {
      return false
    }
  }

  true
}

// How much nearer a name is to its own cousin than to any other who's in sight, from its middle and
// from its edge.
fn Crowd.lead(self, cousin: Int, name: Tag) -> F64 {
  head = @heads[cousin]
  (from_middle, from_edge) = ((head - name.center).length(), name.distance_to(head))
  var lead = F64.infinity()
  for i, other in @heads {
    if i == cousin or @sights[i] == :hidden { continue }
    lead = min(lead, (other - name.center).length() - from_middle)
    lead = min(lead, name.distance_to(other) - from_edge)
  }

  lead
}

// A name that already has its place, with the line to its face.
data Settled { name: Tag, line: Line? }

fn Crowd.has_room_for(self, name: Tag, settled: [Settled]) -> Bool {
  name.margin() <= name.center.x <= F64(flipbook.width) - name.margin()
    and @heads.all(head => name.distance_to(head) >= head_room)
    and not settled.any(other => name.overlaps(other.name))
    and not @bubbles.any(
      bubble => name.overlaps(bubble.tag)
        or is_across(name, Line { from: bubble.tag.center, to: bubble.tip })
    )
}

// What it costs for a frame if a viewer might be unsure whose a name is.
table doubt(sight: Sight, is_nearest: Bool, has_pointer: Bool) -> F64 {
  :clear  | true  | true  => 0.0
  :clear  | true  | false => 12.0
  :clear  | false | true  => 100.0
  :clear  | false | false => 1e5
  :partly | false | _     => 2e3
  :hidden | false | _     => 6.0
  _       | true  | _     => 0.0
}

fn Crowd.fault(self, cousin: Int, name: Tag, settled: [Settled]) -> F64 {
  if not @has_room_for(name, settled) { return 1e7 }
  doubt(@sights[cousin], @lead(cousin, name) > plainly, @can_point(cousin, name))
}

// How far something at `offset` from the middle of an oval is inside it, from 0 to 1.
fn depth(offset: Point, radii: Point) -> F64 { max(1.0 - (offset / radii).length(), 0.0) }

// A name looks best close above its cousin, and away from the sofa, the gap and everybody else.
fn Crowd.untidiness(self, cousin: Int, name: Tag, settled: [Settled]) -> F64 {
  head = @heads[cousin]
  away = ((head - @sofa) / 110.0 + point(0.0, -0.9)).normalize_or_zero()
  var sum = 1.0 - away.dot((name.center - head).normalize_or_zero()) + name.distance_to(head) / 15.0
  sum += 4.0 * depth(name.center - @sofa, name.reach + 80.0)
  if is_across(name, @gap) { sum += 10.0 }
  for i, other in @heads {
    sum += 10.0 * depth(name.center - other - point(0.0, 78.0), name.reach + point(36.0, 90.0))
    if i != cousin { sum += 12.0 * max(1.0 - name.distance_to(other) / 80.0, 0.0) }
  }

  own = line_to(head, name)
  for other in settled {
    if other.line is some(line) and is_across(name, line) { sum += 20.0 }
    if own is some(line) and is_across(other.name, line) { sum += 20.0 }
  }

  sum
}

// The places that a name can have, from the middle of its cousin's head. The first ring is too
// close for a pointer.
fn places_for(reach: Point) -> List<Point> {
  var places = List<Point>()
  for distance in [54.0, 72.0, 100.0, 135.0] {
    for degrees in 0..360 by 15 {
      way = geometry.heading(F64(degrees))
      places.push(way * distance + point((way.x * 2.0).clamp(-1.0, 1.0) * (reach.x - 14.0), 0.0))
    }
  }

  places
}

// A name only hops between one spell and the next, so it can't flit.
const spell_frames = 4
const hop_cost = 80.0

fn cheapest(costs: [F64]) -> Int {
  costs.find_min_by(cost => cost) else panic("there's no place")
}

// Chooses a place for each spell, so that their costs and the hops add up to the least.
fn cheapest_places(take costs: List<List<F64>>) -> List<Int> {
  // Each cost becomes the least that it can have cost to be in that place by then.
  for spell in 1..costs.size {
    hopping = costs[spell - 1][cheapest(costs[spell - 1])] + hop_cost
    for place in 0..costs[spell].size {
      costs[spell][place] += min(costs[spell - 1][place], hopping)
    }
  }

  var chosen = List.filled(costs.size, 0), place = cheapest(costs[costs.size - 1])
  for spell, totals in reverse costs {
    best = cheapest(totals)
    if totals[best] + hop_cost < totals[place] { place = best }
    chosen[spell] = place
  }

  chosen
}

// `offset` is from the middle of the cousin's head.
pub data Name { cousin: Corner, offset: Point, has_pointer: Bool }

// The names in each of a run of frames. Each cousin's fits round the ones before it.
fn arrange(party: Party, crowds: [Crowd]) -> List<List<Name>> {
  var names = List.filled(crowds.size, List<Name>())
  var settled = List.filled(crowds.size, List<Settled>())
  for i, cousin in party.cousins {
    reach = name_reach(cousin.name)
    places = places_for(reach)
    costs = parallel.filled_by(crowds.size / spell_frames, spell => places.map(place => {
      var cost = 0.0
      for frame in spell * spell_frames..(spell + 1) * spell_frames {
        crowd = crowds[frame]
        if crowd.is_speaking(i) { continue }
        name = Tag { center: crowd.heads[i] + place, reach }
        cost += crowd.fault(i, name, settled[frame]) + crowd.untidiness(i, name, settled[frame])
      }

      cost
    }))

    chosen = cheapest_places(costs)
    for frame, crowd in crowds {
      if crowd.is_speaking(i) { continue }
      offset = places[chosen[frame / spell_frames]]
      name = Tag { center: crowd.heads[i] + offset, reach }
      names[frame].push(Name {
        cousin: cousin.corner,
        offset,
        has_pointer: crowd.can_point(i, name),
      })

      settled[frame].push(Settled { name, line: line_to(crowd.heads[i], name) })
    }
  }

  names
}

// The names in some of the loop's frames.
pub type Plan { by_frame: Map<Int, List<Name>> }

// Plans each turn that has any of the frames `from..to`. A turn starts as one cousin takes over
// from another, when names come and go anyway, and so the loop's join is in the middle of one.
pub fn Plan.new(party: Party, from: Int, to: Int, sights_in: pure fn(Int) -> List<Sight>) -> Plan {
  var by_frame = Map<Int, List<Name>>()
  for wanted in from..to {
    if by_frame.has(wanted.floor_mod(rota.frames)) { continue }
    first = wanted - rota.beat_of(wanted - rota.swap_beat)
    turn = List.filled_by(rota.shift_frames, i => (first + i).floor_mod(rota.frames))
    crowds = parallel.filled_by(turn.size, i => Crowd(party, turn[i], sights_in(turn[i])))
    for i, names in arrange(party, crowds) { by_frame[turn[i]] = names }
  }

  Plan { by_frame }
}

pub fn Plan.names_in(self, frame: Int) -> [Name] {
  @by_frame.get(frame.floor_mod(rota.frames)) else panic("that frame wasn't planned")
}

pub fn Plan.draw(self, edit sheet: Sheet, party: Party, frame: Int) {
  heads = party.heads(frame)
  for name in @names_in(frame) {
    (cousin, head) = (party.cousins[Int(name.cousin)], heads[Int(name.cousin)])
    tag = Tag { center: head + name.offset, reach: name_reach(cousin.name) }
    sheet.line([spine(tag).from, spine(tag).to], colors.paper, 34, 78)
    if name.has_pointer and line_to(head, tag) is some(line) {
      sheet.line([line.from, line.to], colors.mix(cousin.color, colors.black, 30), 3)
    }

    tags.write(edit sheet, cousin.name, tag.center, cousin.color)
  }
}
