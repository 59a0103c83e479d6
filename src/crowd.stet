// What a name has to fit round in one frame, and what each place for it costs.
//
// There are rules, and there's taste. The rule for a pointer is always kept, since a name can do
// without one. A crowd may leave no place that keeps the others, so those have costs. But breaking
// one costs far more than any offense against taste, so it's a last resort.
import ./flipbook
import ./geometry { Line, Point, point }
import ./hiding
import ./nameplate { Nameplate, Place, pointer_end }
import ./party { Party }
import ./rota { Corner }
import ./sight { Sight }
import ./tags { head_room }
import ./tower { project }
import ./words

// What it costs to break each rule for a frame.
table Rule        | cost: F64 {
  has_room        | 1e7  // A name is on the page, and off the faces, the names and the bubbles.
  clear_is_known  | 1e5  // A clear face's name points at it, or else is nearest to it.
  partly_is_known | 2e3  // A partly hidden face can't be pointed at, so its name is nearest to it.
}

// What each offense against taste costs for a frame, at most. A name should also be above its
// cousin, which costs up to 2, and close to them, which costs 1 for every 15 pixels.
table Taste         | cost: F64 {
  nearest           | 100.0  // Even a name with a pointer is nearest to its own face.
  uncrossed         | 20.0   // No name is across the line from another to its face.
  points            | 12.0   // Even a name that's nearest to its own face has a pointer.
  away_from_faces   | 12.0
  off_bodies        | 10.0
  off_gap           | 10.0
  nearest_if_hidden | 6.0
  off_sofa          | 4.0
}

// A name that already has its place.
data Settled { plate: Nameplate, line_to_face: Line? }

// `heads` and `sights` are in the order of the corners.
pub type Crowd {
  heads: List<Point>,
  sights: List<Sight>,
  bubbles: List<words.Bubble>,
  sofa: Point,
  gap: Line,
  settled: List<Settled> = [],
}

pub fn Crowd.new(party: Party, frame: Int, take sights: List<Sight>) -> Crowd {
  (heads, couch) = (party.heads(frame), party.route.sofa(frame))
  gap = hiding.Gap(couch, party.route.rota.resting(frame))
  Crowd {
    bubbles: words.bubbles_in(party, heads, frame),
    heads,
    sights,
    sofa: project(couch.at(0.0, 0.0, 0.35)),
    gap: Line { from: project(gap.top), to: project(gap.floor) },
  }
}

// A cousin who's speaking has a bubble instead of a name.
pub fn Crowd.is_speaking(self, cousin: Corner) -> Bool {
  @bubbles.any(bubble => bubble.speaker == cousin)
}

// Puts a name in a place, so that later ones have to fit round it.
pub fn Crowd.settle(edit self, place: Place) {
  plate = Nameplate(place, @heads)
  @settled.push(Settled { plate, line_to_face: plate.line_to_face() })
}

fn Crowd.head(self, cousin: Corner) -> Point { @heads[Int(cousin)] }
fn Crowd.sight(self, cousin: Corner) -> Sight { @sights[Int(cousin)] }

// Whether a name could be taken for another cousin's, which it could if any of their face shows.
fn Crowd.is_rival(self, other: Corner, plate: Nameplate) -> Bool {
  other != plate.cousin and @sight(other) != :hidden
}

// What counts as nearer has to be nearer by this much, since the crayon trembles.
const plainly = 7.0

// The rule for a pointer: its face is clear, and it couldn't be taken to mean a rival or the gap.
pub fn Crowd.can_point(self, place: Place) -> Bool {
  plate = Nameplate(place, @heads)
  line = plate.line_to_face() else return false
  if @sight(plate.cousin) != :clear or @gap.distance_to(line.to) < pointer_end + plainly {
    return false
  }

  for other in Corner.all {
    if not @is_rival(other, plate) { continue }
    head = @head(other)
    if (line.to - head).length() < pointer_end + plainly or line.distance_to(head) < head_room {
      return false
    }
  }

  true
}

// Whether a name is plainly nearer its own cousin than any rival, from its middle and its edge.
fn Crowd.is_nearest(self, plate: Nameplate) -> Bool {
  Nameplate { head, tag, .. } = plate
  (from_middle, from_edge) = ((head - tag.center).length(), tag.distance_to(head))
  for other in Corner.all {
    if not @is_rival(other, plate) { continue }
    if (@head(other) - tag.center).length() - from_middle <= plainly { return false }
    if tag.distance_to(@head(other)) - from_edge <= plainly { return false }
  }

  true
}

fn Crowd.has_room_for(self, plate: Nameplate) -> Bool {
  tag = plate.tag
  tag.margin() <= tag.center.x <= F64(flipbook.width) - tag.margin()
    and @heads.all(head => tag.distance_to(head) >= head_room)
    and not @settled.any(other => tag.overlaps(other.plate.tag))
    and not @bubbles.any(
      bubble => tag.overlaps(bubble.tag)
        or plate.is_across(Line { from: bubble.tag.center, to: bubble.tip })
    )
}

// What it costs if a viewer might be unsure whose a name is.
table doubt(sight: Sight, is_nearest: Bool, has_pointer: Bool) -> F64 {
  :clear  | false | false => Rule.clear_is_known.cost
  :partly | false | _     => Rule.partly_is_known.cost
  :clear  | false | true  => Taste.nearest.cost
  :clear  | true  | false => Taste.points.cost
  :hidden | false | _     => Taste.nearest_if_hidden.cost
  _       | true  | _     => 0.0
}

// How far something at `offset` from the middle of an oval is inside it, from 0 to 1.
fn depth(offset: Point, radii: Point) -> F64 { max(1.0 - (offset / radii).length(), 0.0) }

// This is all taste. A name looks best close above its cousin, and away from everything else.
fn Crowd.untidiness(self, plate: Nameplate) -> F64 {
  Nameplate { cousin, head, tag } = plate
  away = ((head - @sofa) / 110.0 + point(0.0, -0.9)).normalize_or_zero()
  var sum = 1.0 - away.dot((tag.center - head).normalize_or_zero()) + tag.distance_to(head) / 15.0
  sum += Taste.off_sofa.cost * depth(tag.center - @sofa, tag.reach + 80.0)
  if plate.is_across(@gap) { sum += Taste.off_gap.cost }
  for other in Corner.all {
    from_body = tag.center - @head(other) - point(0.0, 78.0)
    sum += Taste.off_bodies.cost * depth(from_body, tag.reach + point(36.0, 90.0))
    if other == cousin { continue }
    sum += Taste.away_from_faces.cost * max(1.0 - tag.distance_to(@head(other)) / 80.0, 0.0)
  }

  own = plate.line_to_face()
  for other in @settled {
    if other.line_to_face is some(line) and plate.is_across(line) { sum += Taste.uncrossed.cost }
    if own is some(line) and other.plate.is_across(line) { sum += Taste.uncrossed.cost }
  }

  sum
}

// What it costs to have a name in a place for this frame.
pub fn Crowd.cost(self, place: Place) -> F64 {
  plate = Nameplate(place, @heads)
  if not @has_room_for(plate) { return Rule.has_room.cost + @untidiness(plate) }
  doubt(@sight(plate.cousin), @is_nearest(plate), @can_point(place)) + @untidiness(plate)
}
