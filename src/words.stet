// The cousins' names, which follow them about, and what they say.
import ./colors { Color }
import ./crayon { Sheet }
import ./family { Cousin }
import ./flipbook
import ./geometry { Point, point }
import ./letters
import ./party { Party }
import ./rota { Beat, Corner }
import ./route { Mishap, Route }
import ./tower { project }

table cry(mishap: Mishap) -> Str {
  :duck    => "DUCK!"
  :squeeze => "TILT IT!"
  :heave   => "HEAVE!"
  :slip    => "WHOA!"
}

// Who shouts about a mishap, and in which beats.
data Shout { speaker: Corner, from: Beat, to: Beat }

// Whoever shouts has to be in sight throughout, with no other face just behind theirs. That depends
// on where the mishap is, and on which corner has the blanket. The upper outer cousin leads the
// way, and calls out before they're lost in the crowd.
table shout(mishap: Mishap, helper: Corner) -> Shout {
  :duck or :squeeze | :lower_outer => Shout { speaker: :lower_inner, from: 22, to: 48 }
  :duck or :squeeze | _            => Shout { speaker: :upper_outer, from: 9, to: 20 }
  :heave            | :upper_inner => Shout { speaker: :upper_outer, from: 108, to: 120 }
  :heave            | _            => Shout { speaker: :upper_inner, from: 133, to: 149 }
  :slip             | _            => Shout { speaker: :lower_outer, from: 127, to: 139 }
}

// In a breather the helper's end of the sofa is hidden, so the question comes from the other end.
table asker(helper: Corner) -> Corner {
  :upper_outer or :upper_inner => :lower_inner
  :lower_outer or :lower_inner => :upper_inner
}

// What a cousin is saying, with a line break where the bubble needs one.
pub fn speech(route: Route, cousin: Cousin, frame: Int) -> Text? {
  claim if route.rota.duty(cousin.corner, frame) == :thanking { result == cousin.thanks }

  shift = rota.shift_of(frame)
  match route.rota.duty(cousin.corner, frame) {
    :thanking => return cousin.thanks
    :letting_go => return "MY TURN"
    :carrying => {}
    :riding | :climbing_down | :climbing_up => return none
  }

  (mishap, helper) = (route.mishap(shift), route.rota.rider(shift))
  Shout { speaker, from, to } = shout(mishap, helper)
  if cousin.corner == speaker and from <= rota.beat_of(frame) < to { return cry(mishap) }

  // It takes them until the last storey to wonder.
  if cousin.corner == asker(helper) and shift.floor_mod(4) == 3 and route.is_at_breather(frame) {
    "WHO HAS THE\nOTHER CORNER?"
  } else {
    none
  }
}

// With the curtains down, the sofa goes the same way up, and the same words come at the same times.
pub proof fn curtains_change_no_words_or_way(route: Route, cousin: Cousin, frame: Int) {
  require 0 <= frame < rota.frames

  spec bare = Route { ..route, has_curtains: false }
  claim identical(bare.sofa(frame), route.sofa(frame))
  claim speech(bare, cousin, frame) == speech(route, cousin, frame)
}

const letter_height = 21.0
const line_height = 30.0

// The side of a speaker's head that has no other face near it, which is where their bubble goes.
table bubble_side(speaker: Corner, is_changeover: Bool, mishap: Mishap) -> Point {
  :upper_outer | true  | _                 => point(1.0, -0.15)
  :lower_inner | true  | _                 => point(-1.0, -1.0)
  :lower_outer | true  | _                 => point(-0.2, -1.0)
  :upper_outer | false | :duck or :squeeze => point(0.9, -1.0)
  :lower_inner | false | _                 => point(-1.0, 0.0)
  _            | _     | _                 => point(0.0, -1.0)
}

// A name or a speech bubble. `reach` is half its width and height, and `side` is the direction from
// the head in which it starts out. A bubble's tail ends on that side, even if the bubble is moved.
data Tag {
  text: Text,
  is_speech: Bool,
  color: Color,
  head: Point,
  side: Point,
  center: Point,
  reach: Point,
}

// The radius of a tag's corners, and of the largest head with a little to spare.
const rounding = 15.0
const head_room = 36.0

// A bubble stays farther from its own speaker, which leaves room for its tail.
fn Tag.crowds(self, head: Point) -> Bool {
  beyond = ((head - @center).abs() - @reach + rounding).max(point(0.0, 0.0))
  beyond.length() - rounding < head_room + if @is_speech and head == @head { 12.0 } else { 0.0 }
}

fn Tag.overlaps(self, other: Tag) -> Bool {
  overlap = @reach + other.reach - (@center - other.center).abs()
  overlap.x > 0.0 and overlap.y > 0.0
}

// How far to move something at `offset` from another, so that they're `room` apart.
fn shove(offset: Point, room: Point) -> Point {
  scaled = offset / room
  scaled.normalize_or_zero() * max(1.15 - scaled.length(), 0.0) * room
}

// Nudges the names off the other tags, the cousins and the sofa, and keeps every tag on the page.
fn spread_out(edit tags: [Tag], sofa: Point) {
  for _ in 0..30 {
    for i in 0..tags.size {
      (center, reach) = (tags[i].center, tags[i].reach)
      var push = shove(center - sofa, reach + 80.0)
      for j, other in tags {
        push += shove(center - other.head - point(0.0, 68.0), reach + point(40.0, 108.0))
        if j != i {
          push += shove(center - other.center, reach + other.reach + 5.0)
        }
      }

      moved = if tags[i].is_speech { center } else { center + push * 0.4 }
      tags[i].center =
        point(moved.x.clamp(reach.x + 8.0, F64(flipbook.width) - reach.x - 8.0), moved.y)
    }
  }
}

// In a crowd, or at the edge of the page, the nudges can cancel out. This raises each tag until
// it's off the faces and the tags that went before it. Bubbles go first, so it's names that make
// way.
fn lift_clear(edit tags: [Tag]) {
  var settled = List<Tag>()
  heads = tags.map(tag => tag.head)
  for is_speech in [true, false] {
    for edit tag in tags {
      if tag.is_speech != is_speech { continue }
      while heads.any(head => tag.crowds(head)) or settled.any(other => tag.overlaps(other)) {
        tag.center.y -= 4.0
      }

      settled.push(tag)
    }
  }
}

fn tags_in(party: Party, frame: Int) -> List<Tag> {
  sofa = project(party.route.sofa(frame).at(0.0, 0.0, 0.35))
  is_changeover = rota.beat_of(frame) >= rota.stop_beat
  mishap = party.route.mishap(rota.shift_of(frame))
  var tags = List<Tag>()
  for cousin in party.cousins {
    head = project(party.pose(cousin, frame).head(cousin.build))
    said = speech(party.route, cousin, frame)
    text = said else cousin.name
    lines = text.lines()
    widest =
      lines.map(line => letters.width(line, letter_height)).max() else panic("a tag has no words")
    padding = if said is none { point(4.0, 0.0) } else { point(24.0, 17.0) }
    reach = point(widest, F64(lines.size) * line_height) / 2.0 + padding
    away = if said is none {
      (head - sofa) / 110.0 + point(0.0, -0.9)
    } else {
      bubble_side(cousin.corner, is_changeover, mishap)
    }

    side = away.normalize_or_zero()
    center = head + side * (reach + 56.0)
    tags.push(Tag {
      text,
      is_speech: said is not none,
      color: cousin.color,
      head,
      side,
      center,
      reach,
    })
  }

  spread_out(edit tags, sofa)
  lift_clear(edit tags)
  tags
}

// A name has no pointer if it would cross one of the faces in `speakers`.
fn Tag.draw(self, edit sheet: Sheet, speakers: [Point], is_in_sight: Bool = true) {
  target = if @is_speech { @head + @side * 34.0 } else { @head }
  way = (target - @center).normalize_or_zero()
  edge = @center + (way / @reach).normalize_or_zero() * @reach
  if @is_speech {
    bubble = geometry.blunt(
      geometry.rectangle(-1.0, -1.0, 1.0, 1.0).map(at => @center + at * @reach),
      22.0,
    )
    sheet.cover(bubble, colors.paper)
    sheet.outline(bubble, @color)
    tail = [
      edge - way * 6.0 + way.perpendicular() * 11.0,
      target,
      edge - way * 6.0 - way.perpendicular() * 11.0,
    ]
    sheet.cover(tail, colors.paper)
    sheet.line(tail, @color, 3)
  } else {
    half = point(@reach.x - 14.0, 0.0)
    sheet.line([@center - half, @center + half], colors.paper, 34, 78)
    tip = target - way * 40.0
    is_in_the_way = speakers.any(head => geometry.distance_to_line(head, edge, tip) < head_room)
    if is_in_sight and (tip - edge).dot(way) > 8.0 and not is_in_the_way {
      sheet.line([edge + way * 3.0, tip], colors.mix(@color, colors.black, 30), 3)
    }
  }

  lines = @text.lines()
  for i, line in lines {
    middle = @center + point(0.0, (F64(i) - F64(lines.size - 1) / 2.0) * line_height)
    letters.write(edit sheet, line, middle, letter_height, colors.mix(@color, colors.black, 20))
  }
}

pub fn draw_bubbles(edit sheet: Sheet, party: Party, frame: Int) {
  for tag in tags_in(party, frame) {
    if tag.is_speech { tag.draw(edit sheet, []) }
  }
}

// `is_covered` says whether anything is drawn over a cousin at a point.
pub fn draw_names(
  edit sheet: Sheet,
  party: Party,
  frame: Int,
  is_covered: fn(Corner, Point) -> Bool,
) {
  tags = tags_in(party, frame)
  speakers = tags.filter(tag => tag.is_speech).map(tag => tag.head)
  for i, tag in tags {
    if not tag.is_speech {
      tag.draw(edit sheet, speakers, not is_covered(Corner.all[i], tag.head))
    }
  }
}
