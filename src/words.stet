// What the cousins say, and the bubbles that they say it in.
import ./colors { Color }
import ./crayon { Sheet }
import ./family { Cousin }
import ./flipbook
import ./geometry { Point, point }
import ./party { Party }
import ./rota { Beat, Corner }
import ./route { Mishap, Route }
import ./tags { Tag, head_room }

table cry(mishap: Mishap) -> Str {
  :duck    => "DUCK!"
  :squeeze => "TILT IT!"
  :heave   => "HEAVE!"
  :slip    => "WHOA!"
}

// Who shouts about a mishap, and in which beats.
data Shout { speaker: Corner, from: Beat, to: Beat }

// Whoever shouts has to be in sight throughout, with no other face just behind theirs. That depends
// on where the mishap is, and on which corner has the blanket. The upper outer cousin leads the
// way, and calls out before they're lost in the crowd.
table shout(mishap: Mishap, helper: Corner) -> Shout {
  :duck or :squeeze | :lower_outer => Shout { speaker: :lower_inner, from: 22, to: 48 }
  :duck or :squeeze | _            => Shout { speaker: :upper_outer, from: 9, to: 20 }
  :heave            | :upper_inner => Shout { speaker: :upper_outer, from: 108, to: 120 }
  :heave            | _            => Shout { speaker: :upper_inner, from: 133, to: 149 }
  :slip             | _            => Shout { speaker: :lower_outer, from: 127, to: 139 }
}

// In a pause the helper's end of the sofa is hidden, so the question comes from the other end.
table asker(helper: Corner) -> Corner {
  :upper_outer or :upper_inner => :lower_inner
  :lower_outer or :lower_inner => :upper_inner
}

// What a cousin is saying, with a line break where the bubble needs one.
pub fn speech(route: Route, cousin: Cousin, frame: Int) -> Text? {
  claim if route.rota.duty(cousin.corner, frame) == :thanking { result == cousin.thanks }

  shift = rota.shift_of(frame)
  match route.rota.duty(cousin.corner, frame) {
    :thanking => return cousin.thanks
    :letting_go => return "MY TURN"
    :carrying => {}
    :riding | :climbing_down | :climbing_up => return none
  }

  (mishap, helper) = (route.mishap(shift), route.rota.rider(shift))
  Shout { speaker, from, to } = shout(mishap, helper)
  if cousin.corner == speaker and from <= rota.beat_of(frame) < to { return cry(mishap) }

  // It takes them until the last storey to wonder.
  if cousin.corner == asker(helper) and shift.floor_mod(4) == 3 and route.is_at_pause(frame) {
    "WHO HAS THE\nOTHER CORNER?"
  } else {
    none
  }
}

// With the curtains down, the sofa goes the same way up, and the same words come at the same times.
pub proof fn curtains_change_no_words_or_way(route: Route, cousin: Cousin, frame: Int) {
  require 0 <= frame < rota.frames

  spec bare = Route { ..route, has_curtains: false }
  claim identical(bare.sofa(frame), route.sofa(frame))
  claim speech(bare, cousin, frame) == speech(route, cousin, frame)
}

// The side of a speaker's head that has no other face near it, which is where their bubble goes.
table bubble_side(speaker: Corner, is_changeover: Bool, mishap: Mishap) -> Point {
  :upper_outer | true  | _                 => point(1.0, -0.15)
  :lower_inner | true  | _                 => point(-1.0, -1.0)
  :lower_outer | true  | _                 => point(-0.2, -1.0)
  :upper_outer | false | :duck or :squeeze => point(0.9, -1.0)
  :lower_inner | false | _                 => point(-1.0, 0.0)
  _            | _     | _                 => point(0.0, -1.0)
}

// `tip` is the end of its tail.
pub data Bubble { speaker: Corner, text: Text, color: Color, tag: Tag, tip: Point }

// `heads` are everybody's, on the paper.
pub fn bubbles_in(party: Party, heads: [Point], frame: Int) -> List<Bubble> {
  is_changeover = rota.beat_of(frame) >= rota.stop_beat
  mishap = party.route.mishap(rota.shift_of(frame))
  var bubbles = List<Bubble>()
  for i, cousin in party.cousins {
    text = speech(party.route, cousin, frame) else continue
    side = bubble_side(cousin.corner, is_changeover, mishap).normalize_or_zero()
    reach = tags.reach_of(text) + point(24.0, 17.0)
    var tag = Tag { center: heads[i] + side * (reach + 56.0), reach }
    tag.center.x = tag.center.x.clamp(tag.margin(), F64(flipbook.width) - tag.margin())

    // In a crowd, or at the edge of the page, a bubble rises until it's clear. It stays farther
    // from its own speaker, which leaves room for its tail. That still ends on the side where it
    // began.
    while tag.distance_to(heads[i]) < head_room + 12.0
        or heads.any(head => tag.distance_to(head) < head_room)
        or bubbles.any(other => tag.overlaps(other.tag)) {
      tag.center.y -= 4.0
    }

    tip = heads[i] + side * 34.0
    bubbles.push(Bubble { speaker: cousin.corner, text, color: cousin.color, tag, tip })
  }

  bubbles
}

pub fn Bubble.draw(self, edit sheet: Sheet) {
  Tag { center, reach } = @tag
  way = (@tip - center).normalize_or_zero()
  edge = center + (way / reach).normalize_or_zero() * reach
  bubble =
    geometry.blunt(geometry.rectangle(-1.0, -1.0, 1.0, 1.0).map(at => center + at * reach), 22.0)
  sheet.cover(bubble, colors.paper)
  sheet.outline(bubble, @color)
  tail = [
    edge - way * 6.0 + way.perpendicular() * 11.0,
    @tip,
    edge - way * 6.0 - way.perpendicular() * 11.0,
  ]
  sheet.cover(tail, colors.paper)
  sheet.line(tail, @color, 3)
  tags.write(edit sheet, @text, center, @color)
}

pub fn draw_bubbles(edit sheet: Sheet, party: Party, frame: Int) {
  for bubble in bubbles_in(party, party.heads(frame), frame) { bubble.draw(edit sheet) }
}
