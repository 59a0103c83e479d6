// Small signs that there's somebody else.
import random
import ./chance { pick }
import ./colors { Color }
import ./crayon { Sheet }
import ./family { Cousin }
import ./flipbook { Cel }
import ./gait
import ./geometry { Point, Spot, arc, oval, point, rectangle, sin }
import ./letters
import ./party { Party }
import ./scenery
import ./sheets
import ./tower { project }

type Dent = round | three_toed | cloven | long
type Keepsake = portrait | coats | mugs | heights

pub data Evidence {
  dent: Dent,
  fifth_name: Text,
  fifth_place: Int,  // Where that comes in the list of names.
  cat: Color,
  cat_storey: Int,  // The cat is on this storey and every second one, with keepsakes in between.
  keepsakes: List<Keepsake>,
}

pub fn choose(edit rng: random.Rng, cousins: [Cousin]) -> Evidence {
  Evidence {
    dent: pick(edit rng, Dent.all),
    fifth_name: pick(
      edit rng,
      family.names.filter(name => cousins.all(cousin => cousin.name != name)),
    ),
    fifth_place: rng.between(1, 4),
    cat: pick(edit rng, [colors.orange, colors.black, colors.gray, colors.brown]),
    cat_storey: rng.below(2),
    keepsakes: rng.sample(Keepsake.all, 2),
  }
}

// The list of names along the bottom of the page.
pub fn Evidence.draw_names(self, edit sheet: Sheet, cousins: [Cousin], y: F64) {
  var names = cousins.map(cousin => (cousin.name, cousin.color))
  names.insert(@fifth_place, (@fifth_name, colors.gray))
  for i, (name, color) in names {
    center = point(100.0 + F64(i) * 175.0, y)
    letters.write(edit sheet, name, center, 34.0, color, 6)
    if i != @fifth_place { continue }

    half = letters.width(name, 34.0) / 2.0 + 4.0
    blot = rectangle(center.x - half, y - 15.0, center.x + half, y + 15.0)
    for slant in [-65.0, -8.0, 50.0] { sheet.scribble(blot, colors.black, :faint, slant) }
    sheet.line(
      List.filled_by(
        7,
        turn => point(
          center.x + if turn % 2 == 0 { -half } else { half },
          y + F64(turn * 5 % 7 - 3) * 4.0,
        ),
      ),
      colors.black,
    )
  }
}

pub const frames_per_print = 5
const prints_kept = 9

// Where the helper has trodden lately, the latest first.
fn footprints(party: Party, frame: Int) -> List<Spot> {
  var prints = List<Spot>()
  for age in 0..prints_kept {
    step = frame.floor_div(frames_per_print) - age
    couch = party.route.sofa(step * frames_per_print)
    at = couch.corner(party.route.rota.resting(step * frames_per_print))
    station = gait.Station { at, bearing: couch.bearing, side: geometry.level(at) }
    print = gait.footfall(station, if step.floor_mod(2) == 0 { 0.07 } else { -0.07 })
    if prints.all(newer => (newer - print).length() > 0.1) { prints.push(print) }
  }

  prints
}

fn Evidence.draw_dent(self, edit sheet: Sheet, at: Point, opacity: colors.Percent) {
  strokes: List<(F64, F64, F64, Int)> = match @dent {
    :round => [(-6.0, 6.0, 0.0, 13)]
    :long => [(-13.0, 13.0, 0.0, 9)]
    :cloven => [(-8.0, 8.0, -4.0, 6), (-8.0, 8.0, 4.0, 6)]
    :three_toed => [
      (-4.0, 4.0, 2.0, 10),
      (-11.0, -10.0, -5.0, 5),
      (0.0, 1.0, -8.0, 5),
      (10.0, 11.0, -5.0, 5),
    ]
  }

  for (from, to, y, width) in strokes {
    sheet.line([at + point(from, y), at + point(to, y)], colors.black, width, opacity)
  }
}

// The carpet gives under the cousins' feet, and under the helper's, where it's slow to spring back.
pub fn Evidence.dents(self, party: Party, seed: Int, frame: Int) -> List<Cel> {
  var cels = List<Cel>()
  for age, at in footprints(party, frame) {
    var sheet = sheets.for_frame(seed, frame, :dent(age))
    @draw_dent(edit sheet, project(at), 68 - age * 6)
    cels.push(Cel { layer: tower.layer_over([at]), marks: sheet.marks })
  }

  for cousin in party.cousins {
    for foot in party.pose(cousin, frame).feet {
      if not foot.is_planted { continue }
      var sheet = sheets.for_frame(seed, frame, :dent(cels.size))
      sheet.line([-12.0, 12.0].map(x => project(foot.at) + point(x, 0.0)), colors.black, 10, 26)
      cels.push(Cel { layer: tower.layer_over([foot.at]), marks: sheet.marks })
    }
  }

  cels
}

fn Evidence.draw_cat(self, edit sheet: Sheet, sill: Point, watching: Point, frame: Int) {
  gaze = (watching - sill + point(0.0, 66.0)).normalize_or_zero()
  head = sill - point(0.0, 66.0) + gaze * 9.0
  swish = sin(F64(frame) * 22.5)
  tail = [
    point(-16.0, -6.0),
    point(-34.0, 10.0),
    point(-36.0 + swish * 7.0, 36.0),
    point(-30.0 + swish * 19.0, 56.0),
  ]
  sheet.line(tail.map(at => sill + at), @cat, 9)
  sheet.shape(oval(sill - point(0.0, 27.0), 25.0, 29.0), @cat, :fine)
  for side in [-1.0, 1.0] {
    sheet.shape(
      [point(side * 22.0, -6.0), point(side * 23.0, -36.0), point(side * 3.0, -18.0)].map(
        at => head + at
      ),
      @cat,
      :fine,
    )
  }

  sheet.shape(oval(head, 26.0, 21.0), @cat, :fine)
  for side in [-1.0, 1.0] {
    eye = head + gaze * 3.0 + point(side * 11.0, -3.0)
    sheet.dot(eye, colors.paper, 17, 100)
    sheet.dot(eye + gaze * 4.5, colors.black, 8, 100)
    for y in [4.0, 15.0] {
      sheet.line([head + point(side * 12.0, 10.0), head + point(side * 40.0, y)], colors.black, 2)
    }
  }

  sheet.dot(head + gaze * 3.0 + point(0.0, 9.0), colors.pink, 6)

  // A child shows what somebody is looking at with a dotted line.
  distance = (watching - head).length()
  if distance > 640.0 { return }
  for dash in 2..geometry.whole(distance / 24.0) {
    start = head + (watching - head) * F64(dash) * 24.0 / distance
    sheet.line([start, start + gaze * 9.0], colors.black, 3, 55)
  }
}

// The cat sits at a window, and never takes its eyes off the helper's corner.
pub fn Evidence.draw_cats(self, edit sheet: Sheet, party: Party, frame: Int) {
  watching = project(party.route.sofa(frame).corner(party.route.rota.resting(frame)))
  scroll = F64(tower.scroll_to(party.route.bearing(frame)))
  for storey in -2..=tower.storeys {
    sill = scenery.window_sill(storey)
    if storey.floor_mod(2) == @cat_storey and 0.0 < sill.y + scroll < F64(flipbook.height) + 60.0 {
      @draw_cat(edit sheet, sill, watching, frame)
    }
  }
}

// One of the five places in a keepsake. `color` is its cousin's, or none for the one that's spare.
fn draw_place(edit sheet: Sheet, keepsake: Keepsake, at: Point, color: Color?, number: Int) {
  tint = color else colors.gray
  match keepsake {
    :portrait => if color is not none {
      sheet.line([at + point(-8.0, 26.0), at + point(0.0, 10.0), at + point(8.0, 26.0)], tint, 3)
      sheet.line([at + point(0.0, 12.0), at + point(0.0, -10.0)], tint, 7)
      sheet.line([at + point(-17.0, 4.0), at + point(0.0, -5.0), at + point(17.0, 4.0)], tint, 3)
      sheet.outline(oval(at - point(0.0, 19.0), 8.0, 8.0), tint)
    }
    :coats => {
      sheet.shape(
        [at - point(0.0, 26.0), at + point(14.0, 28.0), at + point(-14.0, 28.0)],
        tint,
        :fine,
      )
      sheet.dot(at - point(0.0, 27.0), colors.black, 7)
    }
    :mugs => {
      sheet.line(arc(at + point(9.0, 10.0), 7.0, 7.0, -90.0, 90.0), tint, 3)
      sheet.shape(rectangle(at.x - 10.0, at.y - 2.0, at.x + 9.0, at.y + 24.0), tint, :fine)

      // Only the spare one is still steaming.
      if color is none {
        sheet.line(
          List.filled_by(5, i => at + point(F64(i % 2) * 8.0 - 4.0, -8.0 - F64(i) * 8.0)),
          tint,
          3,
        )
      }
    }
    :heights => {
      top = at + point(0.0, if color is none { 16.0 } else { -12.0 - F64(number * 7 % 4) * 7.0 })
      sheet.line([point(at.x, at.y + 34.0), top], tint, 9)
      if color is none {
        letters.write(edit sheet, "?", top - point(0.0, 24.0), 22.0, tint)
      }
    }
  }
}

// Something on the wall that has room for five.
pub fn Evidence.draw_keepsake(self, edit sheet: Sheet, party: Party, storey: Int) {
  if storey % 2 == @cat_storey { return }
  keepsake = @keepsakes[storey / 2]
  has_curtain_on_left = party.route.rota.rider(storey) is :lower_outer
  center = scenery.on_wall(storey, if has_curtain_on_left { 138.0 } else { 218.0 }, 1.45)
  (left, right) = (center.x - 88.0, center.x + 88.0)
  match keepsake {
    :portrait | :heights => {
      card = rectangle(left, center.y - 44.0, right, center.y + 42.0)
      sheet.cover(card, colors.paper)
      sheet.outline(card, colors.brown, if keepsake is :portrait { 8 } else { 2 })
    }
    :coats =>
      sheet.line([point(left, center.y - 27.0), point(right, center.y - 27.0)], colors.brown, 11)
    :mugs =>
      sheet.line([point(left, center.y + 30.0), point(right, center.y + 30.0)], colors.brown, 9)
  }

  var owners: List<Color?> = party.cousins.map(cousin => some(cousin.color))
  owners.insert(@fifth_place, none)
  for i, owner in owners {
    draw_place(edit sheet, keepsake, center + point(F64(i - 2) * 33.0, 0.0), owner, i)
  }
}
