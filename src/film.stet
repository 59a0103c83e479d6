// Puts a seed's whole film together.
import parallel
import random
import ./blanket
import ./colors
import ./crayon { Mark, Sheet }
import ./dealer { Dealer }
import ./evidence { Evidence }
import ./family
import ./flipbook { Backdrop, Cel, Flipbook, Frame }
import ./geometry { point, rectangle }
import ./hiding
import ./house { House }
import ./letters
import ./names
import ./obstacles { Obstacle }
import ./party { Party }
import ./ppm
import ./rota { frames }
import ./route
import ./scenery
import ./scene { Scene }
import ./sheets { Piece }
import ./sight
import ./sofa
import ./soundtrack
import ./svg
import ./tower
import ./upholstery
import ./wav

// Everything that a seed decides, and whether the curtains are up.
pub data Film {
  seed: Int,
  home: House,
  party: Party,
  clutter: obstacles.Clutter,
  evidence: Evidence,
}

// With no ports, neither this nor the pictures below can depend on anything but their arguments.
pub fn Film.new(seed: Int, has_curtains: Bool = true) -> Film uses nothing {
  var rng = random.new(seed), sofas = Dealer(seed), houses = Dealer(seed)
  cloth = upholstery.choose(edit sofas)
  way_up = route.Route { ..route.choose(edit rng, sofas.pick(sofa.Length.all)), has_curtains }
  home = house.choose(edit rng, edit houses, cloth.color)
  cousins = family.choose(edit rng, cloth.color)
  Film {
    seed,
    home,
    party: Party { route: way_up, upholstery: cloth, blanket: blanket.choose(edit rng), cousins },
    clutter: obstacles.choose(edit rng),
    evidence: evidence.choose(edit rng, cousins),
  }
}

// How many pixels the tower has slid down the page by a frame.
pub fn Film.scroll(self, frame: Int) -> Int { tower.scroll_to(@party.route.bearing(frame)) }

// The first frame in which a tread is colored in, or none if it never is. The near flight would
// hide the cousins while they're behind it, so it's only a sketch until they're about to step on
// it.
fn Film.colored_from(self, tread: Int) -> Int? {
  middle = tower.tread_middle(tread)
  if 6 <= tread.floor_mod(tower.treads_per_storey) < 16 { return 0 }
  for frame in 0..frames {
    if middle < @party.route.bearing(frame) + 85.0 { return frame }
  }

  none
}

fn Film.obstacle(self, storey: Int) -> Obstacle { Obstacle(@party.route.mishap(storey), storey) }

fn Film.layer_of(self, piece: Piece, storey: Int) -> Int {
  match piece {
    :wall => tower.wallpaper_layer
    :hangings => tower.wall_layer
    :pillar => tower.pillar_layer
    :curtain => tower.curtain_layer
    :obstacle => @obstacle(storey).layer()
    :sketch(tread) | :tread(tread) => tower.tread_layer(tread)
  }
}

fn Film.draw_piece(self, edit sheet: Sheet, piece: Piece, storey: Int) {
  first_tread = storey * tower.treads_per_storey
  match piece {
    :wall => scenery.draw_wall(edit sheet, @home, storey)
    :hangings => {
      scenery.draw_window(edit sheet, @home, storey)
      @evidence.draw_keepsake(edit sheet, @party, storey)
    }
    :pillar => scenery.draw_pillar(edit sheet, @home, storey)
    :curtain => if hiding.curtain(@party.route, storey) is some(panel) {
      scenery.draw_curtain(edit sheet, @home, panel)
    }
    :obstacle => @obstacle(storey).draw(edit sheet, @clutter)
    :sketch(tread) => scenery.sketch_tread(edit sheet, @home, first_tread + tread)
    :tread(tread) => scenery.draw_tread(edit sheet, @home, first_tread + tread)
  }
}

// The scenery of any storey. It's drawn where its twin among the first four stands, and then moved,
// so that the two match to the pixel when the loop joins.
fn Film.storey(self, storey: Int, tracing: Int) -> List<Backdrop> {
  var pieces: List<Piece> = [:wall, :hangings, :pillar]
  for tread in 0..tower.treads_per_storey { pieces.extend([:sketch(tread), :tread(tread)]) }
  pieces.extend([:curtain, :obstacle])

  twin = storey.floor_mod(tower.storeys)
  var backdrops = List<Backdrop>()
  for piece in pieces {
    first_frame = match piece {
      :tread(tread) => @colored_from(storey * tower.treads_per_storey + tread) else continue
      else => 0
    }

    var sheet = sheets.for_scenery(@seed, twin, tracing, piece)
    @draw_piece(edit sheet, piece, twin)
    var marks = sheet.marks
    for edit mark in marks {
      for edit at in mark.points { at.y -= F64((storey - twin) * tower.storey_pixels) }
    }

    backdrops.push(Backdrop { layer: @layer_of(piece, twin), tracing, first_frame, marks })
  }

  backdrops
}

// All the scenery that comes into view between two scrolls.
pub fn Film.backdrops(self, least_scroll: Int, most_scroll: Int) -> List<Backdrop> {
  var backdrops = List<Backdrop>()
  for tracing in 0..flipbook.tracings {
    for storey in -2..=tower.storeys + 1 { backdrops.append(@storey(storey, tracing)) }
  }

  backdrops.retain(backdrop => flipbook.is_in_view(backdrop.marks, least_scroll, most_scroll))
  backdrops
}

pub fn Film.all_backdrops(self) -> List<Backdrop> { @backdrops(@scroll(0), @scroll(frames)) }

// Where the names go in the frames `from..to`. That depends on who's in sight in the frames round
// them too, so `backdrops` has to be all of them.
pub fn Film.plan_names(self, backdrops: [Backdrop], from: Int, to: Int) -> names.Plan {
  names.Plan(@party, from, to, number => sight.sights(Scene(self, number), backdrops, number))
}

// A frame's scene, with the names written in.
pub fn Film.frame(self, plan: names.Plan, number: Int) -> Frame {
  var scene = Scene(self, number), sheet = sheets.for_frame(@seed, number, :names)
  plan.draw(edit sheet, @party, number)

  // They're in the same layer as the bubbles, and go under those.
  scene.cels.insert(0, Cel { layer: tower.words_layer, marks: sheet.marks })
  Frame { scroll: scene.scroll, cels: take scene.cels }
}

pub fn Film.captions(self, tracing: Int) -> List<Mark> {
  var sheet = sheets.for_captions(@seed, tracing)
  sheet.cover(rectangle(-9.0, -9.0, 909.0, 78.0), colors.paper)
  letters.write(edit sheet, "WHO HAS THE OTHER CORNER", point(450.0, 40.0), 38.0, colors.red, 6)
  sheet.cover(rectangle(-9.0, 1082.0, 909.0, 1169.0), colors.paper)
  @evidence.draw_names(edit sheet, @party.cousins, 1122.0)
  sheet.marks
}

// What tells this film's SVGs from any other's in a web page.
fn Film.name(self) -> Text {
  "{@seed}-{if @party.route.has_curtains { "hung" } else { "bare" }}"
}

pub fn Film.still(self, number: Int) -> Text uses nothing {
  require 0 <= number < frames

  var backdrops = @all_backdrops()
  frame = @frame(@plan_names(backdrops, number, number + 1), number)
  backdrops.retain(backdrop => flipbook.is_in_view(backdrop.marks, frame.scroll, frame.scroll))
  svg.still("{@name()}-{number}", backdrops, frame, @captions(flipbook.tracing_in(number)), number)
}

pub fn Film.animation(self) -> Text uses nothing {
  backdrops = @all_backdrops()
  plan = @plan_names(backdrops, 0, frames)
  svg.animation(@name(), Flipbook {
    frames: List.filled_by(frames, number => @frame(plan, number)),
    backdrops,
    captions: List.filled_by(flipbook.tracings, tracing => @captions(tracing)),
  })
}

// This many pictures are painted side by side, and no more are ever held.
const pictures_at_once = 4

// Passes on the frames `from..to` as PPM pictures, in order, as they're made.
pub fn Film.pictures<E>(self, width: ppm.Width, from: Int, to: Int, add: fn([u8]) fails E)
    uses nothing {
  require 0 <= from <= to <= frames

  printer = ppm.Printer(width)
  backdrops = @all_backdrops()
  plan = @plan_names(backdrops, from, to)
  for first in from..to by pictures_at_once {
    batch = parallel.filled_by(min(pictures_at_once, to - first), i => {
      number = first + i
      frame = @frame(plan, number)
      printer.picture(backdrops, frame, @captions(flipbook.tracing_in(number)), number)
    })

    for picture in batch { add(picture) }
  }
}

// The whole film's sound, as a WAV file.
pub fn Film.sound(self) -> List<u8> uses nothing { wav.encode(soundtrack.samples(@seed, @party)) }
