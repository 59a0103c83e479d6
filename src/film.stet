// Puts a seed's whole film together.
import random
import ./blanket
import ./colors
import ./crayon { Mark, Sheet }
import ./family
import ./flipbook { Backdrop, Cel, Flipbook, Frame }
import ./geometry { point, rectangle }
import ./hiding
import ./house { House }
import ./letters
import ./obstacles { Obstacle }
import ./party { Party }
import ./rota { frames }
import ./route
import ./scenery
import ./svg
import ./tower
import ./upholstery
import ./words

// Everything that a seed decides.
pub data Film { seed: Int, home: House, party: Party, clutter: obstacles.Clutter }

pub fn Film.new(seed: Int) -> Film {
  var rng = random.new(seed)
  home = house.choose(edit rng)
  way_up = route.choose(edit rng)
  cloth = upholstery.choose(edit rng, home.carpet)
  Film {
    seed,
    home,
    party: Party {
      route: way_up,
      upholstery: cloth,
      blanket: blanket.choose(edit rng),
      cousins: family.choose(edit rng, cloth.color),
    },
    clutter: obstacles.choose(edit rng),
  }
}

fn Film.drawn(self, number: Int, draw: fn(edit Sheet)) -> List<Mark> {
  var sheet = Sheet(@seed, number)
  draw(edit sheet)
  sheet.marks
}

// The first frame in which a tread is colored in, or none if it never is. The near flight would
// hide the cousins while they're behind it, so it's only a sketch until they're about to step on
// it.
fn Film.colored_from(self, tread: Int) -> Int? {
  middle = tower.tread_middle(tread)
  if 6 <= tread.floor_mod(tower.treads_per_storey) < 16 { return 0 }
  for frame in 0..frames {
    if middle < @party.route.bearing(frame) + 85.0 { return frame }
  }

  none
}

// The scenery of any storey. It's drawn where its twin among the first four stands, and then moved,
// so that the two match to the pixel when the loop joins.
fn Film.storey(self, storey: Int, tracing: Int) -> List<Backdrop> {
  twin = storey.floor_mod(tower.storeys)
  number = -1000 * (1 + twin * flipbook.tracings + tracing)
  var backdrops: List<Backdrop> = [
    Backdrop {
      layer: tower.wall_layer,
      tracing,
      marks: @drawn(number, (edit sheet) => {
        scenery.draw_wall(edit sheet, @home, twin)
        scenery.draw_window(edit sheet, @home, twin)
      }),
    },
    Backdrop {
      layer: tower.pillar_layer,
      tracing,
      marks: @drawn(number + 1, (edit sheet) => scenery.draw_pillar(edit sheet, @home, twin)),
    },
  ]
  for place in 0..tower.treads_per_storey {
    tread = twin * tower.treads_per_storey + place
    layer = tower.tread_layer(tread)
    sketch =
      @drawn(number + 100 + place, (edit sheet) => scenery.sketch_tread(edit sheet, @home, tread))
    backdrops.push(Backdrop { layer, tracing, marks: sketch })
    first_frame = @colored_from(storey * tower.treads_per_storey + place) else continue
    marks =
      @drawn(number + 200 + place, (edit sheet) => scenery.draw_tread(edit sheet, @home, tread))
    backdrops.push(Backdrop { layer, tracing, first_frame, marks })
  }

  if hiding.curtain(@party.route, twin) is some(panel) {
    curtain = @drawn(number + 3, (edit sheet) => scenery.draw_curtain(edit sheet, @home, panel))
    backdrops.push(Backdrop { layer: tower.curtain_layer, tracing, marks: curtain })
  }

  obstacle = Obstacle(@party.route.mishap(twin), twin)
  drawing = @drawn(number + 2, (edit sheet) => obstacle.draw(edit sheet, @clutter))
  backdrops.push(Backdrop { layer: obstacle.layer(), tracing, marks: drawing })

  for edit backdrop in backdrops {
    for edit mark in backdrop.marks {
      for edit at in mark.points { at.y -= F64((storey - twin) * tower.storey_pixels) }
    }
  }

  backdrops
}

// All the scenery that comes into view between two scrolls.
fn Film.backdrops(self, least_scroll: Int, most_scroll: Int) -> List<Backdrop> {
  var backdrops = List<Backdrop>()
  for tracing in 0..flipbook.tracings {
    for storey in -2..=tower.storeys + 1 { backdrops.append(@storey(storey, tracing)) }
  }

  backdrops.retain(backdrop => flipbook.is_in_view(backdrop.marks, least_scroll, most_scroll))
  backdrops
}

fn Film.frame(self, number: Int) -> Frame {
  var cels = @party.cels(number, part => Sheet(@seed, number * 100 + part))
  tags = @drawn(number * 100 + 10, (edit sheet) => words.draw(edit sheet, @party, number))
  cels.push(Cel { layer: tower.words_layer, marks: tags })
  Frame { scroll: tower.scroll_to(@party.route.bearing(number)), cels }
}

fn Film.captions(self, tracing: Int) -> List<Mark> {
  @drawn(-1 - tracing, (edit sheet) => {
    sheet.cover(rectangle(-9.0, -9.0, 909.0, 78.0), colors.paper)
    letters.write(edit sheet, "WHO HAS THE OTHER CORNER", point(450.0, 40.0), 38.0, colors.red, 6)
  })
}

pub fn Film.still(self, number: Int) -> Text {
  require 0 <= number < frames

  frame = @frame(number)
  svg.still(
    @backdrops(frame.scroll, frame.scroll),
    frame,
    @captions(flipbook.tracing_in(number)),
    number,
  )
}

pub fn Film.animation(self) -> Text {
  svg.animation(Flipbook {
    backdrops: @backdrops(@frame(0).scroll, @frame(frames).scroll),
    frames: List.filled_by(frames, number => @frame(number)),
    captions: List.filled_by(flipbook.tracings, tracing => @captions(tracing)),
  })
}
