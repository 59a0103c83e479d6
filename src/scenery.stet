// Draws the tower, which is cut open like a doll's house.
import ./colors { Color }
import ./crayon { Sheet }
import ./geometry { Point, Spot, arc, cos, heading, oval, point, rectangle, sin, up }
import ./hiding
import ./house { House }
import ./tower { around, pillar_radius, project, project_all, wall_radius }

// The top and the bottom of a storey on the paper.
fn storey_span(storey: Int) -> (F64, F64) {
  (F64(-(storey + 1) * tower.storey_pixels), F64(-storey * tower.storey_pixels))
}

fn page_x(x: F64) -> F64 { project(geometry.spot(x, 0.0, 0.0)).x }

// A place on the wall, at a height above the stairs there.
pub fn on_wall(storey: Int, bearing: F64, height: F64) -> Point {
  turned = F64(storey) * 360.0 + bearing
  project(around(turned, wall_radius, tower.ramp(turned) + height))
}

pub fn draw_motif(edit sheet: Sheet, motif: house.Motif, at: Point, color: Color) {
  var path: List<Point> = match motif {
    :bricks => rectangle(-24.0, -11.0, 24.0, 11.0) + [point(-24.0, -11.0)]
    :stars => List.filled_by(6, i => heading(F64(i) * 144.0 - 90.0) * 15.0)
    :flowers =>
      List.filled_by(21, i => heading(F64(i) * 18.0) * if i % 4 == 0 { 3.0 } else { 14.0 })
    :spots => List.filled_by(16, i => heading(F64(i) * 50.0) * (2.0 + F64(i) * 0.7))
    :hearts => arc(point(-6.0, -4.0), 6.0, 7.0, 150.0, 360.0)
      + arc(point(6.0, -4.0), 6.0, 7.0, 180.0, 390.0)
      + [point(0.0, 14.0), point(-11.0, 0.0)]
    :zigzags => List.filled_by(6, i => point(F64(i) * 9.0 - 22.0, F64(i % 2) * 14.0))
  }

  tilt = heading(sheet.waver(7.0))
  for edit each_point in path { each_point = at + each_point.rotate(tilt) }
  sheet.line(path, color, 3, 45)
}

pub fn draw_wall(edit sheet: Sheet, home: House, storey: Int) {
  (top, bottom) = storey_span(storey)
  (left, right) = (page_x(-wall_radius), page_x(wall_radius))
  color = home.walls[storey]

  // A wall is too big to color in one go, and each patch gets scrubbed a different way.
  for row in 0..3 {
    for column in 0..4 {
      x = left + (right - left) * F64(column) / 4.0
      y = top + (bottom - top) * F64(row) / 3.0
      patch = rectangle(x, y, x + (right - left) / 4.0 + 6.0, y + (bottom - top) / 3.0 + 6.0)
      slant = -25.0 - F64((row * 5 + column * 3 + storey) % 4) * 19.0
      sheet.scribble(patch, color, :faint, slant)
      sheet.scribble(patch, colors.mix(color, colors.paper, 20), :faint, slant + 14.0)
    }
  }

  for row in 0..7 {
    for column in 0..7 {
      x = left + 55.0 + F64(column) * 108.0 + F64(row % 2) * 54.0
      draw_motif(
        edit sheet,
        home.motif,
        point(x, top + 50.0 + F64(row) * 103.0),
        colors.mix(color, colors.black, 15),
      )
    }
  }

  rope = List.filled_by(
    37,
    i => on_wall(storey, 90.0 + F64(i) * 5.0, 0.75 - 0.14 * sin(F64(i) * 30.0).abs()),
  )
  sheet.line(rope, colors.brown, 4, 70)

  for edge in [left - 34.0, right] {
    for course in 0..12 {
      y = top + F64(course) * 60.0
      jut = F64(course % 2) * 7.0
      sheet.shape(rectangle(edge - jut, y, edge + 34.0 + jut, y + 60.0), colors.gray, :easy)
    }
  }
}

// The middle of the window's sill.
pub fn window_sill(storey: Int) -> Point { on_wall(storey, 222.0, 2.5) }

pub fn draw_window(edit sheet: Sheet, home: House, storey: Int) {
  sill = window_sill(storey)
  middle = sill - point(0.0, 72.0)
  pane: List<Point> = match home.windows {
    :arched => arc(middle - point(0.0, 20.0), 58.0, 62.0, 180.0, 360.0)
      + [sill + point(58.0, 0.0), sill - point(58.0, 0.0)]
    :square => rectangle(sill.x - 62.0, sill.y - 140.0, sill.x + 62.0, sill.y)
    :round => oval(middle, 72.0, 72.0)
  }

  sheet.color_in(pane, if home.weather is :night { colors.blue } else { colors.sky }, :hard, -12.0)

  corner = middle + point(24.0, -30.0)
  match home.weather {
    :sunny => {
      for ray in 0..9 {
        way = heading(F64(ray) * 40.0)
        sheet.line([corner + way * 19.0, corner + way * 31.0], colors.yellow, 5)
      }

      sheet.color_in(oval(corner, 16.0, 16.0), colors.yellow, :fine)
    }
    :night => sheet.line(arc(corner, 14.0, 18.0, -100.0, 110.0), colors.yellow, 10)
    :rainy | :snowy => {}
  }

  for i in 0..11 {
    at = middle + heading(F64(i) * 137.0) * (16.0 + F64(i) * 3.6)
    match home.weather {
      :sunny => {}
      :night => sheet.dot(at, colors.yellow, 4)
      :rainy => sheet.line([at, at + point(-4.0, 12.0)], colors.blue, 3)
      :snowy => sheet.dot(at, colors.paper, 9, 100)
    }
  }

  sheet.outline(pane, colors.brown, 6)
  sheet.line([sill, sill - point(0.0, 144.0)], colors.brown)
  sheet.line([middle - point(62.0, 0.0), middle + point(62.0, 0.0)], colors.brown)
  sheet.shape(rectangle(sill.x - 76.0, sill.y, sill.x + 76.0, sill.y + 13.0), home.wood)
}

pub fn draw_pillar(edit sheet: Sheet, home: House, storey: Int) {
  (top, bottom) = storey_span(storey)
  (left, right) = (page_x(-pillar_radius), page_x(pillar_radius))
  middle = (left + right) / 2.0

  // It overlaps the storey below, so that there's no crack to see through.
  sheet.color_in(rectangle(left, top, right, bottom + 12.0), home.pillar, :easy, -62.0)
  shade = colors.darker(home.pillar)
  sheet.scribble(rectangle(right - 34.0, top, right, bottom + 12.0), shade, :faint, -75.0)
  for course in 0..8 {
    y = top + F64(course) * 90.0
    match home.pillar_style {
      :stones => {
        sheet.line(arc(point(middle, y), right - middle, 18.0, 0.0, 180.0), shade, 3, 70)
        x = middle + F64(course % 2) * 56.0 - 28.0
        sheet.line(
          [point(x, y + 17.0), point(x, y + if course < 7 { 106.0 } else { 96.0 })],
          shade,
          3,
          70,
        )
      }
      :stripes => {
        stripe = [
          point(left, y + 52.0),
          point(right, y),
          point(right, y + 36.0),
          point(left, y + 88.0),
        ]
        sheet.scribble(stripe, home.carpet, :easy, -70.0)
      }
      :ivy => {
        stem = List.filled_by(
          7,
          i => point(middle + 44.0 * sin((y + F64(i) * 15.0) * 2.0), y + F64(i) * 15.0),
        )
        sheet.line(stem, colors.green)
        sheet.shape(oval(stem[1] + point(14.0, 0.0), 13.0, 8.0), colors.green, :fine)
        sheet.shape(oval(stem[4] - point(14.0, 0.0), 13.0, 8.0), colors.lime, :fine)
      }
    }
  }

  for x in [left, right] {
    sheet.line([point(x, top), point(x, bottom + 12.0)], shade, 5)
  }
}

pub const carpet_from = 0.72
pub const carpet_to = 2.3
const tread_thickness = 0.25

fn tread_edges(tread: Int) -> (F64, F64) {
  (F64(tread) * tower.tread_angle, F64(tread + 1) * tower.tread_angle)
}

fn tread_top(tread: Int, inner: F64, outer: F64) -> List<Point> {
  (front, back) = tread_edges(tread)
  z = tower.tread_height(tread)
  project_all([
    around(front, inner, z),
    around(front, outer, z),
    around(back, outer, z),
    around(back, inner, z),
  ])
}

// The upright face that hangs from an edge.
fn face_below(from: Spot, to: Spot, depth: F64) -> List<Point> {
  project_all([from, to, to - up(depth), from - up(depth)])
}

pub fn draw_tread(edit sheet: Sheet, home: House, tread: Int) {
  (front, back) = tread_edges(tread)
  z = tower.tread_height(tread)
  shaded_wood = colors.mix(home.wood, colors.black, 15)

  // On the right the stairs climb away from the viewer, who sees the risers. On the left they climb
  // toward the viewer, who sees their backs.
  if sin(tower.tread_middle(tread)) > 0.0 {
    sheet.shape(
      face_below(around(front, pillar_radius, z), around(front, wall_radius, z), tower.rise),
      shaded_wood,
      :easy,
    )
    runner = face_below(around(front, carpet_from, z), around(front, carpet_to, z), tower.rise)
    sheet.color_in(runner, colors.mix(home.carpet, colors.black, 15), :easy, -70.0)
    sheet.outline(runner, colors.darker(home.carpet))
  } else {
    sheet.shape(
      face_below(around(back, pillar_radius, z), around(back, wall_radius, z), tread_thickness),
      shaded_wood,
      :easy,
    )
  }

  if cos(tower.tread_middle(tread)) > 0.0 {
    sheet.shape(
      face_below(around(front, wall_radius, z), around(back, wall_radius, z), tread_thickness),
      home.wood,
      :hard,
    )
  }

  top = tread_top(tread, pillar_radius, wall_radius)
  sheet.color_in(top, home.wood, :easy, -15.0)
  sheet.color_in(
    tread_top(tread, carpet_from, carpet_to),
    colors.mix(home.carpet, colors.paper, 20),
    :easy,
    -20.0,
  )
  sheet.outline(top, colors.darker(home.wood))
}

// A tread that hasn't been colored in yet, so that what's behind it shows through.
pub fn sketch_tread(edit sheet: Sheet, home: House, tread: Int) {
  (front, back) = tread_edges(tread)
  z = tower.tread_height(tread)
  color = colors.darker(home.wood)
  sheet.scribble(tread_top(tread, carpet_from, carpet_to), home.carpet, :faint, -40.0)
  sheet.outline(tread_top(tread, pillar_radius, wall_radius), color, 2, 38)
  sheet.outline(
    face_below(around(front, wall_radius, z), around(back, wall_radius, z), tread_thickness),
    color,
    3,
    crayon.sketchy,
  )
}

pub fn draw_curtain(edit sheet: Sheet, home: House, panel: hiding.Panel) {
  (left, top, right, bottom) =
    (panel.top_left.x, panel.top_left.y, panel.bottom_right.x, panel.bottom_right.y)
  pleats = List.filled_by(
    11,
    i => point(right + (left - right) * F64(i) / 10.0, bottom + 4.0 + F64(i % 2) * 13.0),
  )
  cloth = [point(left, top), point(right, top)] + pleats
  sheet.shape(cloth, home.curtains, :hard, -80.0)
  for i in 0..5 {
    pleat = pleats[i * 2]
    if i > 0 {
      sheet.line([point(pleat.x, top), pleat], colors.darker(home.curtains), 3, 60)
    }

    for row in 0..4 {
      at = point(pleats[i * 2 + 1].x, top + 50.0 + F64(row) * 96.0 + F64(i % 2) * 48.0)
      sheet.dot(at, colors.paper, 14)
    }
  }

  sheet.line([point(left - 22.0, top - 9.0), point(right + 22.0, top - 9.0)], colors.brown, 9)
  for i in 0..6 {
    sheet.outline(oval(point(pleats[i * 2].x, top - 7.0), 6.0, 11.0), colors.yellow)
  }
}
