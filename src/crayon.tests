import ./geometry { rectangle }

test "a line trembles, but stays near its path" (seed: Int) {
  var sheet = Sheet(seed, 0)
  sheet.line([point(0.0, 0.0), point(300.0, 0.0)], colors.red)
  points = sheet.marks[0].points
  expect points.all(at => at.y.abs() <= tremble)
  expect points.any(at => at.y.abs() > 0.2)
}

test "a shape hides what's under it, and a scribble doesn't" (seed: Int, pressure: Pressure) {
  square = rectangle(0.0, 0.0, 200.0, 200.0)
  var solid = Sheet(seed, 0), loose = Sheet(seed, 0)
  solid.shape(square, colors.red, pressure)
  loose.scribble(square, colors.red, pressure)
  expect hides(solid.marks, point(each(3.0, 100.0, 197.0), each(3.0, 197.0)))
  expect not hides(solid.marks, point(204.0, 100.0))
  expect not hides(loose.marks, point(100.0, 100.0))
}

test "coloring goes over the lines in places, and stops short in others" (seed: Int) {
  square = rectangle(0.0, 0.0, 400.0, 400.0)
  var sheet = Sheet(seed, 0)
  sheet.scribble(square, colors.red, :hard)
  turns = sheet.marks[0].points
  expect 0 < turns.count(at => geometry.encloses(square, at)) < turns.size
}
