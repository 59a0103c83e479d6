import ./crayon { Ink }
import ./flipbook { Cel }
import ./geometry { rectangle }

test height_for {
  180  => 232
  400  => 516
  450  => 580
  452  => 582
  900  => 1160
  1800 => 2320
}

// The color of a picture at a place on the page.
fn color_at(picture: [u8], width: Width, at: Point) -> Int {
  height = height_for(width)
  header = "P6\n{width} {height}\n255\n"
  expect picture.starts_with(header) and picture.size == header.size + width * height * 3
  (x, y) = (geometry.whole(at.x * F64(width) / 900.0), geometry.whole(at.y * F64(height) / 1160.0))
  rgb = picture[header.size + (y * width + x) * 3..]
  Int(rgb[0]) * 0x10000 + Int(rgb[1]) * 0x100 + Int(rgb[2])
}

fn solid(color: colors.Color, points: List<Point>) -> Mark {
  Mark { ink: Ink { color, width: 0, opacity: 100, fill: color }, points }
}

fn without_grain(width: Width) -> Printer {
  var printer = Printer(width)
  for edit amounts in printer.grains { amounts.fill(0) }
  printer
}

test "at any width the whole page is scaled, and the cels scroll under the captions" {
  width: Width = each(180, 400, 602, 900, 1800)
  cel = Cel { layer: 0, marks: [solid(colors.red, rectangle(600.0, 700.0, 900.0, 1060.0))] }
  caption = solid(colors.blue, rectangle(0.0, 0.0, 700.0, 900.0))
  picture = without_grain(width).picture([], Frame { scroll: 100, cels: [cel] }, [caption], 0)
  for (x, y, color) in [
    (0.0, 0.0, colors.blue),
    (694.0, 894.0, colors.blue),
    (706.0, 894.0, colors.red),
    (694.0, 906.0, colors.red),
    (899.9, 1159.9, colors.red),
    (899.9, 794.0, colors.paper),
    (594.0, 1159.9, colors.paper),
  ] {
    expect color_at(picture, width, point(x, y)) == color
  }
}

test "the grain is as heavy at every width, and is different in each tracing" {
  width: Width = each(180, 602, 900, 1800)
  grains = Printer(width).grains
  for i, amounts in grains {
    share = F64(amounts.sum(amount => Int(amount))) / F64(amounts.size) / 256.0

    // By their areas and opacities, the specks take away 16% of the wax.
    expect (share - 0.16).abs() < 0.02
    expect not grains[..i].has(amounts)
  }
}
