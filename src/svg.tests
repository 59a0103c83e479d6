import ./geometry { point }

test "a path is in whole pixels, each point relative to the last" {
  points: List<geometry.Point> = [
    point(10.2, -3.0),
    point(14.6, 2.0),
    point(9.0, 1.0),
    point(9.0, 1.0),
  ]
  ink = Ink { color: colors.red, width: 3, opacity: 90 }
  expect path_data(Mark { ink, points }) == "M10-3l5 5-6-1 0 0"
}

test "a frame is shown from when the last one ends until the next one begins" {
  expect group_shown(0, 1, 6)
    .contains("values=\"inline;none\" keyTimes=\"0;0.1666667\" dur=\"0.6s\"")
  expect group_shown(1, 2, 6).contains("\"none;inline;none\" keyTimes=\"0;0.1666667;0.3333333\"")
  expect group_shown(5, 6, 6).contains("\"none;inline\" keyTimes=\"0;0.8333333\"")
}

test "a viewer that can't animate shows only the first frame" {
  frame = each(0..6)
  expect group_shown(frame, frame + 1, 6).starts_with("<g display=\"none\">") == (frame > 0)
}
