import ./samples { every_route }

test "on every storey the blanket comes right off for a second, and leaves the job to the house" {
  route = each(every_route())
  start = each(0..4) * rota.shift_frames
  expect List
      .filled_by(rota.shift_frames, beat => airing(route, start + beat))
      .count(lift => lift == 1.0)
    >= 10
}

test "the blanket is only over a carrier's corner around a changeover" {
  route = each(every_route())
  for frame in 0..rota.frames {
    for corner in Corner.all {
      if corner != route.rota.resting(frame) and blanket_spread(route, corner, frame) > 0 {
        expect (rota.beat_of(frame) - rota.swap_beat).abs() <= 8
      }
    }
  }
}
