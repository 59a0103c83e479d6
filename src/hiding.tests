import ./samples { every_route }

test "on every storey the blanket comes right off for a second, unless its curtain is down" {
  (route, shift) = (each(every_route()), each(0..4))
  frames = List.filled_by(rota.shift_frames, beat => shift * rota.shift_frames + beat)
  if route.has_curtains or route.rota.rider(shift).out < 0.0 {
    expect frames.count(frame => airing(route, frame) == 1.0) >= 10
  } else {
    expect frames.all(frame => not route.is_at_pause(frame) or airing(route, frame) == 0.0)
  }
}

test "the blanket is only over a carrier's corner around a changeover" {
  route = each(every_route())
  for frame in 0..rota.frames {
    for corner in Corner.all {
      if corner != route.rota.resting(frame) and blanket_spread(route, corner, frame) > 0 {
        expect (rota.beat_of(frame) - rota.swap_beat).abs() <= 8
      }
    }
  }
}
