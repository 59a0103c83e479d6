import ./rota
import ./samples { every_route, shell }

test "the sofa clears every obstacle, but not by much" {
  plan = each(every_route())
  for storey in 0..tower.storeys {
    obstacle = Obstacle(plan.mishap(storey), storey)
    var closest = F64.infinity()
    for frame in -rota.shift_frames..rota.frames + rota.shift_frames {
      for at in shell(plan.sofa(frame)) { closest = min(closest, obstacle.clearance(at)) }
    }

    expect closest > 0.03

    // The cousins have to fit between the sofa and the clock.
    if obstacle.mishap != :squeeze { expect closest < 0.45 }
  }
}
