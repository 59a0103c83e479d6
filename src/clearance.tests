// The proofs are only as good as these measurements, so they're tried on sofas that don't fit too.
import random
import ./samples { shell }
import ./sofa { Hold }

const steady = Hold { bearing: 97.5, radius: 1.3, lift: 0.64, yaw: 0.0, pitch: 28.0, roll: 0.0 }

fn held(hold: Hold) -> Sofa { Sofa(:long, hold) }

test "a sofa in the wall, the pillar, the stairs or the flight above is refused" {
  expect clears_tower(held(steady))
  expect not clears_tower(
    held(
      each(
        Hold { ..steady, radius: 2.1 },
        Hold { ..steady, radius: 0.8 },
        Hold { ..steady, lift: 0.2 },
        Hold { ..steady, lift: 3.5 },
        Hold { ..steady, pitch: -10.0 },
      )
    )
  )
}

test "the beam is in the way of a sofa that's held high, though it misses every corner" {
  beam = Obstacle(:duck, 0)
  expect clears(held(steady), beam)
  expect not clears(held(Hold { ..steady, lift: 0.9 }), beam)
}

test "a sofa that's stretched, sheared or jumps is refused" {
  couch = held(steady)
  expect is_rigid(couch) and is_one_step(couch, couch)
  expect not is_rigid(Sofa { ..couch, top: couch.top * 1.001 })
  expect not is_rigid(Sofa { ..couch, out: couch.out.mix(couch.along, 0.001).normalize_or_zero() })
  expect not is_one_step(couch, held(Hold { ..steady, yaw: 12.0 }))
}

test "however a sofa is held, it only passes if spots all over it are clear" (seed: Int) {
  var rng = random.new(seed), passed = 0
  for _ in 0..100 {
    mishap = Mishap.all[rng.below(4)]
    couch = held(Hold {
      bearing: mishap.bearing + rng.float() * 80.0 - 40.0,
      radius: 0.8 + rng.float() * 1.2,
      lift: 0.2 + rng.float() * 0.8,
      yaw: rng.float() * 30.0 - 15.0,
      pitch: 10.0 + rng.float() * 35.0,
      roll: rng.float() * 50.0 - 25.0,
    })

    obstacle = Obstacle(mishap, 0)
    if not (clears_tower(couch) and clears(couch, obstacle)) { continue }

    passed += 1
    for at in shell(couch) {
      expect tower.pillar_radius + 0.03 < tower.radius_of(at) < tower.wall_radius - 0.03
      expect at.z > tower.floor_under(at, couch.bearing).z + 0.03
      expect obstacle.clearance(at) > 0.03
    }
  }

  expect 0 < passed < 100
}
