import math { pi }

const steady = Wind { from_degrees: 270.0, speed_m_per_s: 2.0, wander_degrees: 0.0 }

fn plume_after(seconds: Int, wind: Wind) -> Plume {
  var weather = Weather(wind, 1, 0)
  for _ in 0..seconds { weather.advance_one_second() }
  Plume(wind, weather)
}

// Briggs's horizontal and vertical deviations at 100 m, worked out by hand.
table deviations_at_100_m(stability: Stability) -> (F64, F64) {
  :a => (21.89, 20.0)
  :b => (15.92, 12.0)
  :c => (10.95, 7.92)
  :d => (7.96, 5.60)
  :e => (5.97, 2.91)
  :f => (3.98, 1.55)
}

test "a steady wind gives the textbook's Gaussian plume, to within 5%" {
  stability = each(Stability.all)
  speed = each(1.0, 2.0, 15.0)
  (horizontal, vertical) = deviations_at_100_m(stability)
  (across, up) = (horizontal.hypot(0.5), vertical.hypot(0.5))
  deviations = each(0.0, 1.0, -1.0)
  expected = 1000.0 / (pi * speed * across * up) * (-0.5 * deviations * deviations).exp()

  plume = plume_after(600, Wind { ..steady, speed_m_per_s: speed, stability })
  found = plume.concentration_at(Vector { east: 100.0, north: deviations * across })
  expect 0.95 < found / expected < 1.05
}

test "the gas thins steadily downwind, with no gaps between its puffs" {
  plume = plume_after(300, Wind { ..steady, stability: each(Stability.all) })
  along = List.filled_by(800, i => plume.concentration_at(Vector { east: 2.0 + 0.25 * F64(i) }))
  for i in 1..along.size { expect 0.75 * along[i - 1] < along[i] < along[i - 1] }
}

test "no gas is upwind, or far ahead of where the wind has carried it" {
  plume = plume_after(20, steady)
  expect plume.concentration_at(Vector { east: -3.0 }) == 0.0
  expect plume.concentration_at(Vector { east: 30.0 }) > 10.0
  expect plume.concentration_at(Vector { east: 60.0 }) == 0.0
  expect plume_after(0, steady).concentration_at(Vector {}) == 0.0
}

test "the slowest and fastest winds give real concentrations" {
  wind = Wind { ..steady, wander_degrees: 180.0, speed_m_per_s: each(5e-324, 150.0) }
  at_leak = plume_after(3600, wind).concentration_at(Vector {})
  expect at_leak > 0.0 and at_leak.is_finite()
}

test "skipping the puffs that are out of reach changes no reading" {
  wind = Wind { ..steady, from_degrees: each(0.0, 100.0, 225.0), wander_degrees: each(0.0, 120.0) }
  plume = plume_after(40, wind)
  puffs = plume.stretches.flat_map(stretch => stretch.puffs)
  for east in -60..60 {
    for north in -60..60 {
      offset = Vector { east: F64(east), north: F64(north) } * 2.0
      var total = 0.0
      for puff in puffs { total += puff.concentration_at(offset) }
      expect plume.concentration_at(offset) == total
    }
  }
}
