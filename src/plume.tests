import math { pi }

const steady = Wind { from_degrees: 270.0, speed_m_per_s: 2.0, wander_degrees: 0.0 }

fn plume_after(seconds: Int, wind: Wind) -> Plume {
  var weather = Weather(wind, 1, 0)
  for _ in 0..seconds { weather.advance_one_second() }
  Plume(wind, weather)
}

type Distance = near | far | very_far

table meters_to(distance: Distance) -> F64 {
  :near     => 100.0
  :far      => 1000.0
  :very_far => 5000.0
}

// Briggs's horizontal and vertical deviations, worked out apart from the code.
table textbook_deviations(distance: Distance, stability: Stability) -> (F64, F64) {
  :near     | :a => (21.89, 20.0)
  :near     | :b => (15.92, 12.0)
  :near     | :c => (10.95, 7.92)
  :near     | :d => (7.96, 5.60)
  :near     | :e => (5.97, 2.91)
  :near     | :f => (3.98, 1.55)
  :far      | :a => (209.76, 200.0)
  :far      | :b => (152.55, 120.0)
  :far      | :c => (104.88, 73.03)
  :far      | :d => (76.28, 37.95)
  :far      | :e => (57.21, 23.08)
  :far      | :f => (38.14, 12.31)
  :very_far | :a => (898.15, 1000.0)
  :very_far | :b => (653.20, 600.0)
  :very_far | :c => (449.07, 282.84)
  :very_far | :d => (326.60, 102.90)
  :very_far | :e => (244.95, 60.0)
  :very_far | :f => (163.30, 32.0)
}

test "a puff spreads by Briggs's formulas, to the centimeter, from half a meter at the leak" {
  stability = each(Stability.all)
  expect spread_after(0.0, stability) == Spread { horizontal: 0.5, vertical: 0.5 }

  distance = each(Distance.all)
  (horizontal, vertical) = textbook_deviations(distance, stability)
  spread = spread_after(meters_to(distance), stability)
  expect (spread.horizontal - horizontal.hypot(0.5)).abs() < 0.01
  expect (spread.vertical - vertical.hypot(0.5)).abs() < 0.01
}

test "a steady wind gives the textbook's Gaussian plume, to within 5%" {
  stability = each(Stability.all)
  speed = each(1.0, 2.0, 15.0)
  distance = each(Distance.all)
  meters = meters_to(distance)
  (horizontal, vertical) = textbook_deviations(distance, stability)
  (across, up) = (horizontal.hypot(0.5), vertical.hypot(0.5))

  // By then even the slowest wind has carried the plume's front far past the place.
  seconds = (6.0 * meters).to_int() else panic("the distances are small")
  plume = plume_after(seconds, Wind { ..steady, speed_m_per_s: speed, stability })
  for deviations in [0.0, 1.0, -1.0] {
    expected = 1000.0 / (pi * speed * across * up) * (-0.5 * deviations * deviations).exp()
    found = plume.concentration_at(Vector { east: meters, north: deviations * across })
    expect 0.95 < found / expected < 1.05
  }
}

test "the gas thins steadily downwind, with no gaps between its puffs" {
  plume = plume_after(300, Wind { ..steady, stability: each(Stability.all) })
  along = List.filled_by(800, i => plume.concentration_at(Vector { east: 2.0 + 0.25 * F64(i) }))
  for i in 1..along.size { expect 0.75 * along[i - 1] < along[i] < along[i - 1] }
}

test "no gas is upwind, or far ahead of where the wind has carried it" {
  plume = plume_after(20, steady)
  expect plume.concentration_at(Vector { east: -3.0 }) == 0.0
  expect plume.concentration_at(Vector { east: 30.0 }) > 10.0
  expect plume.concentration_at(Vector { east: 60.0 }) == 0.0
  expect plume_after(0, steady).concentration_at(Vector {}) == 0.0
}

test "the slowest and fastest winds give real concentrations" {
  wind = Wind { ..steady, wander_degrees: 180.0, speed_m_per_s: each(5e-324, 150.0) }
  at_leak = plume_after(3600, wind).concentration_at(Vector {})
  expect at_leak > 0.0 and at_leak.is_finite()
}

test "skipping the puffs that are out of reach changes no reading" {
  wind = Wind { ..steady, from_degrees: each(0.0, 100.0, 225.0), wander_degrees: each(0.0, 120.0) }
  plume = plume_after(40, wind)
  puffs = plume.stretches.flat_map(stretch => stretch.puffs)
  for east in -60..60 {
    for north in -60..60 {
      offset = Vector { east: F64(east), north: F64(north) } * 2.0
      var total = 0.0
      for puff in puffs { total += puff.concentration_at(offset) }
      expect plume.concentration_at(offset) == total
    }
  }
}

data Wisp { center: Vector, spread: Spread }

// The model lets out a wisp of gas 20 times a second, and moves every wisp with each second's wind.
fn wisps_after(seconds: Int, wind: Wind, run_number: Int) -> List<Wisp> {
  var weather = Weather(wind, 1, run_number), centers = List<Vector>()
  for _ in 0..seconds {
    weather.advance_one_second()
    moved = weather.drift_during_last(1.0)
    for edit center in centers { center += moved }
    for part in reverse 0..20 { centers.push(moved * ((F64(part) + 0.5) / 20.0)) }
  }

  List.filled_by(centers.size, index => {
    age = (F64(centers.size - index) - 0.5) / 20.0
    Wisp { center: centers[index], spread: spread_after(age * wind.speed_m_per_s, wind.stability) }
  })
}

fn model_concentration(wisps: [Wisp], offset: Vector) -> F64 {
  wisps.sum(wisp => {
    Spread { horizontal, vertical } = wisp.spread
    density = (-(offset - wisp.center).length_squared() / (2.0 * horizontal * horizontal)).exp()
      / ((2.0 * pi).pow(1.5) * horizontal * horizontal * vertical)

    // A wisp is 50 mg, and its image in the ground doubles it.
    2.0 * 50.0 * density
  })
}

test "in a wandering wind, the plume bends as a stream of fine wisps does, to within 5%" {
  wind = Wind { ..steady, wander_degrees: 60.0, stability: each(Stability.all) }
  run_number = each(0..3)
  var weather = Weather(wind, 1, run_number)
  for _ in 0..60 { weather.advance_one_second() }
  plume = Plume(wind, weather)

  // The readings are along the middle of the trail, from its oldest gas back to the leak.
  wisps = wisps_after(60, wind, run_number)
  for index in 0..wisps.size by 50 {
    offset = wisps[index].center
    expect 0.95 < plume.concentration_at(offset) / model_concentration(wisps, offset) < 1.05
  }
}
