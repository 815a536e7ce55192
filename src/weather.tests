const westerly = Wind { from_degrees: 270.0, speed_m_per_s: 3.0, wander_degrees: 30.0 }

fn directions(seed: u64, run_number: Int) -> List<F64> {
  weather = Weather(westerly, seed, run_number)
  List.filled_by(600, second => weather.from_degrees_at(F64(second)))
}

test "a steady wind carries the air away from where it blows from" {
  (from_degrees, heading) = each(
    (270.0, Vector { east: 1.0 }),
    (0.0, Vector { north: -1.0 }),
    (90.0, Vector { east: -1.0 }),
  )
  var weather = Weather(Wind { ..westerly, from_degrees, wander_degrees: 0.0 }, 1, 0)
  for _ in 0..10 { weather.advance_one_second() }
  age = each(0.0, 0.25, 4.5, 10.0)
  expect (weather.drift_during_last(age) - heading * (3.0 * age)).length_squared() < 1e-18
}

test "young gas has only moved with the latest wind" {
  var weather = Weather(westerly, 1, 0)
  for _ in 0..40 { weather.advance_one_second() }
  expected = weather.velocity_at(39.5) + weather.velocity_at(38.5) * 0.5
  expect (weather.drift_during_last(1.5) - expected).length_squared() < 1e-18
}

type Quarters = Int where 4 <= it <= 480
type Degrees = Int where 0 <= it <= 180

// The period is in quarters of a second. The model follows the wind in 250 steps a second.
test "the air goes where the smooth wind carries it, however quickly that swings" (
  seed: u64,
  period: Quarters,
  swing: Degrees,
) {
  wind = Wind { ..westerly, wander_degrees: F64(swing), wander_period_s: F64(period) / 4.0 }
  var weather = Weather(wind, seed, 0)
  for _ in 0..20 { weather.advance_one_second() }

  // It may be out by 1% of how far the wind blows in a period, or in a minute if that's less.
  allowed_m = 0.01 * wind.speed_m_per_s * min(wind.wander_period_s, 60.0)
  var carried = Vector {}
  for step in 1..=20 * 250 {
    age = F64(step) / 250.0
    carried += weather.velocity_at(20.0 - age + 0.5 / 250.0) / 250.0
    expect (weather.drift_during_last(age) - carried).length_squared() <= allowed_m * allowed_m
  }
}

test "the direction wanders smoothly, and stays within its swing" (seed: u64, run_number: u8) {
  degrees = directions(seed, run_number)
  expect degrees.all(direction => 240.0 <= direction <= 300.0)
  expect degrees.any(direction => direction < 268.0) and degrees.any(direction => direction > 272.0)
  for second in 1..degrees.size { expect (degrees[second] - degrees[second - 1]).abs() < 5.0 }
}

// The direction at 50 moments in each of 400 periods.
fn directions_over_400_periods(wind: Wind, run_number: Int) -> List<F64> {
  weather = Weather(wind, 1, run_number)
  List.filled_by(400 * 50, step => weather.from_degrees_at(F64(step) * wind.wander_period_s / 50.0))
}

test "the wind swings there and back about once in each period" {
  wind = Wind { ..westerly, wander_period_s: each(1.0, 10.0, 60.0, 900.0) }
  degrees = directions_over_400_periods(wind, each(0..3))
  var swings = 0
  for i in 1..degrees.size {
    if degrees[i - 1] < 270.0 <= degrees[i] { swings += 1 }
  }

  expect 300 <= swings <= 500
}

test "in time the wind uses nearly all of its swing, and averages its bearing" {
  wind = Wind { ..westerly, wander_degrees: each(5.0, 30.0, 180.0) }

  // One run follows one line through the noise, which may miss its highest peaks.
  degrees = [0, 1, 2].flat_map(run_number => directions_over_400_periods(wind, run_number))
  strays = degrees.map(direction => (direction - 270.0) / wind.wander_degrees)
  expect strays.all(stray => -1.0 <= stray <= 1.0)
  expect strays.any(stray => stray < -0.9) and strays.any(stray => stray > 0.9)
  expect (strays.sum() / F64(strays.size)).abs() < 0.05
}

test "a wandering wind keeps its speed" (seed: u64) {
  var weather = Weather(Wind { ..westerly, wander_degrees: 180.0 }, seed, 0)
  for _ in 0..60 {
    weather.advance_one_second()
    expect (weather.drift_during_last(1.0).length_squared() - 9.0).abs() < 1e-9
  }
}

test "runs start in different winds, on both sides of the average" {
  starts = List.filled_by(200, number => Weather(westerly, 1, number).from_degrees_at(0.0))
  expect starts.count(direction => direction < 260.0) > 20
  expect starts.count(direction => direction > 280.0) > 20
}

test "the seed and the run's number decide the wind" {
  expect directions(7, 3) == directions(7, 3)
  expect directions(7, 3) != directions(8, 3)
  expect directions(7, 3) != directions(7, 4)
}

test "seeds that are next to each other, or differ in one bit, share no wind" {
  other_seed: u64 = each(8, 7 + (1 << 32), 7 + (1 << 63))
  expect directions(7, each(0..3)) != directions(other_seed, each(0..3))
}
