const westerly = Wind { from_degrees: 270.0, speed_m_per_s: 3.0, wander_degrees: 30.0 }

fn directions(seed: u64, run_number: Int) -> List<F64> {
  weather = Weather(westerly, seed, run_number)
  List.filled_by(600, second => weather.from_degrees_at(F64(second)))
}

test "a steady wind carries the air away from where it blows from" {
  (from_degrees, heading) = each(
    (270.0, Vector { east: 1.0 }),
    (0.0, Vector { north: -1.0 }),
    (90.0, Vector { east: -1.0 }),
  )
  var weather = Weather(Wind { ..westerly, from_degrees, wander_degrees: 0.0 }, 1, 0)
  for _ in 0..10 { weather.advance_one_second() }
  age = each(0.0, 0.25, 4.5, 10.0)
  expect (weather.drift_during_last(age) - heading * (3.0 * age)).length_squared() < 1e-18
}

test "young gas has only moved with the latest wind" {
  var weather = Weather(westerly, 1, 0)
  for _ in 0..40 { weather.advance_one_second() }
  expected = weather.velocity_at(39.5) + weather.velocity_at(38.5) * 0.5
  expect (weather.drift_during_last(1.5) - expected).length_squared() < 1e-18
}

test "the direction wanders smoothly, and stays within its swing" (seed: u64, run_number: u8) {
  degrees = directions(seed, run_number)
  expect degrees.all(direction => 240.0 <= direction <= 300.0)
  expect degrees.any(direction => direction < 268.0) and degrees.any(direction => direction > 272.0)
  for second in 1..degrees.size { expect (degrees[second] - degrees[second - 1]).abs() < 5.0 }
}

test "runs start in different winds, on both sides of the average" {
  starts = List.filled_by(200, number => Weather(westerly, 1, number).from_degrees_at(0.0))
  expect starts.count(direction => direction < 260.0) > 20
  expect starts.count(direction => direction > 280.0) > 20
}

test "the seed and the run's number decide the wind" {
  expect directions(7, 3) == directions(7, 3)
  expect directions(7, 3) != directions(8, 3)
  expect directions(7, 3) != directions(7, 4)
}
