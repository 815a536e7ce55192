// The wind of one simulated run. It's the same all over the plant, and wanders as time passes.
import random
import extra/perlin
import ./plant { Wind }
import ./vector { Vector }

pub type Weather {
  wind: Wind,
  noise: perlin.Noise,
  // Noise is 0 at its origin, so each run starts somewhere else. Otherwise every leak would begin
  // in exactly the average wind.
  start: (F64, F64),
  // How far the air had moved at each whole second so far.
  drifts: List<Vector>,
}

// A run's weather depends on just the seed and the run's number, so adding runs keeps the earlier
// ones as they were.
pub fn Weather.new(wind: Wind, seed: u64, run_number: Int) -> Weather {
  var rng = random.stream(seed, run_number)
  noise = perlin.Noise { grid_spacing: 1.0, seed: rng.next(), octaves: 2 }
  start = (1000.0 * rng.float(), 1000.0 * rng.float())
  Weather { wind, noise, start, drifts: [Vector {}] }
}

// The number of seconds that have been simulated.
pub fn Weather.now(self) -> Int { @drifts.size - 1 }

pub fn Weather.advance_one_second(edit self) {
  velocity = @velocity_at(F64(@now()) + 0.5)
  @drifts.push(@drifts[@now()] + velocity)
}

// The weather this many seconds later.
pub spec fn Weather.after(self, seconds: Int) -> Weather {
  if seconds <= 0 { self } else { @after(seconds - 1).one_second_later() }
}

// A claim can't call a method that edits its value, so `after` calls this.
fn Weather.one_second_later(self) -> Weather {
  var later = copy self
  later.advance_one_second()
  later
}

// Returns how far the air has moved in the last `age` seconds, which is where gas of that age is,
// as seen from its leak.
pub fn Weather.drift_during_last(self, age: F64) -> Vector {
  require 0.0 <= age <= F64(@now())

  time = F64(@now()) - age
  second = time.floor().to_int() else panic("the time is between 0 and now")
  before = @drifts[second]
  after = @drifts[min(second + 1, @now())]
  @drifts[@now()] - (before + (after - before) * (time - F64(second)))
}

fn Weather.from_degrees_at(self, time: F64) -> F64 {
  swing = @noise.sample(@start.0 + time / @wind.wander_period_s, @start.1)
  @wind.from_degrees + @wind.wander_degrees * swing
}

fn Weather.velocity_at(self, time: F64) -> Vector {
  -vector.toward(@from_degrees_at(time)) * @wind.speed_m_per_s
}
