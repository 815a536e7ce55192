// The wind of one simulated run. It's the same all over the plant, and wanders as time passes.
import random
import extra/perlin
import ./plant { Wind }
import ./vector { Vector }

// The air moves in straight steps. With only a few to a period, it would hold each passing
// direction for too long, and carry gas to places that the wind doesn't.
const min_steps_per_period = 60.0

pub type Weather {
  wind: Wind,
  noise: perlin.Noise,
  // Noise is 0 at its origin, so each run starts somewhere else. Otherwise every leak would begin
  // in exactly the average wind.
  start: (F64, F64),
  steps_per_second: Int,
  seconds: Int,
  // How far the air had moved at the start, and after each step so far.
  drifts: List<Vector>,
}

// A run's weather depends on just the seed and the run's number, so adding runs keeps the earlier
// ones as they were.
pub fn Weather.new(wind: Wind, seed: u64, run_number: Int) -> Weather {
  var rng = random.stream(seed, run_number)
  noise = perlin.Noise { grid_spacing: 1.0, seed: rng.next(), octaves: 2 }
  start = (1000.0 * rng.float(), 1000.0 * rng.float())
  steps_per_second = (min_steps_per_period / wind.wander_period_s).ceil().to_int()
    else panic("a period is at least 1 s")
  Weather { wind, noise, start, steps_per_second, seconds: 0, drifts: [Vector {}] }
}

// The number of seconds that have been simulated.
pub fn Weather.now(self) -> Int { @seconds }

pub fn Weather.advance_one_second(edit self) {
  claim @now() == old @now() + 1

  step_s = 1.0 / F64(@steps_per_second)
  for _ in 0..@steps_per_second {
    steps = @drifts.size - 1
    velocity = @velocity_at((F64(steps) + 0.5) * step_s)
    @drifts.push(@drifts[steps] + velocity * step_s)
  }

  @seconds += 1
}

// The weather this many seconds later.
pub spec fn Weather.after(self, seconds: Int) -> Weather {
  if seconds <= 0 { self } else { @after(seconds - 1).one_second_later() }
}

// A claim can't call a method that edits its value, so `after` calls this.
fn Weather.one_second_later(self) -> Weather {
  var later = copy self
  later.advance_one_second()
  later
}

// Returns how far the air has moved in the last `age` seconds, which is where gas of that age is,
// as seen from its leak.
pub fn Weather.drift_during_last(self, age: F64) -> Vector {
  require 0.0 <= age <= F64(@now())

  steps_then = (F64(@now()) - age) * F64(@steps_per_second)
  step = steps_then.floor().to_int() else panic("the time is between 0 and now")
  last_step = @drifts.size - 1
  before = @drifts[step]
  after = @drifts[min(step + 1, last_step)]
  @drifts[last_step] - (before + (after - before) * (steps_then - F64(step)))
}

fn Weather.from_degrees_at(self, time: F64) -> F64 {
  swing = @noise.sample(@start.0 + time / @wind.wander_period_s, @start.1)
  @wind.from_degrees + @wind.wander_degrees * swing
}

fn Weather.velocity_at(self, time: F64) -> Vector {
  -vector.toward(@from_degrees_at(time)) * @wind.speed_m_per_s
}
