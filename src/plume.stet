// A Gaussian puff model of the gas from a steady leak at ground level.
//
// The wind is the same everywhere, so all leaks have plumes of the same shape. A Plume is that
// shape at one moment, for a leak of 1 g/s at the origin.
import math { tau }
import ./plant { Stability, Wind }
import ./vector { Vector }
import ./weather { Weather }

// The standard deviation of the gas as it leaves the leak. A true point would be infinitely dense.
const source_spread_m = 0.5

// A puff ends 5 standard deviations from its center, at 4 millionths of its peak. Leaving the rest
// out can only delay an alarm.
const max_deviations = 5.0

const puffs_per_stretch = 8
const mg_per_g = 1000.0

// The standard deviations of a puff, along the ground and upward, in meters.
data Spread { horizontal: F64, vertical: F64 }

data Puff { center: Vector, variance: F64, peak_mg_per_m3: F64 }

// A rectangle of ground. The default is empty.
data Bounds {
  west: F64 = F64.infinity(),
  east: F64 = -F64.infinity(),
  south: F64 = F64.infinity(),
  north: F64 = -F64.infinity(),
}

// Neighboring puffs, and the ground that they reach.
data Stretch { bounds: Bounds, puffs: List<Puff> }

// Most sites are far from most of a plume, so the bounds let a reading skip nearly all its puffs.
pub type Plume { bounds: Bounds, stretches: List<Stretch> }

// Returns the plume of a leak that began when the weather did.
//
// The gas is cut into puffs by its age. Each holds what leaked while the wind moved by one standard
// deviation, so neighbors overlap into a smooth plume, and a long plume still has few puffs.
pub fn Plume.new(wind: Wind, weather: Weather) -> Plume {
  speed = wind.speed_m_per_s
  now = F64(weather.now())
  var puffs = List<Puff>(), youngest = 0.0
  while youngest < now {
    oldest = min(youngest + spread_after(youngest * speed, wind.stability).horizontal / speed, now)
    age = (youngest + oldest) / 2.0
    spread = spread_after(age * speed, wind.stability)
    puffs.push(Puff(weather.drift_during_last(age), spread, grams: oldest - youngest))
    youngest = oldest
  }

  stretches = puffs.chunks(puffs_per_stretch)
    .map(part => Stretch { bounds: Bounds.around(part), puffs: copy part })
  Plume { bounds: Bounds.around(puffs), stretches }
}

// Returns the concentration at ground level, in mg/m³, at this offset from the leak.
pub fn Plume.concentration_at(self, offset: Vector) -> F64 {
  if not @bounds.has(offset) { return 0.0 }

  var total = 0.0
  for stretch in @stretches {
    if not stretch.bounds.has(offset) { continue }
    for puff in stretch.puffs { total += puff.concentration_at(offset) }
  }

  total
}

fn Bounds.around(puffs: [Puff]) -> Bounds {
  var bounds = Bounds {}
  for puff in puffs {
    reach = max_deviations * puff.variance.sqrt()
    bounds = Bounds {
      west: min(bounds.west, puff.center.east - reach),
      east: max(bounds.east, puff.center.east + reach),
      south: min(bounds.south, puff.center.north - reach),
      north: max(bounds.north, puff.center.north + reach),
    }
  }

  bounds
}

fn Bounds.has(self, point: Vector) -> Bool {
  @west <= point.east <= @east and @south <= point.north <= @north
}

fn Puff.concentration_at(self, offset: Vector) -> F64 {
  distance_squared = (offset - @center).length_squared()
  if distance_squared >= max_deviations * max_deviations * @variance { return 0.0 }
  @peak_mg_per_m3 * (-0.5 * distance_squared / @variance).exp()
}

fn Puff.new(center: Vector, spread: Spread, grams: F64) -> Puff {
  variance = spread.horizontal * spread.horizontal

  // The ground reflects the lower half of the puff, which halves its volume.
  volume = tau * tau.sqrt() * variance * spread.vertical / 2.0
  Puff { center, variance, peak_mg_per_m3: grams * mg_per_g / volume }
}

// Briggs's 1973 formulas for open country, widened by the size of the source.
fn spread_after(meters: F64, stability: Stability) -> Spread {
  (horizontal_rate, vertical_rate) = match stability {
    :a => (0.22, 0.20)
    :b => (0.16, 0.12)
    :c => (0.11, 0.08 / (1.0 + 0.0002 * meters).sqrt())
    :d => (0.08, 0.06 / (1.0 + 0.0015 * meters).sqrt())
    :e => (0.06, 0.03 / (1.0 + 0.0003 * meters))
    :f => (0.04, 0.016 / (1.0 + 0.0003 * meters))
  }

  Spread {
    horizontal: source_spread_m.hypot(horizontal_rate * meters / (1.0 + 0.0001 * meters).sqrt()),
    vertical: source_spread_m.hypot(vertical_rate * meters),
  }
}
