import ./plant { Leak, Wind }
import ./samples { SmallPlant, yard, yard_wind }

const east = Pair { leak: 0, site: 1 }

fn first_run(plant: Plant, wind: Wind = yard_wind) -> Run { simulate_runs(plant, wind, 1, 1)[0] }

test "only the downwind site alarms, about when the wind has carried the gas to it" {
  // It's 20 m away in a wind of 2 m/s, and the gas also spreads a little ahead.
  expect first_run(yard()).alarms == Map.of_pairs([(east, 10)])
}

test "rows count north" {
  var plant = yard()
  plant.sites[0].cell = Cell { column: 5, row: 0 }
  plant.sites[1].cell = Cell { column: 5, row: 9 }
  expect first_run(plant, Wind { ..yard_wind, from_degrees: 180.0 }).alarms.keys() == [east]
}

test "an alarm at the deadline is too late" {
  expect first_run(Plant { ..yard(), deadline_s: 11 }).alarms.has(east)
  expect first_run(Plant { ..yard(), deadline_s: 10 }).alarms.is_empty()
}

test "each leak has its own deadline and rate, and doesn't add to the others" {
  valve = yard().leaks[0]
  weak = Leak { ..valve, rate_g_per_s: 1.0 }
  leaks: List<Leak> = [Leak { ..valve, deadline_s: 11 }, valve, Leak { ..weak, deadline_s: 99 }]
  expect first_run(Plant { ..yard(), deadline_s: 5, leaks }).alarms.keys() == [east]
}

test "the alarm level is in mg/m³" {
  // The textbook's plume settles at 10,000 mg/s ÷ (π × 2 m/s × 1.675 m × 1.284 m) = 740 mg/m³.
  expect first_run(Plant { ..yard(), alarm_mg_per_m3: 700.0 }).alarms.has(east)
  expect first_run(Plant { ..yard(), alarm_mg_per_m3: 780.0 }).alarms.is_empty()
}

test "a reading of exactly the alarm level sets it off, and the least bit less doesn't" {
  var weather = Weather(yard_wind, 1, 0)
  for _ in 0..10 { weather.advance_one_second() }
  reading = 10.0 * Plume(yard_wind, weather).concentration_at(Vector { east: 20.0 })
  just_above = reading.nextafter(F64.infinity())

  // The gas is still arriving, so the next second's reading is higher.
  expect first_run(Plant { ..yard(), alarm_mg_per_m3: reading }).alarms.get(east) == 10
  expect first_run(Plant { ..yard(), alarm_mg_per_m3: just_above }).alarms.get(east) == 11
}

test "a site in the leak's own cell alarms at the first reading" {
  var plant = Plant { ..yard(), deadline_s: 2 }
  plant.sites[1].cell = plant.leaks[0].cell
  expect first_run(plant).alarms == Map.of_pairs([(east, 1)])
}

test "a wandering wind makes a site miss some runs" {
  plant = Plant { ..yard(), deadline_s: 15 }
  wind = Wind { ..yard_wind, wander_degrees: 60.0 }
  runs = simulate_runs(plant, wind, 50, 1)
  expect 5 < runs.count(run => run.alarms.has(east)) < 45
  expect simulate_runs(plant, wind, 20, 1) == runs[..20]
  expect simulate_runs(plant, wind, 50, 2) != runs
}

test "a wind that swings quickly brings no more gas to a site than it does in slow motion" {
  var quick = Plant { ..yard(), alarm_mg_per_m3: 25.0, deadline_s: 60 }
  quick.grid = Grid { columns: 21, rows: 10, cell_m: 1.0 }
  quick_wind = Wind { ..yard_wind, speed_m_per_s: 10.0, wander_degrees: 45.0, wander_period_s: 1.0 }

  quick.leaks[0].cell = Cell { column: 0, row: 0 }
  quick.sites[1].cell = Cell { column: 20, row: 9 }

  // The same gas takes the same paths 60 times as slowly, and the site gets more readings of it.
  var slow = Plant { ..quick, deadline_s: 60 * 60 }
  slow_wind = Wind { ..quick_wind, speed_m_per_s: 10.0 / 60.0, wander_period_s: 60.0 }
  slow.leaks[0].rate_g_per_s = 10.0 / 60.0

  in_slow_motion = simulate_runs(slow, slow_wind, 20, 1).count(run => run.alarms.has(east))
  expect 0
    < simulate_runs(quick, quick_wind, 20, 1).count(run => run.alarms.has(east))
    <= in_slow_motion
    < 20
}

test "huge cells and rates set off no false alarm" {
  var plant = yard()
  plant.grid.cell_m = F64.max_value()
  plant.leaks[0].rate_g_per_s = F64.max_value()
  expect first_run(plant).alarms.is_empty()
}

test "the alarms are those of one site reading one leak at a time" (small: SmallPlant, seed: u64) {
  plant = small.build()
  for number, run in simulate_runs(plant, small.wind(), 2, seed) {
    var weather = Weather(small.wind(), seed, number)
    var plumes: List<Plume> = [Plume(small.wind(), weather)]
    for _ in 0..12 {
      weather.advance_one_second()
      plumes.push(Plume(small.wind(), weather))
    }

    for leak_index, leak in small.leaks {
      for site_index, site in small.sites {
        offset = Vector {
          east: 1.5 * F64(site.column - leak.column),
          north: 1.5 * F64(site.row - leak.row),
        }

        in_time = plumes[..leak.deadline else 8]
        expect run.alarms.get(Pair { leak: leak_index, site: site_index })
          == in_time.find_where(plume => F64(leak.rate) * plume.concentration_at(offset) >= 40.0)
      }
    }
  }
}
