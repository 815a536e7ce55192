// Made-up alarms, and a plant to go with them, for the tests that compare with a slow model.
import random
import ./plant { Cell, Leak, Money, Plant, Site }
import ./samples { run_with, yard }
import ./simulation { Run }

pub fn numbers(count: Int) -> List<Int> { List.filled_by(count, number => number) }

// The alarms of one wind.
pub data Record {
  run_count: Int,
  seconds: Map<(Int, Int, Int), Int>,  // by run, site and leak
}

// Each leak gets one of the `odds`, which is its percent chance of an alarm at each site in each
// run. With so few seconds, ties are common.
pub fn Record.drawn(
  edit rng: random.Rng,
  odds: [Int],
  run_count: Int,
  site_count: Int,
  leak_count: Int,
) -> Record {
  var record = Record { run_count, seconds: Map() }
  for leak in 0..leak_count {
    percent = odds[rng.below(odds.size)]
    for run in 0..run_count {
      for site in 0..site_count {
        if rng.below(100) < percent { record.seconds[(run, site, leak)] = 1 + rng.below(4) }
      }
    }
  }

  record
}

pub fn Record.runs(self) -> List<Run> {
  List.filled_by(@run_count, run => {
    alarms = @seconds.entry_list().filter(entry => entry.key.0 == run)
    run_with(alarms.map(entry => (entry.key.1, entry.key.2, entry.value)))
  })
}

// Counts the runs in which any of the sites detects the leak.
pub fn Record.hits(self, sites: [Int], leak: Int) -> Int {
  numbers(@run_count).count(run => sites.any(site => @seconds.has((run, site, leak))))
}

// Each leak and site differs from the others in its name, and in its deadline or its cell.
pub fn numbered_plant(prices: [Int], avoided: [Int], leak_count: Int) -> Plant {
  Plant {
    ..yard(),
    leaks: List.filled_by(leak_count, leak => {
      Leak { ..yard().leaks[0], name: "L{leak}", deadline_s: 40 + leak }
    }),
    sites: List.filled_by(prices.size, site => Site {
      name: "S{site}",
      cell: Cell { column: 10 + site, row: site },
      cost: Money.units(100 * prices[site]),
      avoid: avoided.has(site),
    }),
  }
}
