// A slow, plain model of planning for a rose, and made-up alarms to try it on.
import random
import ./plant { Cell, Leak, Money, Percent, Plant, Site }
import ./samples { run_with, yard }
import ./year { WindRuns, Year }

pub data Model {
  hundredths: List<Int>,  // each wind's percent, times 100
  prices: List<Int>,      // each site's cost
  avoided: List<Int>,     // the sites to avoid
  leak_count: Int,
  run_count: Int,
  seconds: Map<(Int, Int, Int, Int), Int>,  // the alarms, by wind, run, leak and site
}

pub fn numbers(count: Int) -> List<Int> { List.filled_by(count, number => number) }

// The odds and the few values make ties common, and free sites, and leaks of every kind.
pub fn Model.drawn(seed: u64, has_marks: Bool = false) -> Model {
  var rng = random.new(seed)
  var model = Model {
    hundredths: List.filled_by(1 + rng.below(4), _ => [1, 777, 1250, 2500, 2500][rng.below(5)]),
    prices: List.filled_by(rng.below(9), _ => rng.below(5)),
    avoided: [],
    leak_count: rng.below(6),
    run_count: 1 + rng.below(3),
    seconds: Map(),
  }

  for wind in model.winds() {
    for leak in model.leaks() {
      odds = [10, 30, 50, 80][rng.below(4)]
      for run in model.runs() {
        for site in model.sites() {
          if rng.below(100) < odds { model.seconds[(wind, run, leak, site)] = 1 + rng.below(4) }
        }
      }
    }
  }

  if has_marks { model.avoided = model.sites().filter(_ => rng.below(2) == 0) }

  model
}

pub fn Model.winds(self) -> List<Int> { numbers(@hundredths.size) }
pub fn Model.runs(self) -> List<Int> { numbers(@run_count) }
pub fn Model.leaks(self) -> List<Int> { numbers(@leak_count) }
pub fn Model.sites(self) -> List<Int> { numbers(@prices.size) }

// Each leak and site differs from the others in its name, and in its deadline or its cell.
pub fn Model.plant(self) -> Plant {
  Plant {
    ..yard(),
    leaks: @leaks().map(leak => Leak { ..yard().leaks[0], name: "L{leak}", deadline_s: 40 + leak }),
    sites: @sites().map(site => Site {
      name: "S{site}",
      cell: Cell { column: 10 + site, row: site },
      cost: Money.units(100 * @prices[site]),
      avoid: @avoided.has(site),
    }),
  }
}

pub fn Model.year(self) -> Year {
  winds = @winds().map(wind => WindRuns {
    name: "W{wind}",
    percent: Percent.units(@hundredths[wind]),
    runs: @runs().map(run => {
      alarms = @seconds.entry_list().filter(entry => entry.key.0 == wind and entry.key.1 == run)
      run_with(alarms.map(entry => (entry.key.3, entry.key.2, entry.value)))
    }),
  })

  Year { run_count: @run_count, winds }
}

// Counts the wind's runs in which any of the sites detects the leak.
fn Model.hits(self, sites: [Int], leak: Int, wind: Int) -> Int {
  @runs().count(run => sites.any(site => @seconds.has((wind, run, leak, site))))
}

pub fn Model.covered_winds(self, sites: [Int], leak: Int) -> List<Int> {
  @winds().filter(wind => @hits(sites, leak, wind) == @run_count)
}

pub fn Model.uncatchable_winds(self, leak: Int) -> List<Int> {
  @winds().filter(wind => @hits(@sites(), leak, wind) < @run_count)
}

// The leaks that would lose a covered wind without the site.
pub fn Model.needing(self, sites: [Int], site: Int) -> List<Int> {
  others = sites.filter(other => other != site)
  @leaks().filter(leak => @covered_winds(others, leak) != @covered_winds(sites, leak))
}

// The mean of these leaks' percentages, in hundredths, found by counting up to it.
pub fn Model.mean_hundredths(self, sites: [Int], leaks: [Int]) -> Int {
  total = leaks.sum(leak => @winds().sum(wind => @hundredths[wind] * @hits(sites, leak, wind)))
  var mean = 0
  while (mean + 1) * @run_count * leaks.size <= total { mean += 1 }
  mean
}

fn Model.catchable_weight(self, sites: [Int]) -> Int {
  @leaks().sum(leak => {
    @covered_winds(@sites(), leak).sum(wind => @hundredths[wind] * @hits(sites, leak, wind))
  })
}

pub fn Model.choice(self) -> List<Int> {
  var chosen = List<Int>()
  for offered in [@sites().filter(site => not @avoided.has(site)), @avoided] {
    loop {
      ranking = offered.filter_map(site => {
        gain = @catchable_weight(chosen + [site]) - @catchable_weight(chosen)
        if gain == 0 { return none }
        if @avoided.has(site) { return (F64(-gain), @prices[site], site) }
        (F64(@prices[site]) / F64(gain), -gain, site)
      })

      best = ranking.min_by(rank => rank) else break
      chosen.push(best.2)
    }
  }

  for site in chosen.sorted_by(each => (not @avoided.has(each), -@prices[each])) {
    if @needing(chosen, site).is_empty() { chosen.retain(other => other != site) }
  }

  chosen
}
