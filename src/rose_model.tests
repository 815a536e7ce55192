// A slow, plain model of planning for a rose, and made-up alarms to try it on.
import random
import ./made_up { Record, numbered_plant, numbers }
import ./plant { Percent, Plant }
import ./year { WindRuns, Year }

pub data Model {
  hundredths: List<Int>,  // each wind's percent, times 100
  prices: List<Int>,      // each site's cost
  avoided: List<Int>,     // the sites to avoid
  leak_count: Int,
  run_count: Int,
  records: List<Record>,  // each wind's alarms
}

// The odds and the few values make ties common, and free sites, and leaks of every kind.
pub fn Model.drawn(seed: u64, has_marks: Bool = false) -> Model {
  var rng = random.new(seed)
  var model = Model {
    hundredths: List.filled_by(1 + rng.below(4), _ => [1, 777, 1250, 2500, 2500][rng.below(5)]),
    prices: List.filled_by(rng.below(9), _ => rng.below(5)),
    avoided: [],
    leak_count: rng.below(6),
    run_count: 1 + rng.below(3),
    records: [],
  }

  for _ in model.winds() {
    model.records.push(
      Record.drawn(edit rng, [10, 30, 50, 80], model.run_count, model.prices.size, model.leak_count)
    )
  }

  if has_marks { model.avoided = model.sites().filter(_ => rng.below(2) == 0) }

  model
}

pub fn Model.winds(self) -> List<Int> { numbers(@hundredths.size) }
pub fn Model.runs(self) -> List<Int> { numbers(@run_count) }
pub fn Model.leaks(self) -> List<Int> { numbers(@leak_count) }
pub fn Model.sites(self) -> List<Int> { numbers(@prices.size) }

pub fn Model.plant(self) -> Plant { numbered_plant(@prices, @avoided, @leak_count) }

pub fn Model.year(self) -> Year {
  winds = @winds().map(wind => WindRuns {
    name: "W{wind}",
    percent: Percent.units(@hundredths[wind]),
    runs: @records[wind].runs(),
  })

  Year { run_count: @run_count, winds }
}

pub fn Model.covered_winds(self, sites: [Int], leak: Int) -> List<Int> {
  @winds().filter(wind => @records[wind].hits(sites, leak) == @run_count)
}

pub fn Model.uncatchable_winds(self, leak: Int) -> List<Int> {
  @winds().filter(wind => @records[wind].hits(@sites(), leak) < @run_count)
}

// The leaks that would lose a covered wind without the site.
pub fn Model.needing(self, sites: [Int], site: Int) -> List<Int> {
  others = sites.filter(other => other != site)
  @leaks().filter(leak => @covered_winds(others, leak) != @covered_winds(sites, leak))
}

// The mean of these leaks' percentages, in hundredths, found by counting up to it.
pub fn Model.mean_hundredths(self, sites: [Int], leaks: [Int]) -> Int {
  total =
    leaks.sum(leak => @winds().sum(wind => @hundredths[wind] * @records[wind].hits(sites, leak)))
  var mean = 0
  while (mean + 1) * @run_count * leaks.size <= total { mean += 1 }
  mean
}

fn Model.catchable_weight(self, sites: [Int]) -> Int {
  @leaks().sum(leak => {
    @covered_winds(@sites(), leak).sum(wind => @hundredths[wind] * @records[wind].hits(sites, leak))
  })
}

pub fn Model.choice(self) -> List<Int> {
  var chosen = List<Int>()
  for offered in [@sites().filter(site => not @avoided.has(site)), @avoided] {
    loop {
      ranking = offered.filter_map(site => {
        gain = @catchable_weight(chosen + [site]) - @catchable_weight(chosen)
        if gain == 0 { return none }
        if @avoided.has(site) { return (F64(-gain), @prices[site], site) }
        (F64(@prices[site]) / F64(gain), -gain, site)
      })

      best = ranking.min_by(rank => rank) else break
      chosen.push(best.2)
    }
  }

  for site in chosen.sorted_by(each => (not @avoided.has(each), -@prices[each])) {
    if @needing(chosen, site).is_empty() { chosen.retain(other => other != site) }
  }

  chosen
}
