// Dates the leaks, by choosing the runs of days in which each area's loss is surest.
import ./audit { Audit }
import ./balance
import ./campus { Campus, PlaceId }
import ./cost { Bills }
import ./local_time { Period }
import ./losses { Loss, Pricing }
import ./runs { Marks, Run }
import ./usage

// Returns the leaks by rank. Each is a loss whose period is its own run of days.
pub fn find(site: Campus, days: [Audit]) -> List<Loss> {
  // The ordinary report for a leak's period flags it, with the same balance, prices and blend.
  claim if succeeds {
    every leak in result {
      whole = Audit.new(site, leak.period)
      intake = usage.recycled_network_intake(site, whole.surveyed)
      whole.areas.has(leak.area)
        and balance.is_flagged(leak.area.balance)
        and Bills.new(site, whole.surveyed) returns bills
        and Loss.new(site, leak.period, leak.area, Pricing { bills, intake }) returns priced
        and leak.rupees == priced.rupees
    }
  }

  var leaks = List<Loss>()
  for period, areas in areas_by_run(site, days) {
    // The search only chooses the dates. The figures come from the ordinary report's calculations.
    whole = Audit.new(site, period)
    pricing = Pricing.new(site, whole)
    for zones in areas {
      area = whole.areas.first_where(each => {
        each.zones == zones and each.balance.verdict() == :flagged
      }) else panic("a flagged run is flagged as one period")

      leaks.push(Loss.new(site, period, area, pricing))
    }
  }

  leaks.sort_by(leak => (-leak.area.balance.excess(), leak.period.start, leak.area.zones[0]))
  leaks
}

// Gathers the areas whose leaks have the same dates, so that those are surveyed only once.
fn areas_by_run(site: Campus, days: [Audit]) -> Map<Period, List<List<PlaceId>>> {
  marks = Marks.new(site, days)
  var found = Map<Period, List<List<PlaceId>>>()
  for zones in runs.checked_areas(days) {
    for run in choose(runs.flagged(site, days, marks, zones)) {
      found.get_or_insert(run.period, []).push(zones)
    }
  }

  found
}

// Takes the run that surely lost most, and repeats among those that share no day with any taken.
fn choose(take left: List<Run>) -> List<Run> {
  claim every leak in result { (old left).has(leak) }
  claim every run in old left { is_covered(run, result) }
  claim every j in 0..result.size {
    every i in 0..j { not result[i].period.overlaps(result[j].period) }
  }

  var chosen = List<Run>()
  while left.min_by(run => (-run.excess, run.period.seconds(), run.period.start)) is some(best) {
    invariant every run in old left { left.has(run) or is_covered(run, chosen) }

    chosen.push(best)
    left.retain(run => not run.period.overlaps(best.period))
  }

  chosen
}

// The run isn't missed, since it shares a day with a leak whose "Lost at least" is no smaller.
spec fn is_covered(run: Run, leaks: [Run]) -> Bool {
  leaks.any(leak => leak.period.overlaps(run.period) and leak.excess >= run.excess)
}
