// Decides what an operator should check before digging in a ranked area.
import ./campus { Campus, PlaceId }
import ./local_time { Period }
import ./losses { Loss }
import ./stuck { Standstill }
import ./survey

// What could have made a sound area look as if it lost water.
pub type Doubt = stuck_meter(Standstill) | slip_times

pub data Caution { zones: [PlaceId], doubt: Doubt }

// `period` is the whole report's. The meters' cautions come first, and each kind is by rank.
pub fn find(site: Campus, period: Period, ranked: [Loss]) -> List<Caution> {
  about_meters(site, period, ranked) + about_slips(site, period, ranked)
}

fn about_meters(site: Campus, period: Period, ranked: [Loss]) -> List<Caution> {
  ranked.flat_map(loss => {
    stuck.outgoing_standstills(site, period, loss.period, loss.area.zones)
      .map(standstill => Caution { zones: loss.area.zones, doubt: :stuck_meter(standstill) })
  })
}

// A slip with a date alone may be counted in the wrong period or day, unless those are whole dates.
// An area that's ranked twice gets one caution.
fn about_slips(site: Campus, period: Period, ranked: [Loss]) -> List<Caution> {
  if period.start.is_midnight() and period.end.is_midnight() { return [] }
  doubtful = survey.places_with_midnight_slips(site, period)
  var seen = Set<List<PlaceId>>(), found = List<Caution>()
  for loss in ranked {
    zones = loss.area.zones
    if seen.add(zones) and zones.any(zone => doubtful.has(zone)) {
      found.push(Caution { zones, doubt: :slip_times })
    }
  }

  found
}
