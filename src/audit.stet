// Balances one period, which may be a whole report's, a day or a run of days.
import ./balance { Area }
import ./campus { Campus, PlaceId }
import ./local_time { Period }
import ./survey { Survey }

// `area_of` has each place's area, and `areas` is ranked.
pub data Audit { period: Period, surveyed: Survey, area_of: List<PlaceId>, areas: List<Area> }

pub fn Audit.new(site: Campus, period: Period) -> Audit {
  surveyed = Survey.new(site, period)
  area_of = balance.join_zones(site, surveyed.gaps)
  Audit { period, surveyed, area_of, areas: balance.ranked_areas(site, surveyed, area_of) }
}
