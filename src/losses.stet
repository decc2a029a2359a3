// Prices the water that flagged areas lost. Both reports rank these losses.
import ./audit { Audit }
import ./balance { Area }
import ./campus { Campus }
import ./cost { Bills }
import ./local_time { Period }
import ./units { Rupees }
import ./usage { Blend, Intake }

// All that it takes to price a period's water: what each sort cost, and the recycled zones' blend.
pub data Pricing { bills: Bills, intake: Intake? }

// This isn't a part of the Audit, since the report by day audits each day without pricing it.
pub fn Pricing.new(site: Campus, whole: Audit) -> Pricing {
  Pricing {
    bills: Bills.new(site, whole.surveyed),
    intake: usage.recycled_network_intake(site, whole.surveyed),
  }
}

// An area that's flagged for a period. `rupees` is none if the water that it lost has no price.
pub data Loss { period: Period, area: Area, rupees: Rupees? }

pub fn Loss.new(site: Campus, period: Period, area: Area, pricing: Pricing) -> Loss {
  Loss { period, area, rupees: pricing.bills.cost_of(lost_water(site, area, pricing.intake)) }
}

// Returns the losses of one period, by rank.
pub fn find(site: Campus, whole: Audit, pricing: Pricing) -> List<Loss> {
  whole.areas
    .filter(area => area.balance.verdict() == :flagged)
    .map(area => Loss.new(site, whole.period, area, pricing))
}

// A loss is priced as fresh water unless all of its zones are recycled ones.
fn lost_water(site: Campus, area: Area, intake: Intake?) -> Blend {
  claim result.fresh + result.recycled + result.unknown == area.balance.unexplained()
  claim if area.zones.any(zone => usage.is_kind(site, zone, :zone)) {
    result.recycled == 0 and result.unknown == 0
  }

  is_recycled = area.zones.all(zone => site.kind(zone).is_recycled)
  usage.blend_from(
    if is_recycled { :recycled_zone } else { :zone },
    area.balance.unexplained(),
    intake,
  )
}
