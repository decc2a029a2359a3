import ./helpers { add_meter, campus_of, hours, section }
import ./units { Liters }

const well = 0
const plant = 1
const mains = 2
const branch = 3
const flush = 4
const garden = 5
const office = 6
const drain = 7

// Fresh water costs Rs 100 a kiloliter, and recycled water Rs 20.
fn empty_campus() -> Campus {
  var site = campus_of([
    :well,
    :treatment_plant,
    :zone,
    :zone,
    :recycled_zone,
    :recycled_zone,
    :building,
    :drain,
  ])
  site.places[well].price = 100
  site.places[plant].price = 20
  site
}

// Each pipe is its two ends and its liters, which are none if its meter failed.
fn report_on(pipes: [(Size, Size, Liters?)]) -> Text {
  var site = empty_campus()
  for (from, to, liters) in pipes { add_meter(edit site, from, to, liters, accuracy: 0) }
  write(site, hours(0, 24), night.usual_hours)
}

test "a loss is priced as fresh water if any of its zones is fresh" {
  text = report_on([(well, mains, 1000), (plant, flush, 3000), (mains, flush, none)])
  expect section(text, "LOSSES")[1..] == ["1 place 2 + place 4 4,000 0 4,000 400.00"]
}

test "a loss in recycled zones is priced as their blend" {
  text = report_on([(well, flush, 1000), (plant, flush, 3000), (flush, garden, none)])
  expect section(text, "LOSSES")[1..] == ["1 place 4 + place 5 4,000 0 4,000 160.00"]
}

const caution =
  "These figures and those below leave out the water of a failed meter. See the warnings."

test "the campus's figures say so when a failed meter could have changed them" {
  (from, to) = each(
    (well, mains),
    (well, flush),
    (well, office),
    (well, drain),
    (plant, flush),
    (plant, office),
    (plant, drain),
    (mains, flush),
    (mains, office),
    (mains, drain),
    (flush, office),
    (flush, drain),
  )
  expect section(report_on([(from, to, none)]), "CAMPUS").has(caution)
  expect not section(report_on([(from, to, 1000)]), "CAMPUS").has(caution)
}

test "a meter between zones of one kind doesn't change the campus's figures by failing" {
  (from, to) = each((mains, branch), (flush, garden))
  others: List<(Size, Size, Liters?)> = [
    (well, mains, 5000),
    (plant, flush, 3000),
    (mains, flush, 1000),
    (to, office, 700),
  ]
  heading = each("CAMPUS", "BUILDINGS", "COST")
  expect section(report_on(others + [(from, to, none)]), heading)
    == section(report_on(others + [(from, to, 900)]), heading)
}
