import ./helpers { add_meter, campus_of, hour, report_on, section }
import ./units { Liters }

const well = 0
const plant = 1
const mains = 2
const branch = 3
const flush = 4
const garden = 5
const office = 6
const drain = 7

// Fresh water costs Rs 100 a kiloliter, and recycled water Rs 20.
fn empty_campus() -> Campus {
  var site = campus_of([
    :well,
    :treatment_plant,
    :zone,
    :zone,
    :recycled_zone,
    :recycled_zone,
    :building,
    :drain,
  ])
  site.places[well].price = 100
  site.places[plant].price = 20
  site
}

// Each pipe is its two ends and its liters, which are none if its meter failed.
fn campus_with(pipes: [(Size, Size, Liters?)]) -> Campus {
  var site = empty_campus()
  for (from, to, liters) in pipes { add_meter(edit site, from, to, liters, accuracy: 0) }
  site
}

test "a loss is priced as fresh water if any of its zones is fresh" {
  text = report_on(campus_with([(well, mains, 1000), (plant, flush, 3000), (mains, flush, none)]))
  expect section(text, "LOSSES")[1..] == ["1 place 2 + place 4 4,000 0 4,000 400.00"]
}

test "a loss in recycled zones is priced as their blend" {
  text = report_on(campus_with([(well, flush, 1000), (plant, flush, 3000), (flush, garden, none)]))
  expect section(text, "LOSSES")[1..] == ["1 place 4 + place 5 4,000 0 4,000 160.00"]
}

test "the water of a building that shows no cost isn't passed off as lost" {
  text = report_on(campus_with([(well, mains, 9000), (mains, office, 9000), (flush, office, 1)]))
  expect section(text, "COST")[3..] == [
    "charged to buildings 0.00",
    "lost, drained, stored or unmetered 900.00",
    "That last figure includes the water of each building that shows no cost.",
  ]
}

test "the recycled zones' blend isn't guessed when a meter into them failed" {
  (treated, top_up): (Liters?, Liters?) = each((none, some(1)), (some(1), none))
  text = report_on(campus_with([
    (well, mains, 5000),
    (plant, flush, treated),
    (mains, flush, top_up),
    (flush, office, 3000),
    (flush, garden, 500),
  ]))
  expect section(text, "BUILDINGS")[1..] == ["place 6 3,000 - - - -"]
  expect section(text, "CAMPUS").has("Reuse share -")
  expect section(text, "LOSSES").any(line => line.ends_with("place 5 500 0 500 -"))
  expect section(text, "WARNINGS").has(
    "A meter into the recycled zones failed, so it's unknown how much of their water is fresh."
  )
}

const caution =
  "These figures and those below leave out the water of a failed meter. See the warnings."

test "the campus's figures say so when a failed meter could have changed them" {
  (from, to) = each(
    (well, mains),
    (well, flush),
    (well, office),
    (well, drain),
    (plant, flush),
    (plant, office),
    (plant, drain),
    (mains, flush),
    (mains, office),
    (mains, drain),
    (flush, office),
    (flush, drain),
  )
  expect section(report_on(campus_with([(from, to, none)])), "CAMPUS").has(caution)
  expect not section(report_on(campus_with([(from, to, 1000)])), "CAMPUS").has(caution)
}

test "a meter between zones of one kind doesn't change the campus's figures by failing" {
  (from, to) = each((mains, branch), (flush, garden))
  others: List<(Size, Size, Liters?)> = [
    (well, mains, 5000),
    (plant, flush, 3000),
    (mains, flush, 1000),
    (to, office, 700),
  ]
  heading = each("CAMPUS", "BUILDINGS", "COST")
  expect section(report_on(campus_with(others + [(from, to, none)])), heading)
    == section(report_on(campus_with(others + [(from, to, 900)])), heading)
}

test "only a loss beyond the tolerance is ranked or called flagged" {
  var site = empty_campus()
  for (zone, inflow, outflow) in [(mains, 5100, 4900), (branch, 5000, 6000), (garden, 5101, 4899)] {
    add_meter(edit site, well, zone, Liters(inflow))
    add_meter(edit site, zone, office, Liters(outflow))
  }

  add_meter(edit site, well, flush, 5000)
  add_meter(edit site, flush, office, none)
  text = report_on(site)
  expect section(text, "LOSSES")[1..]
    == ["1 place 5 202 201 1 20.20", "1 zone couldn't be checked. See the warnings."]
  expect section(text, "ZONES")[1..] == [
    "place 5 5,101 4,899 0 202 201 FLAGGED",
    "place 3 5,000 6,000 0 -1,000 220 surplus: check meters and slips",
    "place 4 5,000 0 0 5,000 100 unchecked",
    "place 2 5,100 4,900 0 200 200 within tolerance",
  ]
}

test "each failed or idle meter has a warning, which says what became of its water" {
  text = report_on(campus_with([
    (well, mains, none),
    (mains, branch, none),
    (branch, office, none),
    (plant, flush, 0),
    (flush, office, 1),
  ]))
  failed = "was reported failed at 1970-01-02 00:00"
  expect section(text, "WARNINGS") == [
    "Meter meter 0 {failed}. The water from place 0 to place 2 isn't counted.",
    "Meter meter 1 {failed}. place 2 and place 3 are balanced as one.",
    "Meter meter 2 {failed}. The water from place 3 to place 6 isn't counted.",
    "Meter meter 3 didn't move. If it's stuck, record that it failed.",
  ]
}

test fault_text {
  :first_read_late(hour(1))  => "wasn't read until 1970-01-01 01:00"
  :last_read_early(hour(1))  => "wasn't read after 1970-01-01 01:00"
  :ran_backward(hour(1))     => "ran backward at 1970-01-01 01:00"
  :rose_too_fast(hour(1))    => "rose too fast at 1970-01-01 01:00"
  :no_final_reading(hour(1)) => "was replaced at 1970-01-01 01:00 without a final reading"
}
