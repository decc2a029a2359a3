// Compares every figure of the printed report with a plain model, which works from what really
// happened on a made-up campus. It calls none of the program's calculations.
import random { Rng }
import ./campus { Kind }
import ./day_report
import ./helpers { hour, hours, section }
import ./input
import ./night
import ./report
import ./world { Load, Pipe, Stretch, World, name_of }

// The report on a campus, and the nights that lie in its period.
data Case { truth: World, nights: List<Stretch>, night_length: Int, text: Text }

fn new_case(seed: u64, is_exact: Bool) -> Case {
  var rng = random.new(seed)
  truth = World.new(edit rng, is_exact)
  (start, length) = (rng.below(24), rng.between(1, 5))
  quiet = night.Hours.read("{start.zero_pad(2)}:00-{((start + length) % 24).zero_pad(2)}:00")
    else panic("those are hours")
  nights = List
    .filled_by(4, day => Stretch { start: 24 * day + start, end: 24 * day + start + length })
    .filter(each => truth.period.start <= each.start and each.end <= truth.period.end)
  text = report.write(input.load(truth.files), hours(truth.period.start, truth.period.end), quiet)
  Case { truth, nights, night_length: length, text }
}

fn numbers(values: [Int]) -> Text { values.map(value => value.with_commas()).join(" ") }

fn money(paise: Int?) -> Text {
  paise.map(known => world.rupees(known).with_commas()) else "-"
}

fn part_of(amount: Int, part: Int, whole: Int) -> Int {
  amount.mul_div(part, whole, :half_even) else panic("the whole isn't 0")
}

fn percent(part: Int, whole: Int) -> Text {
  tenths = part_of(1000, part, whole)
  "{tenths / 10}.{tenths % 10}%"
}

// Water that a working meter or a slip recorded in the period.
data Transfer { from: Int, to: Int, liters: Int, paise: Int }

fn World.transfers(self) -> List<Transfer> {
  piped = @pipes.filter(pipe => pipe.works(@period)).map(pipe => {
    liters = pipe.liters(@period)
    paise = part_of(@places[pipe.from].paise_per_kl, liters, 1000)
    Transfer { from: pipe.from, to: pipe.to, liters, paise }
  })

  piped + @loads.filter(load => load.is_in(@period)).map(load => {
    Transfer { from: load.from, to: load.to, liters: load.liters, paise: load.paise }
  })
}

fn World.recorded(self, is_route: fn(Int, Int) -> Bool) -> Int {
  @transfers().filter(each => is_route(each.from, each.to)).sum(each => each.liters)
}

fn World.is_a(self, place: Int, kinds: [Kind]) -> Bool { kinds.has(@places[place].kind) }

fn World.stored(self, zones: [Int]) -> Int {
  zones.sum(zone => @zones[zone].levels[@period.end] - @zones[zone].levels[@period.start])
}

// The recycled part of some water that came out of the recycled zones. This goes by what really
// entered them, even through failed meters, and is none if those hide it from the operators.
fn World.recycled_part(self, liters: Int) -> Int? {
  if liters == 0 { return 0 }
  if @has_failed_feed([:well, :zone]) { return none }
  (fresh, treated) = (@fed([:well, :tanker, :zone]), @fed([:treatment_plant]))
  if fresh == 0 { return liters }
  if @has_failed_feed([:treatment_plant]) {
    none
  } else {
    part_of(liters, treated, fresh + treated)
  }
}

fn World.fed(self, sources: [Kind]) -> Int {
  @carried(@period, (from, to) => @is_a(from, sources) and @is_a(to, [:recycled_zone]))
}

fn World.has_failed_feed(self, sources: [Kind]) -> Bool {
  @pipes.any(pipe => {
    @is_a(pipe.from, sources) and @is_a(pipe.to, [:recycled_zone]) and not pipe.works(@period)
  })
}

fn World.reused_by(self, buildings: [Int]) -> Int? {
  var reused = 0
  for each in @transfers().filter(each => buildings.has(each.to)) {
    if @is_a(each.from, [:treatment_plant]) { reused += each.liters }
    if @is_a(each.from, [:recycled_zone]) { reused += try @recycled_part(each.liters) }
  }

  reused
}

fn World.used_by(self, buildings: [Int]) -> Int { @recorded((_, to) => buildings.has(to)) }

fn World.reuse_share(self, buildings: [Int]) -> Text {
  if @used_by(buildings) == 0 { return "-" }
  reused = @reused_by(buildings) else return "-"
  percent(reused, @used_by(buildings))
}

fn World.supplied(self, sources: [Kind]) -> Int { @recorded((from, _) => @is_a(from, sources)) }

fn World.paid(self, sources: [Kind]) -> Int {
  @transfers().filter(each => @is_a(each.from, sources)).sum(each => each.paise)
}

// Water has a price if all of its meters work, or if it had no slip and they all have one price.
fn World.is_price_known(self, sources: [Kind]) -> Bool {
  pipes = @pipes.filter(pipe => @is_a(pipe.from, sources))
  has_slip = @loads.any(load => @is_a(load.from, sources) and load.is_in(@period))
  prices = Set.of(pipes.map(pipe => @places[pipe.from].paise_per_kl))
  pipes.all(pipe => pipe.works(@period)) or (not has_slip and prices.size == 1)
}

fn World.worth(self, liters: Int, sources: [Kind]) -> Int? {
  if liters == 0 { return 0 }
  if not @is_price_known(sources) { return none }
  if @supplied(sources) == 0 { none } else { part_of(@paid(sources), liters, @supplied(sources)) }
}

fn World.cost(self, liters: Int, recycled: Int) -> Int? {
  (try @worth(liters - recycled, [:well, :tanker])) + (try @worth(recycled, [:treatment_plant]))
}

fn World.charge(self, building: Int) -> Int? {
  @cost(@used_by([building]), try @reused_by([building]))
}

fn World.buildings(self) -> List<Int> { @places_where(kind => kind == :building) }

// The largest leaks come first, then the areas that can't be checked, and then the sound ones.
fn World.ranking(self) -> List<List<Int>> {
  @areas().sorted_by(zones => {
    leak = @leak(zones, @period)
    if @is_cut_off(zones) { (1, 0) } else if leak > 0 { (0, -leak) } else { (2, 0) }
  })
}

// Tries every two of the meter's readings in the period. This goes by the real flow, which checks
// more than the dial would. It can, because a caution in this report, or a warning of a standstill,
// is about a meter that worked for the whole period, so its dial and its flow agree.
fn World.real_standstill(self, pipe: Pipe) -> Stretch? {
  times = pipe.read_at.keys().filter(at => @period.start <= at <= @period.end)
  times
    .flat_map(start => times.map(end => Stretch { start, end }))
    .filter(each => each.end - each.start >= 24 and pipe.liters(each) == 0)
    .min_by(each => (each.start - each.end, each.start))
}

fn World.cautions(self, zones: [Int]) -> List<Text> {
  var lines = List<Text>()
  for number, pipe in @pipes {
    if zones.has(pipe.from) and not zones.has(pipe.to) and @real_standstill(pipe) is some(still) {
      lines.push(
        "Before digging in {name_of(zones)}, check meter m{number}."
          + " It didn't move from {hour(still.start)} to {hour(still.end)}."
      )
    }
  }

  lines
}

test "the ranked losses, their cautions and the zones are the true ones" (seed: u64) {
  Case { truth, text, .. } = new_case(seed, true)
  var losses = List<Text>(), cautions = List<Text>(), rows = List<Text>(), unchecked = 0
  var slip_cautions = List<Text>()
  for zones in truth.ranking() {
    inflow = truth.recorded((from, to) => zones.has(to) and not zones.has(from))
    outflow = truth.recorded((from, to) => zones.has(from) and not zones.has(to))
    (stored, leak) = (truth.stored(zones), truth.leak(zones, truth.period))
    row = "{name_of(zones)} {numbers([inflow, outflow, stored, inflow - outflow - stored, 0])}"
    if truth.is_cut_off(zones) {
      rows.push("{row} unchecked")
      unchecked += zones.size
    } else if leak == 0 {
      rows.push("{row} within tolerance")
    } else {
      rows.push("{row} FLAGGED")
      has_fresh = zones.any(zone => truth.is_a(zone, [:zone]))
      recycled = if has_fresh { some(0) } else { truth.recycled_part(leak) }
      cost = if recycled is some(part) { truth.cost(leak, part) } else { none }
      losses.push("{losses.size + 1} {name_of(zones)} {numbers([leak, 0, leak])} {money(cost)}")
      cautions.append(truth.cautions(zones))
      if truth.has_doubtful_slips(zones) {
        slip_cautions.push("Before digging in {name_of(zones)}, check the times of its slips.")
      }
    }
  }

  losses.append(cautions + slip_cautions)
  if unchecked > 0 {
    losses.push("{unchecked.with_noun("zone", "zones")} couldn't be checked. See the warnings.")
  }

  expect section(text, "LOSSES")[1..] == losses
  expect section(text, "ZONES")[1..] == rows
}

fn World.idle_warnings(self) -> List<Text> {
  var lines = List<Text>()
  for number, pipe in @pipes {
    if not pipe.works(@period) { continue }
    if pipe.liters(@period) == 0 {
      lines.push("Meter m{number} didn't move. If it's stuck, record that it failed.")
    } else if @is_a(pipe.from, [:well, :treatment_plant])
        and @real_standstill(pipe) is some(still) {
      lines.push(
        "Meter m{number} didn't move from {hour(still.start)} to {hour(still.end)}."
          + " If it's stuck, record that it failed."
      )
    }
  }

  lines
}

test "the meters that are said not to have moved are the true ones" (seed: u64) {
  Case { truth, text, .. } = new_case(seed, true)
  expect section(text, "WARNINGS").filter(line => line.contains("didn't move"))
    == truth.idle_warnings()
}

test "either report names each well's or plant's meter that stood still for a day" (
  seed: u64,
  is_exact: Bool,
) {
  Case { truth, text, .. } = new_case(seed, is_exact)
  by_day = day_report.write(input.load(truth.files), hours(truth.period.start, truth.period.end))
  for number, pipe in truth.pipes {
    if truth.is_a(pipe.from, [:well, :treatment_plant])
        and truth.real_standstill(pipe) is not none {
      expect [text, by_day].all(each => {
        section(each, "WARNINGS").any(line => line.contains("Meter m{number} "))
      })
    }
  }
}

test "the campus's totals are the true ones" (seed: u64) {
  Case { truth, text, .. } = new_case(seed, true)
  inflow = truth.supplied([:well, :tanker, :treatment_plant])
  used = truth.used_by(truth.buildings())
  drained = truth.recorded((_, to) => truth.is_a(to, [:drain]))
  stored = truth.stored(truth.areas().flat_map(zones => zones))
  expect section(text, "CAMPUS")[..10] == [
    "New supply {truth.supplied([:well, :tanker]).with_commas()}",
    "from wells {truth.supplied([:well]).with_commas()}",
    "from tankers {truth.supplied([:tanker]).with_commas()}",
    "Recycled {truth.supplied([:treatment_plant]).with_commas()}",
    "Inflow {inflow.with_commas()}",
    "used by buildings {used.with_commas()}",
    "drained {drained.with_commas()}",
    "storage change {stored.with_commas()}",
    "unexplained {(inflow - used - drained - stored).with_commas()}",
    "Reuse share {truth.reuse_share(truth.buildings())}",
  ]
}

test "each building's use, reuse share and cost are the true ones" (seed: u64) {
  Case { truth, text, .. } = new_case(seed, true)
  expect section(text, "BUILDINGS")[1..] == truth.buildings().map(place => {
    used = truth.used_by([place])
    sorts = truth.reused_by([place]).map(reused => numbers([used - reused, reused])) else "- -"
    is_whole = truth.pipes.all(pipe => pipe.to != place or pipe.works(truth.period))
    "p{place}{if is_whole { "" } else { " (incomplete)" }} {used.with_commas()} {sorts}"
      + " {truth.reuse_share([place])} {money(truth.charge(place))}"
  })

  total = truth.paid([:well, :tanker, :treatment_plant])
  charged = truth.buildings().sum(place => truth.charge(place) else 0)
  var lines: List<Text> = [
    "Fresh water {truth.bill([:well, :tanker])}",
    "Recycled water {truth.bill([:treatment_plant])}",
    "Total {money(total)}",
    "charged to buildings {money(charged)}",
    "lost, drained, stored or unmetered {money(total - charged)}",
  ]
  if truth.buildings().any(place => truth.charge(place) is none) {
    lines.push("That last figure includes the water of each building that shows no cost.")
  }

  expect section(text, "COST") == lines
}

fn World.bill(self, sources: [Kind]) -> Text {
  if @supplied(sources) == 0 { return "{money(@paid(sources))} none measured" }
  price = @worth(1000, sources).map(paise => "{money(paise)} per kL") else "price unknown"
  "{money(@paid(sources))} {price}"
}

fn World.supplier_figures(self, loads: [Load]) -> Text {
  (liters, paise) = (loads.sum(load => load.liters), loads.sum(load => load.paise))
  price = if liters == 0 { "-" } else { money(part_of(paise, 1000, liters)) }
  fresh = loads.filter(load => @is_a(load.from, [:well, :tanker])).sum(load => load.liters)
  new_supply = @supplied([:well, :tanker])
  is_known = @pipes.all(pipe => pipe.works(@period) or not @is_a(pipe.from, [:well]))
  share = if is_known and new_supply != 0 { percent(fresh, new_supply) } else { "-" }
  "{loads.size} {liters.with_commas()} {money(paise)} {price} {share}"
}

fn World.supplier_lines(self) -> List<Text> {
  loads = @loads.filter(load => load.is_in(@period))
  if loads.is_empty() { return ["No slips in this period."] }
  rows = loads
    .group_by(load => load.from)
    .values()
    .sorted_by(sent => (-sent.sum(load => load.liters), sent[0].from))
    .map(sent => "p{sent[0].from} {@supplier_figures(sent)}")
  ["Supplier Loads Liters Cost (Rs) Rs per kL Share of new supply"]
    + rows
    + ["Total {@supplier_figures(loads)}"]
}

test "the suppliers' figures are the true ones, and no other line changes" (
  seed: u64,
  by_day: Bool,
) {
  truth = new_case(seed, true).truth
  (site, period) = (input.load(truth.files), hours(truth.period.start, truth.period.end))
  [plain, text] = [false, true].map(with_suppliers => if by_day {
    day_report.write(site, period, with_suppliers)
  } else {
    report.write(site, period, night.usual_hours, with_suppliers)
  }) else panic("there are two reports")

  expect section(text, "SUPPLIERS") == truth.supplier_lines()

  (before, warnings) = plain.cut_text("\nWARNINGS\n")
  after = warnings.map(lines => "\nWARNINGS\n{lines}") else ""
  added = text.strip_prefix("{before}\nSUPPLIERS\n")?.strip_suffix(after)
  expect added?.count("\n") == truth.supplier_lines().size
}

// What an area or a building really took on each night that it could be measured.
fn World.night_flows(self, places: [Int], nights: [Stretch]) -> List<Int> {
  zones = places.filter(place => place < @zones.size)
  boundary = @pipes.filter(pipe => {
    places.has(pipe.from) != places.has(pipe.to)
      and (zones.is_empty() or not @is_a(pipe.to, [:building]))
  })

  measured = nights.filter(each => {
    ends = Set.of([each.start, each.end])
    boundary.all(pipe => pipe.works(each) and pipe.read_at.has_all(ends))
      and zones.all(zone => @zones[zone].read_at.has_all(ends))
      and not @has_midnight_slip(places, each)
  })

  measured.map(each => {
    used = @carried(each, (from, to) => {
      @is_a(to, [:building]) and (places.has(from) or places.has(to))
    })

    used + @leak(zones, each)
  })
}

test "a baseline is the median night's true use and loss" (seed: u64) {
  Case { truth, nights, night_length, text } = new_case(seed, true)
  listed = truth.ranking() + truth.buildings().map(place => [place])
  expect section(text, "OVERNIGHT")[1..] == listed.map(places => {
    flows = truth.night_flows(places, nights).sorted()
    if flows.is_empty() { return "{name_of(places)} - - 0" }
    median = flows[(flows.size - 1) / 2]
    rounding = if median % night_length == 0 { 0 } else { 1 }
    "{name_of(places)} {numbers([part_of(median, 1, night_length), rounding, flows.size])}"
  })
}

test "with faulty instruments, a baseline is within its tolerance of the true one" (seed: u64) {
  Case { truth, nights, night_length, text } = new_case(seed, false)
  lines = section(text.replace(",", ""), "OVERNIGHT")
  rows = lines.map(line => line.words().list())
  for places in truth.areas() + truth.buildings().map(place => [place]) {
    row = rows.first_where(words => words[0] == "p{places[0]}") else panic("each has a row")
    [flow, tolerance, count] = row.last_items(3).map(word => word.to_int() else 0)
      else panic("a row ends with three figures")
    flows = truth.night_flows(places, nights)
    expect count == flows.size
    if count == 0 { continue }

    median = flows.sorted()[(count - 1) / 2]
    expect (flow * night_length - median).abs() <= tolerance * night_length
  }
}
