// These tests run the real main on a simulated machine.
import server/scenarios { CommandResult, read_file, run_command, write_file }
import ./helpers { december, headings, log, section }
import ./input { Files }

const example = embed "../example/"
const example_report: Str = embed "../test/example.out"

fn with_example(scene: fn()) {
  scenarios.run(main, autostart: false, () => {
    for (name, contents) in example { write_file("campus/{name}", contents) }
    scene()
  })
}

fn with_files(files: Files, scene: fn()) {
  scenarios.run(main, autostart: false, () => {
    write_file("campus/places.csv", files.places)
    write_file("campus/meters.csv", files.meters)
    write_file("campus/readings.csv", files.readings)
    write_file("campus/tanks.csv", files.tanks)
    write_file("campus/levels.csv", files.levels)
    write_file("campus/deliveries.csv", files.deliveries)
    scene()
  })
}

// A well feeds a zone, which feeds a hall. Both meters are read daily, from December 1 on.
fn one_zone(well: [Int?], hall: [Int?]) -> Files {
  logs = [log("well", 24h, well, december(1)), log("hall", 24h, hall, december(1))]
  Files {
    ..headings,
    places: headings.places + "Borewell,well,14.00,\nNorth,zone,,\nHall,building,,\n",
    meters: headings.meters + "well,Borewell,North,2\nhall,North,Hall,2\n",
    readings: headings.readings + logs.join("\n") + "\n",
  }
}

fn change_file(name: Str, from: Str, to: Str) {
  text = read_file("campus/{name}") else panic("the example has every file")
  expect text.contains(from)
  write_file("campus/{name}", text.replace(from, to))
}

fn failure(exit_code: u8, message: Str) -> CommandResult {
  CommandResult { exit_code, stderr: "water-balance: {message}\n" }
}

test "the example's report" with scenarios {
  with_example(() => {
    expect run_command("campus") == CommandResult { stdout: example_report }
  })
}

test "zones aren't joined in a period before their meter failed" with scenarios {
  with_example(() => {
    text = run_command("campus --to 2026-12-02").stdout
    expect text.starts_with("Water balance from 2026-12-01 00:00 to 2026-12-02 00:00\n")
    expect not text.contains(" + Food court line") and not text.contains("Meter food-line")
  })
}

test "recording a failure just before the last round doesn't hide a loss" with scenarios {
  with_example(() => {
    change_file(
      "readings.csv",
      "food-line,2026-12-03 00:00,,failed",
      "food-line,2026-12-03 22:00,,failed",
    )
    text = run_command("campus").stdout
    expect text.lines()[0] == "Water balance from 2026-12-01 00:00 to 2026-12-04 00:00"
    expect text.contains("2  South loop + Food court line  12,961")
  })
}

test "the report says what was estimated, what stood still and what's missing" with scenarios {
  with_example(() => {
    change_file("meters.csv", "overflow,", "spare,North loop,Tower B,2\noverflow,")
    text = run_command("campus --from 2026-12-01T02:00 --to 2026-12-01T03:00").stdout
    expect text.contains("None found.\n1 zone couldn't be checked.")
    expect text.contains("Meter spare has no readings. The water from North loop to Tower B isn't")
    expect text.contains("leave out the water of a failed meter")
    expect text.contains("Tower B (incomplete)")
    expect text.contains("Meter overflow didn't move.")
    expect text.contains("Meter well wasn't read at both ends")
    expect text.contains("Tank Sump wasn't read at both ends")
  })
}

test "water that has no price isn't charged for" with scenarios {
  with_example(() => {
    change_file(
      "readings.csv",
      "\nstp,2026-12-01 02:00",
      "\nstp,2026-12-01 01:00,,failed\nstp,2026-12-01 02:00",
    )
    lines = run_command("campus --to 2026-12-01T04:00").stdout
      .lines()
      .map(line => line.words().list().join(" "))
    expect lines.has("Recycled water 0.00 none measured")
    expect lines.any(line => line.starts_with("Tower A") and line.ends_with("% -"))
  })
}

test "a failed well meter doesn't put all fresh water at the tankers' price" with scenarios {
  with_example(() => {
    change_file("readings.csv", "event\n", "event\nwell,2026-12-03 01:00,,failed\n")
    text = run_command("campus").stdout
    expect section(text, "COST")[..4] == [
      "Fresh water 18,000.00 price unknown",
      "Recycled water 2,644.55 22.00 per kL",
      "Total 20,644.55",
      "charged to buildings 0.00",
    ]
  })
}

test "the operator may choose the night's hours" with scenarios {
  with_example(() => {
    text = run_command("campus --night 00:00-04:00").stdout
    expect text.contains("OVERNIGHT BASELINE, 00:00-04:00")
    expect run_command("campus --night 4").exit_code == 2
  })
}

test "--by-day ignores --night, and refuses more than 366 days" with scenarios {
  with_example(() => {
    by_day = run_command("campus --by-day")
    expect by_day.stdout.starts_with("Water balance by day from 2026-12-01 00:00 to 2026-12-04 00")
    expect run_command("campus --by-day --night 00:00-04:00") == by_day
    expect run_command("campus --by-day --to 2027-12-02").exit_code == 0
    expect run_command("campus --by-day --to 2027-12-02T00:01")
      == failure(2, "--by-day takes at most 366 days: choose fewer with --from and --to")
    expect run_command("campus --by-day --from 2026-12-01T08:00 --to 2027-12-02T08:01")
      == run_command("campus --by-day --to 2027-12-02T00:01")
    expect run_command("campus --to 2027-12-02T00:01").exit_code == 0
  })
}

test "--suppliers adds its table to either report, and nothing else" with scenarios {
  with_example(() => {
    command = each("campus", "campus --by-day")
    added = """
      SUPPLIERS
      Supplier         Loads   Liters  Cost (Rs)  Rs per kL  Share of new supply
      Varthur Tankers     12  144,000  18,000.00     125.00                50.2%
      Total               12  144,000  18,000.00     125.00                50.2%

      WARNINGS
      """
    plain = run_command(command).stdout
    expect not plain.contains("SUPPLIERS") and plain.contains("WARNINGS")
    expect run_command("{command} --suppliers")
      == CommandResult { stdout: plain.replace("WARNINGS", added) }
  })
}

test "a supplier's price that's too large to work with is refused" with scenarios {
  with_example(() => {
    write_file(
      "campus/deliveries.csv",
      "slip,time,from,to,liters,rupees\n1,2026-12-02,Varthur Tankers,Main sump,1,100000000000000\n",
    )
    command = each("campus", "campus --by-day")
    expect run_command(command).exit_code == 0
    expect run_command("{command} --suppliers") == failure(1, "the costs are too large to add up")
  })
}

test "a name can't send control codes to the terminal" with scenarios {
  with_example(() => {
    for name in ["places.csv", "meters.csv"] { change_file(name, "South loop", "South\u{1b}[2J") }
    text = run_command("campus").stdout
    expect text.contains("South\u{fffd}[2J") and not text.contains("\u{1b}")
  })
}

test "a limit of 0 is a mistake in the data" with scenarios {
  with_example(() => {
    write_file(
      "campus/meters.csv",
      "meter,from,to,accuracy_percent,max_liters_per_hour\nwell,Borewell,Main sump,2,0\n",
    )
    expect run_command("campus")
      == failure(1, "meters.csv, line 2: max_liters_per_hour: must be 1 to 1000000000000")
  })
}

test "a misspelled heading for the limits is refused, so a jump isn't charged for" with scenarios {
  var files = one_zone([0, 24_000, 48_000, 72_000], [0, 24_000, 5_048_000, 5_072_000])
  files.meters = "meter,from,to,accuracy_percent,max_litres_per_hour\n"
    + "well,Borewell,North,2,\nhall,North,Hall,2,2000\n"
  with_files(files, () => {
    expect run_command("campus") == failure(
      1,
      `meters.csv: the heading "max_litres_per_hour" may be a misspelling of max_liters_per_hour`,
    )
  })
}

test "the limits' heading may have capitals and spaces, beside another max" with scenarios {
  var files = one_zone([0, 24_000, 48_000, 72_000, 96_000], [0, 24_000, 48_000, 72_000, 5_096_000])
  files.meters = "meter,from,to,accuracy_percent,max_pressure_bar, Max_Liters_Per_Hour \n"
    + "well,Borewell,North,2,6,\nhall,North,Hall,2,6,2000\n"
  stdout = """
    Water balance by day from 2026-12-01 00:00 to 2026-12-05 00:00

    LEAKS (liters)
    None found.

    DAYS TO LOOK AT (liters)
    Day from          Zone   Unexplained  Tolerance  Result
    2026-12-03 00:00  North       24,000        480  unchecked
    2026-12-04 00:00  North       24,000        480  unchecked

    BUILDINGS (liters)
    Building    Used  Days missing  Unpriced  Cost (Rs)
    Hall      48,000             2         0     672.00

    WARNINGS
    From 2026-12-03 00:00 to 2026-12-05 00:00: Meter hall rose too fast at 2026-12-05 00:00. The water from North to Hall isn't counted.

    """
  with_files(files, () => {
    expect run_command("campus --by-day") == CommandResult { stdout }
  })
}

test "two different readings at one time are a mistake in the data" with scenarios {
  var files = one_zone([0, 24_000], [0, 24_000])
  files.readings.add("hall,2026-12-02 00:00,24001,\n")
  with_files(files, () => {
    expect run_command("campus")
      == failure(1, `readings.csv: "hall" has two different readings at 2026-12-02 00:00`)
  })
}

const no_period =
  "there's no period to balance: it takes two rounds of readings, or --from before --to"

test "one round of readings is no period" with scenarios {
  with_files(one_zone([0], [0]), () => { expect run_command("campus") == failure(2, no_period) })
}

test "each way to fail has its message and exit code" with scenarios {
  with_example(() => {
    expect run_command("nowhere") == failure(2, `"nowhere/places.csv": no such file or folder`)
    expect run_command("campus --from 2026-12-03 --to 2026-12-02") == failure(2, no_period)
    expect run_command("campus --from yesterday").exit_code == 2
    change_file("deliveries.csv", "1500.00", "90000000000000000")
    expect run_command("campus") == failure(1, "the costs are too large to add up")
    change_file("meters.csv", "Borewell", "Bore well")
    expect run_command("campus")
      == failure(1, `meters.csv, line 2: "Bore well" isn't in places.csv`)
  })
}
