// water-balance FOLDER [--from TIME] [--to TIME] [--night HOURS] [--by-day] [--suppliers]
import cli
import io
import system
import ./cost
import ./day_report
import ./days
import ./input
import ./local_time { LocalTime }
import ./night
import ./report
import ./rounds

// Balances a campus's water, and ranks the zones that lose more than meter error could account for.
// FOLDER has places.csv, meters.csv, readings.csv, tanks.csv, levels.csv and deliveries.csv.
data Options {
  folder: cli.File,
  from: LocalTime?,  // start here, as in 2026-12-01T06:00, and not at the first round of readings
  to: LocalTime?,  // end here, and not at the last round
  night: night.Hours = night.usual_hours,  // when to measure the baseline flow
  by_day: Bool,  // balance each day, to date leaks and outlast a failed meter
  suppliers: Bool,  // add a table of each supplier's slips, to check its invoice
}

Options is cli.Cli {
  folder as "FOLDER", from as "--from TIME", to as "--to TIME", night as "--night HOURS"
}

table Exit    | code: u8 {
  bad_data    | 1
  cannot_run  | 2
  output_lost | 3
}

data Failure { exit: Exit, message: Text }

fn read_files(folder: Path) -> input.Files {
  input.Files {
    places: io.read_text("{folder}/places.csv"),
    meters: io.read_text("{folder}/meters.csv"),
    readings: io.read_text("{folder}/readings.csv"),
    tanks: io.read_text("{folder}/tanks.csv"),
    levels: io.read_text("{folder}/levels.csv"),
    deliveries: io.read_text("{folder}/deliveries.csv"),
  }
}

fn run(options: Options) {
  files = read_files(options.folder.path()) catch e {
    fail Failure { exit: :cannot_run, message: "{e}" }
  }

  site = input.load(files) catch mistake { fail Failure { exit: :bad_data, message: "{mistake}" } }
  period = rounds.choose_period(site, options.from, options.to) else fail Failure {
    exit: :cannot_run,
    message: "there's no period to balance: it takes two rounds of readings, or --from before --to",
  }

  text = {
    if options.by_day {
      day_report.write(site, period, options.suppliers)
    } else {
      report.write(site, period, options.night, options.suppliers)
    }
  } catch e {
    fail match e {
      cost.TooCostly(_) => Failure { exit: :bad_data, message: "the costs are too large to add up" }
      days.TooManyDays(_) => Failure {
        exit: :cannot_run,
        message: "--by-day takes at most {days.max_days} days: choose fewer with --from and --to",
      }
    }
  }

  io.write_stdout(text) catch e {
    fail Failure { exit: :output_lost, message: "the report is incomplete: {e}" }
  }
}

fn main() -> u8 {
  options = cli.read<Options>("water-balance") catch e { return cli.report(e) }
  run(options) catch failure {
    return io.report(failure.exit.code, "water-balance: {system.unquoted_line(failure.message)}")
  }

  0
}
