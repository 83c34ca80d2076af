import cli
import io
import system
import ./blind { Pace }
import ./comparison
import ./payments
import ./regions { Region }
import ./report
import ./sample
import ./settlement { Terms, Tolerance }
import ./trips { BadRow, Entry }
import ./winding { Percent }

// Compares the old and the new fares of motorcycle taxi trips.
type Command =
  | compare(Compare)  // price each trip in a CSV file, or in standard input
  | settle(Settle)    // print each trip's refund as CSV, and say which to review
  | sample(Sample)    // print made-up trips as CSV

data Compare {
  file: cli.FileOrDash?,
  region: Region?,       // use this region's speed limit and tariff for every trip
  summary: Bool,         // print only the totals for each region
  winding: Percent = 0,  // bill each hop across a blind stretch N percent longer
}

data Settle {
  file: cli.FileOrDash?,
  region: Region?,              // use this region's speed limit and tariff for every trip
  pace: Pace = 25,              // guess that a blind stretch was ridden at N km/h
  tolerance: Tolerance = 2000,  // review a trip if what's owed could be off by over N rupiah
  winding: Percent = 0,         // bill each hop across a blind stretch N percent longer
}

data Sample {
  trips: Size = 8,  // how many trips to make up
  seed: Int = 1,    // the same seed gives the same trips
}

Command is cli.Cli
Compare is cli.Cli { file as "FILE", region as "--region" }
Settle is cli.Cli { file as "FILE", region as "--region" }
Sample is cli.Cli

table Failure   | exit_code: u8 {
  invalid_trips | 1
  unreadable    | 2
  output_lost   | 3
  no_tariff     | 4
  some_invalid  | 5
}

data Stop { failure: Failure, message: Text }

fn compare(options: Compare) {
  // What's printed is the report on the trips that were read, and nothing else.
  claim if succeeds {
    any read_entries(file, bad_row) returned entries {
      any comparison.compare_all(given, region, percent) returned comparisons {
        identical(file, options.file)
          and bad_row == :fails_the_file
          and trips.are_trips_in(given, entries)
          and region == options.region
          and percent == options.winding
          and io.printed() == joined(report.sections(comparisons, options.summary))
      }
    }
  }

  all_trips = trips.all_valid(read_entries(options.file, :fails_the_file))
  comparisons = comparison.compare_all(all_trips, options.region, options.winding) catch e {
    fail Stop { failure: :no_tariff, message: e.message }
  }

  print(report.sections(comparisons, options.summary))
}

fn settle(options: Settle) {
  // What's printed is the outcome of each trip that was read, and nothing else.
  claim if succeeds or fails Stop { failure: :some_invalid, .. } {
    any read_entries(file, bad_row) returned entries {
      any settlement.settle_all(given, region, terms) returned outcomes {
        identical(file, options.file)
          and bad_row == :spoils_its_trip
          and identical(given, entries)
          and region == options.region
          and (terms.pace, terms.tolerance) == (options.pace, options.tolerance)
          and terms.winding == options.winding
          and io.printed() == joined(payments.lines(outcomes))
          and succeeds == outcomes.all(outcome => outcome is :settled(_))
      }
    }
  }

  terms = Terms { pace: options.pace, tolerance: options.tolerance, winding: options.winding }
  entries = read_entries(options.file, :spoils_its_trip)
  outcomes = settlement.settle_all(entries, options.region, terms) catch e {
    fail Stop { failure: :no_tariff, message: e.message }
  }

  print(payments.lines(outcomes))
  invalid = outcomes.count(outcome => outcome is :invalid(_, _))
  if invalid > 0 {
    fail Stop {
      failure: :some_invalid,
      message: "{invalid.with_noun("trip is", "trips are")} invalid",
    }
  }
}

spec fn joined(sections: [Text]) -> [u8] { sections.flat_map(section => section.bytes) }

fn print(sections: [Text]) {
  claim if succeeds { io.printed() == joined(sections) }

  io.with_stdout(add => for section in sections { add(section) }) catch e { fail output_lost(e) }
}

fn read_entries(file: cli.FileOrDash?, bad_row: BadRow) -> List<Entry> {
  claim if succeeds {
    last trips.read(_, asked) returned entries and asked == bad_row and identical(entries, result)
  }

  text = read_text(file)
  trips.read(text, bad_row) catch e { fail Stop { failure: :invalid_trips, message: "{e}" } }
}

fn read_text(file: cli.FileOrDash?) -> Text {
  input = io.reader_or_stdin(file?.path()).read_all() catch e {
    fail Stop { failure: :unreadable, message: "{e}" }
  }

  input.into_text() else fail Stop { failure: :invalid_trips, message: "the input isn't UTF-8" }
}

fn print_sample(options: Sample) {
  io.with_stdout(add => {
    add(sample.header())
    for index in 0..options.trips { add(sample.rows(options.seed, index)) }
  }) catch e {
    fail output_lost(e)
  }
}

fn output_lost(reason: io.Error) -> Stop {
  Stop { failure: :output_lost, message: "the output is incomplete: {reason}" }
}

fn main() -> u8 {
  command = cli.read<Command>("ridefare") catch e { return cli.report(e) }
  {
    match command {
      :compare(options) => compare(options)
      :settle(options) => settle(options)
      :sample(options) => print_sample(options)
    }
  } catch stop {
    return io.report(stop.failure.exit_code, "ridefare: {system.unquoted_line(stop.message)}")
  }

  0
}
