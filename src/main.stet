import cli
import io
import system
import ./comparison
import ./report
import ./sample
import ./trips

// Compares the old and the new fares of motorcycle taxi trips.
type Command =
  | compare(Compare)  // price each trip in a CSV file, or in standard input
  | sample(Sample)    // print made-up trips as CSV

data Compare { file: cli.FileOrDash? }

data Sample {
  trips: Size = 8,  // how many trips to make up
  seed: Int = 1,    // the same seed gives the same trips
}

Command is cli.Cli
Compare is cli.Cli { file as "FILE" }
Sample is cli.Cli

table Failure   | exit_code: u8 {
  invalid_trips | 1
  unreadable    | 2
  output_lost   | 3
  no_tariff     | 4
}

data Stop { failure: Failure, message: Text }

fn compare(options: Compare) {
  input = io.reader_or_stdin(options.file?.path()).read_all() catch e {
    fail Stop { failure: :unreadable, message: "{e}" }
  }

  text = input.utf8() else fail Stop { failure: :invalid_trips, message: "the input isn't UTF-8" }
  all_trips = trips.read(text) catch e { fail Stop { failure: :invalid_trips, message: "{e}" } }
  comparisons = all_trips.map(comparison.compare) catch e {
    fail Stop { failure: :no_tariff, message: e.message }
  }

  io.with_stdout(add => add(comparisons.map(report.trip).join("\n"))) catch e {
    fail output_lost(e)
  }
}

fn print_sample(options: Sample) {
  io.with_stdout(add => {
    add(sample.header())
    for index in 0..options.trips { add(sample.rows(options.seed, index)) }
  }) catch e {
    fail output_lost(e)
  }
}

fn output_lost(reason: io.Error) -> Stop {
  Stop { failure: :output_lost, message: "the output is incomplete: {reason}" }
}

fn main() -> u8 {
  command = cli.read<Command>("ridefare") catch e { return cli.report(e) }
  {
    match command {
      :compare(options) => compare(options)
      :sample(options) => print_sample(options)
    }
  } catch stop {
    return io.report(stop.failure.exit_code, "ridefare: {system.unquoted_line(stop.message)}")
  }

  0
}
