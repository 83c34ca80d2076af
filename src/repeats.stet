// Proves that repeating a record never changes the new fare, from a file's text to the rupiah.
//
// The command doesn't use this. A lemma can't call the Go module, so this is a function that takes
// the command's steps for two files.
import ./comparison { Comparison }
import ./legacy { Legacy }
import ./measurement
import ./regions { Region }
import ./trips { Row, Trip }
import ./winding { Percent }

// Each row has one among the others for the same trip, region, time and place, on whatever line.
spec fn are_among(rows: [Row], others: [Row]) -> Bool {
  every row in rows {
    any other in others {
      other.id == row.id and other.region == row.region and other.record.fix == row.record.fix
    }
  }
}

// The Go module has given one fare for each region and distance. Nothing can be proved of Go code.
spec fn are_tariffs_steady() -> Bool {
  every Legacy.fare(region, millimeters) returned rupiah {
    every Legacy.fare(other_region, other_millimeters) returned other_rupiah {
      if region == other_region and millimeters == other_millimeters { rupiah == other_rupiah }
    }
  }
}

// Returns the comparisons of two files, which have the same records in any order and number.
pub fn compare_both(
  text: Str,
  resent: Str,
  region: Region?,
  percent: Percent,
) -> (List<Comparison>, List<Comparison>) {
  proved require trips.rows_of(text) returns rows
    and trips.rows_of(resent) returns resent_rows
    and are_among(rows, resent_rows)
    and are_among(resent_rows, rows)
  claim if succeeds and are_tariffs_steady() {
    every once in result.0 {
      every again in result.1 {
        if once.id == again.id {
          once.new_bill == again.new_bill and identical(once.timeline, again.timeline)
        }
      }
    }
  }

  // Only the proof uses these rows. Reading them here shows it that they can be read.
  (_rows, _resent_rows) = (trips.rows_of(text), trips.rows_of(resent))
  (all_trips, resent_trips) = (trips.read(text), trips.read(resent))
  comparisons = comparison.compare_all(copy all_trips, region, percent)
  resent_comparisons = comparison.compare_all(copy resent_trips, region, percent)
  prove every i, once in comparisons {
    every j, again in resent_comparisons {
      if once.id == again.id { are_measured_alike(once, again) }
    }
  } by {
    same_rows_same_fixes(all_trips[i], _rows, resent_trips[j], _resent_rows)
    same_fixes_same_measure(
      once,
      Trip { ..all_trips[i], region: region else all_trips[i].region },
      again,
      Trip { ..resent_trips[j], region: region else resent_trips[j].region },
      percent,
    )
  }

  (comparisons, resent_comparisons)
}

spec fn has_same_fixes(trip: Trip, other: Trip) -> Bool {
  trip.region == other.region
    and (every fix in trip.fixes() { other.fixes().has(fix) })
    and every fix in other.fixes() { trip.fixes().has(fix) }
}

spec fn are_measured_alike(once: Comparison, again: Comparison) -> Bool {
  once.region == again.region
    and once.new_bill.millimeters == again.new_bill.millimeters
    and identical(once.timeline, again.timeline)
}

proof fn same_rows_same_fixes(trip: Trip, rows: [Row], other: Trip, other_rows: [Row]) {
  require trips.is_gathered_from(trip, rows), trips.is_gathered_from(other, other_rows)
  require trip.id == other.id, are_among(rows, other_rows), are_among(other_rows, rows)
  claim has_same_fixes(trip, other)
}

proof fn same_fixes_same_measure(
  once: Comparison,
  trip: Trip,
  again: Comparison,
  other: Trip,
  percent: Percent,
) {
  require has_same_fixes(trip, other), once.region == again.region
  require comparison.is_measured(once, trip, percent), comparison.is_measured(again, other, percent)
  claim are_measured_alike(once, again)

  measurement.repeats_change_nothing(trip.fixes(), other.fixes(), trip.region.speed_limit)
}
