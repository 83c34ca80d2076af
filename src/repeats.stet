// Proves that repeats, copies and the order of records change no distance, and that repeating a
// record never changes the new fare. The command doesn't use this module.
import ./blind { Pace }
import ./comparison { Comparison }
import ./copies
import ./fixes { Fix }
import ./legacy { Legacy }
import ./measurement { distinct_in_order, is_billed_alike, measure }
import ./regions { Region, SpeedLimit }
import ./settlement { distances_of }
import ./trips { Row, Trip }
import ./winding { Percent, distance_of }

// Only which fixes were sent matters, and not how often or in what order.
pub proof fn repeats_change_nothing(sent: [Fix], resent: [Fix], limit: SpeedLimit) {
  require not sent.is_empty(), not resent.is_empty()
  require every fix in sent { resent.has(fix) }
  require every fix in resent { sent.has(fix) }
  claim if measure(sent, limit) returns measured { identical(measure(resent, limit), measured) }

  same_members_sorted(distinct_in_order(sent), distinct_in_order(resent), (a, b) => a < b)
}

// These are the fixes that were sent and aren't copies, in any order and number.
spec fn are_originals_of(originals: [Fix], sent: [Fix]) -> Bool {
  every fix: Fix {
    originals.has(fix) == copies.originals(distinct_in_order(sent)).has(fix)
  }
}

// A trip is billed as it would be with its copies left out of the file.
pub proof fn copies_change_nothing(sent: [Fix], originals: [Fix], limit: SpeedLimit) {
  require not sent.is_empty(), not originals.is_empty()
  require are_originals_of(originals, sent)
  claim if measure(sent, limit) returns measured and measure(originals, limit) returns without {
    is_billed_alike(measured, without) and measured.originals == without.originals
  }

  fixes = distinct_in_order(sent)
  same_members_sorted(distinct_in_order(originals), copies.split(fixes).originals, (a, b) => a < b)
  copies.originals_have_no_copies(fixes)
}

// Only which fixes were sent matters, and not how often or in what order.
pub proof fn repeats_change_no_distance(
  sent: [Fix],
  resent: [Fix],
  limit: SpeedLimit,
  percent: Percent,
  pace: Pace,
) {
  require not sent.is_empty(), not resent.is_empty()
  require every fix in sent { resent.has(fix) }
  require every fix in resent { sent.has(fix) }
  claim if measure(sent, limit) returns measured {
    distances_of(measure(resent, limit), limit, percent, pace)
      == distances_of(measured, limit, percent, pace)
  }

  repeats_change_nothing(sent, resent, limit)
}

// A trip has the new, low and high distances that it would with its copies left out of the file.
pub proof fn copies_change_no_distance(
  sent: [Fix],
  originals: [Fix],
  limit: SpeedLimit,
  percent: Percent,
  pace: Pace,
) {
  require not sent.is_empty(), not originals.is_empty()
  require are_originals_of(originals, sent)
  claim if measure(sent, limit) returns measured and measure(originals, limit) returns without {
    distance_of(measured, limit, percent) == distance_of(without, limit, percent)
      and distances_of(measured, limit, percent, pace)
        == distances_of(without, limit, percent, pace)
  }

  copies_change_nothing(sent, originals, limit)
}

// Each good row has one among the others for the same trip, region, time and place, on any line.
spec fn are_among(rows: [Row], others: [Row]) -> Bool {
  every row in rows {
    if row.reading is :good(region, record) {
      any other in others {
        other.id == row.id
          and other.reading is :good(other_region, other_record)
          and other_region == region
          and other_record.fix == record.fix
      }
    }
  }
}

// The Go module has given one fare for each region and distance. Nothing can be proved of Go code.
spec fn are_tariffs_steady() -> Bool {
  every Legacy.fare(region, millimeters) returned rupiah {
    every Legacy.fare(other_region, other_millimeters) returned other_rupiah {
      if region == other_region and millimeters == other_millimeters { rupiah == other_rupiah }
    }
  }
}

// Returns the comparisons of two files, which have the same records in any order and number.
// Its claim reaches from a file's text to the rupiah. A lemma can't call the Go module, so this is
// a function that takes the command's steps.
pub fn compare_both(
  text: Str,
  resent: Str,
  region: Region?,
  percent: Percent,
) -> (List<Comparison>, List<Comparison>) {
  proved require trips.rows_of(text) returns rows
    and trips.rows_of(resent) returns resent_rows
    and are_among(rows, resent_rows)
    and are_among(resent_rows, rows)
  claim if succeeds and are_tariffs_steady() {
    every once in result.0 {
      every again in result.1 {
        if once.id == again.id {
          once.new_bill == again.new_bill and identical(once.timeline, again.timeline)
        }
      }
    }
  }

  // Only the proof uses these rows. Reading them here shows it that they can be read.
  (_rows, _resent_rows) = (trips.rows_of(text), trips.rows_of(resent))
  all_trips = trips.all_valid(trips.read(text, :fails_the_file))
  prove every trip in all_trips { is_gathered_from(trip, _rows) }
  resent_trips = trips.all_valid(trips.read(resent, :fails_the_file))
  prove every trip in resent_trips { is_gathered_from(trip, _resent_rows) }
  comparisons = comparison.compare_all(copy all_trips, region, percent)
  resent_comparisons = comparison.compare_all(copy resent_trips, region, percent)
  prove every i, once in comparisons {
    every j, again in resent_comparisons {
      if once.id == again.id { are_measured_alike(once, again) }
    }
  } by {
    same_rows_same_fixes(all_trips[i], _rows, resent_trips[j], _resent_rows)
    same_fixes_same_measure(
      once,
      Trip { ..all_trips[i], region: region else all_trips[i].region },
      again,
      Trip { ..resent_trips[j], region: region else resent_trips[j].region },
      percent,
    )
  }

  (comparisons, resent_comparisons)
}

spec fn is_gathered_from(trip: Trip, rows: [Row]) -> Bool {
  trips.is_entry_for(:valid(trip), trips.readings_for(trip.id, rows))
}

spec fn has_same_fixes(trip: Trip, other: Trip) -> Bool {
  trip.region == other.region
    and (every fix in trip.fixes() { other.fixes().has(fix) })
    and every fix in other.fixes() { trip.fixes().has(fix) }
}

spec fn are_measured_alike(once: Comparison, again: Comparison) -> Bool {
  once.region == again.region
    and once.new_bill.millimeters == again.new_bill.millimeters
    and identical(once.timeline, again.timeline)
}

proof fn same_rows_same_fixes(trip: Trip, rows: [Row], other: Trip, other_rows: [Row]) {
  require is_gathered_from(trip, rows), is_gathered_from(other, other_rows)
  require trip.id == other.id, are_among(rows, other_rows), are_among(other_rows, rows)
  claim has_same_fixes(trip, other)

  prove every at in 0..trip.records.size {
    trip.region == other.region and other.fixes().has(trip.records[at].fix)
  } by {
    record_is_in_both(trip, rows, other, other_rows, at)
  }

  // The same goes the other way.
  prove every at in 0..other.records.size { trip.fixes().has(other.records[at].fix) } by {
    record_is_in_both(other, other_rows, trip, rows, at)
  }
}

proof fn record_is_in_both(trip: Trip, rows: [Row], other: Trip, other_rows: [Row], at: Int) {
  require is_gathered_from(trip, rows), is_gathered_from(other, other_rows)
  require trip.id == other.id, are_among(rows, other_rows), 0 <= at < trip.records.size
  claim trip.region == other.region and other.fixes().has(trip.records[at].fix)

  prove any row in rows {
    row.id == trip.id and row.reading == :good(trip.region, trip.records[at])
  }

  prove any reading in trips.readings_for(other.id, other_rows) {
    reading is :good(region, record)
      and region == trip.region
      and record.fix == trip.records[at].fix
  }
}

proof fn same_fixes_same_measure(
  once: Comparison,
  trip: Trip,
  again: Comparison,
  other: Trip,
  percent: Percent,
) {
  require has_same_fixes(trip, other), once.region == again.region
  require comparison.is_measured(once, trip, percent), comparison.is_measured(again, other, percent)
  claim are_measured_alike(once, again)

  repeats_change_nothing(trip.fixes(), other.fixes(), trip.region.speed_limit)
}
