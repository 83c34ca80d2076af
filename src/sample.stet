// Makes up trips, each with one kind of fault in its records.
import math { tau }
import random { Rng }
import time
import ./fixes { Degrees, Fix }
import ./regions { Region }
import ./trips

pub type Fault = clean | spikes | tower | wait | tunnel | resent | delayed | wrong_date

// `meters` is how far the motorcycle really went.
pub data Ride { sent: List<Fix>, meters: F64 }

// Meters from the middle of the city.
data Place { east: F64, north: F64 }
data Reading { time: Moment, place: Place }

const departure = Moment.from_seconds(1_799_024_400)  // 4 January 2027, at 8:00 in Jakarta
const interval = 5s
const meters_per_degree = 111_195.08

table city_center(region: Region) -> (F64, F64) {
  :jakarta  => (-6.2000, 106.8167)
  :bandung  => (-6.9175, 107.6191)
  :surabaya => (-7.2575, 112.7521)
  :denpasar => (-8.6705, 115.2126)
  :makassar => (-5.1477, 119.4327)
}

pub fn header() -> Text { trips.columns.join(",") + "\n" }

// The CSV rows of one trip. Any 40 trips in a row have every fault in every region.
pub fn rows(seed: Int, index: Size) -> Text {
  region = Region.all[index % Region.all.size]
  fault = Fault.all[index % Fault.all.size]
  var rng = random.stream(seed, index), text = ""
  for fix in ride(edit rng, region, fault).sent {
    text.add(
      "{index + 1}-{fault},{region},{time.format(fix.time)},{fix.latitude},{fix.longitude}\n"
    )
  }

  text
}

// A ride of 12 to 25 minutes through a grid of streets. The fault begins near its middle.
pub fn ride(edit rng: Rng, region: Region, fault: Fault) -> Ride {
  count = rng.between(144, 300)
  middle = count / 2
  var readings = List<Reading>(), meters = 0.0
  var place = Place { east: 0.0, north: 0.0 }, heading = tau * rng.float()
  for i in 0..count {
    is_waiting = fault == :wait and middle <= i < middle + 60
    if i > 0 and not is_waiting {
      if rng.chance(0.08) {
        heading += if rng.chance(0.5) { tau / 4.0 } else { -tau / 4.0 }
      }

      step = (5.0 + 6.0 * rng.float()) * interval.float_seconds()
      place = place.moved(step, heading)
      meters += step
    }

    error = rng.float() * if is_waiting { 14.0 } else { 2.0 }
    readings.push(Reading {
      time: departure + interval * i,
      place: place.moved(error, tau * rng.float()),
    })
  }

  damage(edit readings, edit rng, fault, middle)
  Ride { sent: readings.map(reading => reading.to_fix(region)), meters }
}

fn damage(edit readings: List<Reading>, edit rng: Rng, fault: Fault, at: Int) {
  match fault {
    :clean | :wait => {}
    :spikes => for i in [at, at + 17, at + 18] {
      readings[i].place = across_town(edit rng, readings[i].place)
    }
    :tower => {
      tower = across_town(edit rng, readings[at].place)
      for i in at..at + 12 { readings[i].place = tower }
    }
    :tunnel => readings.remove_range(at, at + 10)
    :resent => readings.append(copy readings[at..at + 10])
    :delayed => {
      held = readings.remove(at)
      readings.insert(at + 20, held)
    }
    :wrong_date => readings.insert(0, Reading {
      time: departure - 24h,
      place: across_town(edit rng, readings[0].place),
    })
  }
}

fn across_town(edit rng: Rng, from: Place) -> Place {
  from.moved(2000.0 + 6000.0 * rng.float(), tau * rng.float())
}

fn Place.moved(self, meters: F64, heading: F64) -> Place {
  Place { east: @east + meters * heading.sin(), north: @north + meters * heading.cos() }
}

fn Reading.to_fix(self, region: Region) -> Fix {
  (latitude, longitude) = city_center(region)
  east = @place.east / latitude.to_radians().cos()
  Fix {
    time: @time,
    latitude: degrees(latitude + @place.north / meters_per_degree),
    longitude: degrees(longitude + east / meters_per_degree),
  }
}

fn degrees(value: F64) -> Degrees {
  Degrees.from_float(value, :half_even) else panic("a ride stays near its city")
}
