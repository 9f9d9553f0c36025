import time

const greenwich = Place { latitude: 51.4769, longitude: 0.0 }

fn seen_from(place: Place, timestamp: Str) -> Position {
  position(place, time.parse(timestamp) else panic("that's a timestamp"))
}

// From Reda and Andreas, "Solar Position Algorithm for Solar Radiation Applications". Their zenith
// angle of 50.112 includes 0.016 of refraction.
test "agrees with NREL's worked example" {
  sun = seen_from(Place { latitude: 39.742476, longitude: -105.1786 }, "2003-10-17T12:30:30-07:00")
  expect (sun.altitude - 39.872).abs() < 0.02
  expect (sun.azimuth - 194.340).abs() < 0.02
}

test "at the solstices, the noon sun is the earth's tilt from the equator" {
  expect (seen_from(greenwich, "2027-06-21T12:02:00Z").altitude - (38.523 + 23.436)).abs() < 0.02
  expect (seen_from(greenwich, "2027-12-22T11:58:00Z").altitude - (38.523 - 23.436)).abs() < 0.02
}

test "the sun is due south 16 minutes early in November, and 14 late in February" {
  sun = seen_from(greenwich, each("2027-11-03T11:43:33Z", "2027-02-11T12:14:12Z"))
  expect (sun.azimuth - 180.0).abs() < 0.05
}

test "at the equinox it rises in the east and sets in the west" {
  morning = seen_from(greenwich, "2027-03-20T06:08:00Z")
  evening = seen_from(greenwich, "2027-03-20T18:07:00Z")
  expect morning.altitude.abs() < 0.3 and (morning.azimuth - 90.0).abs() < 0.3
  expect evening.altitude.abs() < 0.3 and (evening.azimuth - 270.0).abs() < 0.3
}

// The sun by another route: Meeus's longer series, and the equation of time in place of sidereal
// time, as in NOAA's calculator.
fn by_equation_of_time(place: Place, moment: Moment) -> Position {
  centuries = (F64(moment.seconds()) / 86_400.0 + 2_440_587.5 - 2_451_545.0) / 36_525.0
  mean = (280.46646 + centuries * (36_000.76983 + centuries * 0.0003032)).to_radians()
  anomaly = (357.52911 + centuries * (35_999.05029 - centuries * 0.0001537)).to_radians()
  eccentricity = 0.016708634 - centuries * 0.000042037
  node = (125.04 - 1934.136 * centuries).to_radians()
  centre = (1.914602 - centuries * 0.004817) * anomaly.sin()
    + (0.019993 - centuries * 0.000101) * (2.0 * anomaly).sin()
    + 0.000289 * (3.0 * anomaly).sin()
  apparent = mean + (centre - 0.00569 - 0.00478 * node.sin()).to_radians()
  tilt = (23.439291 - centuries * 0.0130042 + 0.00256 * node.cos()).to_radians()
  declination = (tilt.sin() * apparent.sin()).asin()

  y = (tilt / 2.0).tan().powi(2)
  ahead = y * (2.0 * mean).sin()
    - 2.0 * eccentricity * anomaly.sin()
    + 4.0 * eccentricity * y * anomaly.sin() * (2.0 * mean).cos()
    - 0.5 * y * y * (4.0 * mean).sin()
    - 1.25 * eccentricity * eccentricity * (2.0 * anomaly).sin()
  hour_angle =
    (F64(moment.seconds().floor_mod(86_400)) / 240.0 + place.longitude - 180.0).to_radians() + ahead

  latitude = place.latitude.to_radians()
  height =
    latitude.sin() * declination.sin() + latitude.cos() * declination.cos() * hour_angle.cos()
  south = hour_angle.cos() * latitude.sin() - declination.tan() * latitude.cos()
  Position {
    altitude: height.asin().to_degrees(),
    azimuth: 180.0 + hour_angle.sin().atan2(south).to_degrees(),
  }
}

// The corners of the area in which a site may be.
const corners = [
  Place { latitude: 49.0, longitude: -9.0 },
  Place { latitude: 49.0, longitude: 2.0 },
  Place { latitude: 61.0, longitude: -9.0 },
  Place { latitude: 61.0, longitude: 2.0 },
]

fn new_year(year: Int) -> Moment {
  time.parse("{year}-01-01T00:00:00Z") else panic("that's a timestamp")
}

test "agrees with a second method, all over the UK from 1900 to 2100" {
  // The step is no whole number of hours or days, so it visits every season at every time of day.
  for seconds in new_year(1900).seconds()..new_year(2101).seconds() by 1_000_003 {
    moment = Moment.from_seconds(seconds)
    for place in corners {
      sun = position(place, moment)
      other = by_equation_of_time(place, moment)
      apart = (sun.azimuth - other.azimuth).to_radians() / 2.0
      expect (sun.altitude - other.altitude).abs() < 0.02
      expect (2.0 * apart.sin() * other.altitude.to_radians().cos()).to_degrees().abs() < 0.02
    }
  }
}

// A study samples a date from midnight to midnight in UTC.
test "it's always dark at midnight UTC" {
  for day in 0..365 {
    expect corners.all(place => position(place, new_year(2027) + 24h * day).altitude < 0.0)
  }
}
