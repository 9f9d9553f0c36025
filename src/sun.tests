import time

const greenwich = Place { latitude: 51.4769, longitude: 0.0 }

fn seen_from(place: Place, timestamp: Str) -> Position {
  position(place, time.parse(timestamp) else panic("that's a timestamp"))
}

// From Reda and Andreas, "Solar Position Algorithm for Solar Radiation Applications". Their zenith
// angle of 50.112 includes 0.016 of refraction.
test "agrees with NREL's worked example" {
  sun = seen_from(Place { latitude: 39.742476, longitude: -105.1786 }, "2003-10-17T12:30:30-07:00")
  expect (sun.altitude - 39.872).abs() < 0.02
  expect (sun.azimuth - 194.340).abs() < 0.02
}

test "at the solstices, the noon sun is the earth's tilt from the equator" {
  expect (seen_from(greenwich, "2027-06-21T12:02:00Z").altitude - (38.523 + 23.436)).abs() < 0.02
  expect (seen_from(greenwich, "2027-12-22T11:58:00Z").altitude - (38.523 - 23.436)).abs() < 0.02
}

test "the sun is due south 16 minutes early in November, and 14 late in February" {
  sun = seen_from(greenwich, each("2027-11-03T11:43:33Z", "2027-02-11T12:14:12Z"))
  expect (sun.azimuth - 180.0).abs() < 0.05
}

test "at the equinox it rises in the east and sets in the west" {
  morning = seen_from(greenwich, "2027-03-20T06:08:00Z")
  evening = seen_from(greenwich, "2027-03-20T18:07:00Z")
  expect morning.altitude.abs() < 0.3 and (morning.azimuth - 90.0).abs() < 0.3
  expect evening.altitude.abs() < 0.3 and (evening.azimuth - 270.0).abs() < 0.3
}
