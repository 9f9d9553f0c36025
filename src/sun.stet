// Where the sun is, by the Astronomical Almanac's short formulas. They're good to a few hundredths
// of a degree from 1900 to 2100, and leave out refraction.

// In degrees. North and east are positive.
pub data Place { latitude: F64, longitude: F64 }

// In degrees. The altitude is above the horizon, and the azimuth is clockwise from true north.
pub data Position { altitude: F64, azimuth: F64 }

// Noon UTC on 1 January 2000, from which the formulas count.
const epoch_seconds = 946_728_000

pub fn position(place: Place, moment: Moment) -> Position {
  days = F64(moment.seconds() - epoch_seconds) / 86_400.0

  // Where the sun is among the stars.
  anomaly = (357.528 + 0.9856003 * days).to_radians()
  mean_longitude = 280.460 + 0.9856474 * days
  longitude = (mean_longitude + 1.915 * anomaly.sin() + 0.020 * (2.0 * anomaly).sin()).to_radians()
  tilt = (23.439 - 0.0000004 * days).to_radians()
  right_ascension = (tilt.cos() * longitude.sin()).atan2(longitude.cos())
  declination = (tilt.sin() * longitude.sin()).asin()

  // How the earth has turned beneath it.
  sidereal_time = (280.46061837 + 360.98564736629 * days + place.longitude).to_radians()
  hour_angle = sidereal_time - right_ascension
  latitude = place.latitude.to_radians()

  toward_meridian = declination.cos() * hour_angle.cos()
  east = -declination.cos() * hour_angle.sin()
  north = latitude.cos() * declination.sin() - latitude.sin() * toward_meridian
  up = latitude.sin() * declination.sin() + latitude.cos() * toward_meridian
  Position {
    altitude: up.atan2(east.hypot(north)).to_degrees(),
    azimuth: 180.0 + (-east).atan2(-north).to_degrees(),
  }
}
