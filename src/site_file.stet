// Reads the officer's site file, and refuses one with a mistake in it.
import format
import json { Json }
import time
import ./origins
import ./shadow { Building, Fence }
import ./site { Hours, Site, SquareSide, Step }
import ./sun
import ./survey { BuildingEntry, FenceEntry, GardenEntry, Mistake, Name }
import ./threshold { Threshold }

// Times are on the UK's clocks, so the site has to be there. This also catches swapped coordinates.
type Latitude = F64 where 49.0 <= it <= 61.0, "must be in the UK, from 49 to 61"
type Longitude = F64 where -9.0 <= it <= 2.0, "must be in the UK, from -9 to 2 (west is negative)"

type Bearing = F64 where -360.0 <= it <= 360.0, "must be from -360 to 360 degrees"
type Altitude = F64 where 0.0 <= it <= 90.0, "must be from 0 to 90 degrees"

// Only what stands today can be demolished, so no other entry has this field.
data Standing<T> { entry: format.Flat<T>, demolish: Bool = false }

data SiteFile {
  title: Name = "Extension shadow comparison",
  latitude: Latitude,
  longitude: Longitude,
  north: Bearing = 0.0,
  dates: List<time.Date>,
  sun_hours: Hours,
  threshold: Threshold? = none,
  lowest_sun: Altitude = 0.0,
  square: SquareSide = 0.1,
  step_minutes: Step = 1,
  whole_percentages: Bool = false,
  buildings: List<Standing<BuildingEntry>> = [],
  extension: List<BuildingEntry>,
  fences: List<Standing<FenceEntry>> = [],
  new_fences: List<FenceEntry> = [],
  gardens: List<GardenEntry>,
}

Standing<T: Json> is Json
SiteFile is Json

pub fn read(source: [u8]) -> Site {
  // The threshold, the hours and the dates are the officer's own. None is made up or dropped.
  claim if succeeds {
    any json.decode_strict<SiteFile> returned file {
      result.threshold == file.threshold
        and result.sun_hours == file.sun_hours
        and result.dates == file.dates
    }
  }

  // Just what she marked is demolished.
  claim if succeeds {
    any json.decode_strict<SiteFile> returned file {
      result.buildings.size == file.buildings.size
        and result.fences.size == file.fences.size
        and (every i, entry in file.buildings {
          result.buildings[i].is_demolished == entry.demolish
        })
        and (every i, entry in file.fences { result.fences[i].is_demolished == entry.demolish })
    }
  }

  // Nothing is so far off that it must have been measured from another origin.
  claim if succeeds { origins.has_one_origin(result) }

  file = json.decode_strict<SiteFile>(source, accepts_non_finite: false) catch e {
    fail Mistake { place: e.path, reason: "{e.reason}" }
  }

  check_dates(file.dates)
  if file.extension.is_empty() {
    fail Mistake { place: "extension", reason: "needs a building" }
  }

  site = Site {
    title: file.title,
    place: sun.Place { latitude: file.latitude, longitude: file.longitude },
    north: file.north,
    dates: file.dates,
    sun_hours: file.sun_hours,
    threshold: file.threshold,
    lowest_sun: file.lowest_sun,
    square: file.square,
    step_minutes: file.step_minutes,
    whole_percentages: file.whole_percentages,
    buildings: read_list(file.buildings, "buildings", standing_building),
    extension: read_list(file.extension, "extension", survey.building),
    fences: read_list(file.fences, "fences", standing_fence),
    new_fences: read_list(file.new_fences, "new_fences", survey.fence),
    gardens: survey.gardens(file.gardens, file.square),
  }

  // This comes last, so that a mistake within an entry is the one that's named.
  origins.check(site)
  site
}

fn place_in(list: Str, index: Int) -> Text { "{list}[{index}]" }

fn check_dates(dates: [time.Date]) {
  if dates.is_empty() { fail Mistake { place: "dates", reason: "needs a date" } }
  for i, date in dates {
    place = place_in("dates", i)

    // The formulas for the sun's position drift outside these years.
    if not (1900 <= date.year <= 2100) {
      fail Mistake { place, reason: "must be from 1900 to 2100" }
    }

    if dates[..i].has(date) { fail Mistake { place, reason: "is listed twice" } }
  }
}

// Reads each entry of the list that has this name. `read_entry` is told the entry's place.
fn read_list<Entry, T: Owned>(
  entries: [Entry],
  name: Str,
  read_entry: fn(Entry, Str) -> T fails Mistake,
) -> List<T> {
  claim if succeeds {
    result.size == entries.size
      and every i, entry in entries { identical(result[i], read_entry(entry, place_in(name, i))) }
  }

  List.filled_by(entries.size, i => read_entry(entries[i], place_in(name, i)))
}

fn standing_building(standing: Standing<BuildingEntry>, place: Str) -> Building {
  claim if succeeds { result.is_demolished == standing.demolish }

  Building { ..survey.building(standing.entry.value, place), is_demolished: standing.demolish }
}

fn standing_fence(standing: Standing<FenceEntry>, place: Str) -> Fence {
  claim if succeeds { result.is_demolished == standing.demolish }

  Fence { ..survey.fence(standing.entry.value, place), is_demolished: standing.demolish }
}
