// Site files for tests, as records whose fields a test can change by name. They have none of the
// program's types or limits, so a draft can hold a mistake.
import json { Json }
import ./shapes
import ./site { Site }
import ./site_file

pub type Points = List<(F64, F64)>

pub data Building {
  name: Text = "",
  footprint: Points,
  eaves: F64,
  ridge: F64? = none,
  ridge_line: Points = [],
  demolish: Bool? = none,
}

pub data Fence { line: Points, height: F64, demolish: Bool? = none }
pub data Garden { name: Text, outline: Points }
pub data Threshold { percent_of_garden: F64? = none, percent_of_former: F64? = none }

// A field that has its default is left out of the file.
pub data Draft {
  title: Text? = none,
  latitude: F64,
  longitude: F64,
  north: F64? = none,
  dates: List<Text>,
  sun_hours: F64,
  threshold: Threshold? = none,
  lowest_sun: F64? = none,
  square: F64? = none,
  step_minutes: Int? = none,
  whole_percentages: Bool? = none,
  buildings: List<Building> = [],
  extension: List<Building>,
  fences: List<Fence> = [],
  new_fences: List<Fence> = [],
  gardens: List<Garden>,
}

Building is Json { omits_defaults = true }
Fence is Json
Garden is Json
Threshold is Json
Draft is Json { omits_defaults = true }

pub fn Draft.text(self) -> Text { json.encode(self) }

// The site as the program reads it.
pub fn Draft.surveyed(self) -> Site { site_file.read(@text()) }

fn parse(source: Str) -> Draft {
  json.decode_strict<Draft>(source) catch _ { panic("it has the form of a site file") }
}

pub fn Draft.moved(self, east: Int, north: Int) -> Draft {
  parse(shapes.moved(@text(), east, north))
}

pub fn rectangle(left: F64, bottom: F64, right: F64, top: F64) -> Points {
  [(left, bottom), (right, bottom), (right, top), (left, top)]
}

const acacia_road_file: Str = embed "../examples/acacia-road.json"
const garage_file: Str = embed "../examples/garage.json"

pub fn acacia_road() -> Draft { parse(acacia_road_file) }
pub fn garage() -> Draft { parse(garage_file) }
pub fn garage_in_march() -> Draft { Draft { ..garage(), dates: ["2027-03-21"] } }

// At the equinox, the fence shades the nearest 6 of the lawn's 24 rows, and the extension 16. The
// sun is high enough from 10:00 to 14:00.
pub fn long_wall() -> Draft {
  Draft {
    title: "A long wall",
    latitude: 51.5,
    longitude: 0,
    dates: ["2027-03-20"],
    sun_hours: 2,
    threshold: Threshold { percent_of_garden: 50 },
    lowest_sun: 30,
    square: 0.25,
    step_minutes: 60,
    extension: [Building { footprint: rectangle(-20, -3, 20, 0), eaves: 3.2 }],
    fences: [Fence { line: [(-20, 0), (20, 0)], height: 1.2 }],
    gardens: [Garden { name: "Lawn", outline: rectangle(0, 0, 6, 6) }],
  }
}

// The wall's lawn, a garden that's too far away to be harmed, and a bed that overlaps the lawn.
pub fn three_gardens() -> Draft {
  var draft = long_wall()
  draft.gardens.push(Garden { name: "Orchard", outline: rectangle(0, 9, 4, 12) })
  draft.gardens.push(Garden { name: "Bed", outline: rectangle(5, 0, 8, 3) })
  draft
}

// A garden in Reading, in March. The extension to its south leaves a sixth of its sunny area.
pub fn number_12() -> Draft {
  Draft {
    latitude: 51.45,
    longitude: -0.97,
    dates: ["2027-03-21"],
    sun_hours: 2,
    threshold: Threshold { percent_of_garden: 50, percent_of_former: 80 },
    lowest_sun: 10,
    square: 0.5,
    step_minutes: 10,
    extension: [Building { footprint: rectangle(-9, -4, 15, 0), eaves: 4 }],
    gardens: [Garden { name: "No. 12", outline: rectangle(0, 0, 6, 6) }],
  }
}

// At the equinox, a wall shades the nearest 4 m of two gardens. That's just half of the first.
pub fn two_depths() -> Draft {
  Draft {
    latitude: 51.5,
    longitude: 0,
    dates: ["2027-03-20"],
    sun_hours: 1,
    threshold: Threshold { percent_of_garden: 50 },
    lowest_sun: 30,
    square: 0.5,
    step_minutes: 60,
    extension: [Building { footprint: rectangle(-40, -3, 40, 0), eaves: 3.2 }],
    gardens: [
      Garden { name: "Half", outline: rectangle(0, 0, 4, 8) },
      Garden { name: "Under half", outline: rectangle(4, 0, 8, 7.5) },
    ],
  }
}

// A lawn that's 20 m square, which is drawn at 1:200. The sun is high enough only at noon.
pub fn open_lawn() -> Draft {
  Draft {
    latitude: 51.5,
    longitude: 0,
    dates: ["2027-03-20"],
    sun_hours: 1,
    lowest_sun: 38,
    square: 0.25,
    step_minutes: 60,
    extension: [Building { footprint: rectangle(0, 0, 2, 2), eaves: 3 }],
    gardens: [Garden { name: "Lawn", outline: rectangle(0, 0, 20, 20) }],
  }
}

// Overlapping shapes leave a hole in SVG if they run opposite ways round. So some of these outlines
// are clockwise, the patio is inside the lawn, and the extension's shadow overlaps the house's.
pub fn awkward() -> Draft {
  Draft {
    latitude: 54,
    longitude: -2,
    north: 20,
    dates: ["2027-04-10"],
    sun_hours: 6,
    lowest_sun: 15,
    square: 0.5,
    step_minutes: 60,
    buildings: [
      Building { footprint: [(0, -4), (0, 0), (5, 0), (5, -4)], eaves: 3.1, ridge: 5.3 },
      Building { footprint: [(9, 5), (9, 7), (11, 7), (11, 5)], eaves: 2.3 },
    ],
    extension: [
      Building { footprint: [(5, -3), (5, 0), (10, 0), (10, -1), (7, -1), (7, -3)], eaves: 4.7 },
      Building { footprint: rectangle(-2, 1, 0, 3), eaves: 2.9 },
    ],
    fences: [Fence { line: [(8, 0), (8, 8), (0, 8)], height: 1.7 }],
    gardens: [
      Garden { name: "Lawn", outline: rectangle(0, 0, 8, 8) },
      Garden { name: "Patio", outline: [(3, 0), (3, 4), (7, 4), (7, 0)] },
      Garden {
        name: "Yard",
        outline: [(8, 0), (8, 9), (12, 9), (12, 8), (9, 8), (9, 4), (12, 4), (12, 0)],
      },
    ],
  }
}

// The awkward site without its shed. The small extension replaces an outhouse, and a lower fence
// replaces the old one.
pub fn cleared() -> Draft {
  var draft = awkward()
  draft.buildings[1].name = "Shed"
  draft.buildings[1].demolish = true
  draft.buildings.push(Building { ..draft.extension[1], eaves: 2, ridge: 4.1, demolish: true })
  draft.fences[0].demolish = true
  draft.new_fences.push(Fence { line: [(8, 0), (8, 8)], height: 0.9 })
  draft
}
