import ./shapes { at, outline, rectangle }

const due_north = Reach { x: 0, y: 1000 }

fn reach(altitude: F64, azimuth: F64, north: F64 = 0.0) -> Reach {
  Reach.of(sun.Position { altitude, azimuth }, north)
}

test "shadows point away from the sun, and grow as it sinks" {
  expect reach(45.0, 180.0) == due_north
  expect reach(45.0, 90.0) == Reach { x: -1000, y: 0 }
  expect reach(30.0, 270.0) == Reach { x: 1732, y: 0 }
  expect reach(sunrise_altitude, 180.0) == Reach { x: 0, y: 212_205 }
}

test "if north is to the right of the plan, so are noon shadows" {
  expect reach(45.0, 180.0, north: 90.0) == Reach { x: 1000, y: 0 }
}

test "a fence casts a strip, except where it's edge-on" {
  fence = Fence { line: [at(0, 0), at(5, 0), at(5, 9)], height: 2000 }
  expect cast([], [fence], due_north) == [rectangle(0, 0, 5, 2)]
}

test "a gable casts a point" {
  ridge = Ridge { from: at(3, 0), to: at(3, 8), height: 7000 }
  house = Building { footprint: rectangle(0, 0, 6, 8), eaves: 5000, ridge }
  expect cast([house], [], due_north) == [outline([(0, 0), (6, 0), (6, 13), (3, 15), (0, 13)])]
}

test "a ridge only shows when the sun is lower than the roof's pitch" {
  ridge = Ridge { from: at(0, 4), to: at(6, 4), height: 8000 }
  house = Building { footprint: rectangle(0, 0, 6, 8), eaves: 5000, ridge }
  expect cast([house], [], due_north) == [rectangle(0, 0, 6, 13)]
  expect cast([house], [], Reach { x: 0, y: 2000 }) == [rectangle(0, 0, 6, 20)]
}

test "a flat roof shades its own ground, and what's behind each wall" {
  footprint = outline([(0, 0), (4, 0), (4, 2), (2, 2), (2, 6), (0, 6)])
  expect cast([Building { footprint, eaves: 1000 }], [], due_north)
    == [footprint, rectangle(0, 0, 4, 1), rectangle(2, 2, 4, 3), rectangle(0, 6, 2, 7)]
}

test "a shadow's polygons are anticlockwise, even if the footprint isn't" {
  footprint = outline([(0, 0), (0, 6), (2, 6), (2, 2), (4, 2), (4, 0)])
  for polygon in cast([Building { footprint, eaves: 1000 }], [], due_north) {
    expect geometry.anticlockwise(polygon) == polygon
  }
}
