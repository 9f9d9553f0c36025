import ./drafts { acacia_road }
import ./geometry { metre }
import ./shadow
import ./shapes { at, rectangle }

fn scale_for(width: Int, height: Int) -> Int {
  choose_scale(Bounds.around(rectangle(0, 0, width, height)))
}

test "the largest standard scale that fits is chosen" {
  expect scale_for(6, 8) == 50
  expect scale_for(24, 34) == 200
  expect scale_for(25, 34) == 250
  expect scale_for(24, 35) == 250
  expect scale_for(2000, 10) == 20_000
}

test "at 1:200, a metre is 5 mm, and up the plan is up the page" {
  frame = Frame.of(acacia_road().surveyed())
  expect frame == Frame { centre: at(10, 11), scale: 200 }
  expect frame.length(metre) == 5.0
  expect frame.shapes([rectangle(10, 11, 12, 12)]) == "M64 90L74 90L74 85L64 85Z"
}

test "a distant tower doesn't shrink the gardens to nothing" {
  shown = acacia_road().surveyed()
  tower = shadow.Building { footprint: rectangle(300, 0, 320, 20), eaves: 60_000 }
  expect Frame.of(Site { ..shown, buildings: shown.buildings + [tower] })
    == Frame { centre: at(10, 15), scale: 250 }
}

test "buildings and fences are all shown, if that's possible at 1:250" {
  shown = acacia_road().surveyed()
  shed = shadow.Building { footprint: rectangle(28, 0, 30, 2), eaves: 2000 }
  fence = shadow.Fence { line: [at(0, 0), at(30, 0)], height: 2000 }
  wider = Frame { centre: at(15, 11), scale: 250 }
  expect Frame.of(Site { ..shown, buildings: shown.buildings + [shed] }) == wider
  expect Frame.of(Site { ..shown, fences: shown.fences + [fence] }) == wider
}

test "a new fence is shown whole, however far it runs" {
  fence = shadow.Fence { line: [at(0, 0), at(100, 0)], height: 2000 }
  expect Frame.of(Site { ..acacia_road().surveyed(), new_fences: [fence] })
    == Frame { centre: at(50, 11), scale: 1000 }
}

test "whatever is demolished is shown whole, however far off it is" {
  shown = acacia_road().surveyed()
  tower = shadow.Building {
    footprint: rectangle(90, 0, 100, 20),
    eaves: 60_000,
    is_demolished: true,
  }

  fence = shadow.Fence { line: [at(0, 0), at(100, 0)], height: 2000, is_demolished: true }
  wider = Frame { centre: at(50, 11), scale: 1000 }
  expect Frame.of(Site { ..shown, buildings: shown.buildings + [tower] }) == wider
  expect Frame.of(Site { ..shown, fences: shown.fences + [fence] }) == wider
}
