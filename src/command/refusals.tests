// A mistake in the site file is refused and named, and nothing is made.
import server/scenarios { CommandResult, run_command }
import ../drafts {
  Building, Draft, Fence, Threshold, acacia_road, garage, garage_in_march, long_wall, number_12,
  rectangle, two_depths,
}
import ../main { with_tool }
import ./harness { run_text }

// The message that refuses a site file, which is the same with --out and without.
fn refusal(source: Str) -> Text {
  result = run_text(source)
  expect result == CommandResult { exit_code: 1, stderr: result.stderr }
  expect run_text(source, "--out study") == result

  // There isn't even an empty folder.
  expect run_command("study").stderr == "shadows: \"study\": no such file or folder\n"
  result.stderr
}

test "a number that's out of range is named" with scenarios {
  with_tool(() => {
    var site = long_wall()
    site.fences[0].height = -1
    expect refusal(site.text())
      == "shadows: fences[0].height must be above 0 and at most 1,000 metres\n"
  })
}

test "a syntax error is given by its line and column" with scenarios {
  with_tool(() => {
    source = """
      \{
        "title": "A long wall", "latitude": 51.5 "longitude": 0
      }
      """
    expect refusal(source)
      == "shadows: the site file must be JSON, but has a syntax error at line 2, column 44\n"
  })
}

test "a threshold that's written as a fraction is refused" with scenarios {
  with_tool(() => {
    (threshold, field) = each(
      (Threshold { percent_of_garden: 50, percent_of_former: 0.8 }, "percent_of_former"),
      (Threshold { percent_of_garden: 0.5, percent_of_former: 80 }, "percent_of_garden"),
      (Threshold { percent_of_former: 1 }, "percent_of_former"),
    )
    expect refusal(Draft { ..number_12(), threshold }.text())
      == "shadows: threshold.{field} must be a percentage (0, or 1.1 to 100), such as 80 for 0.8 times\n"
  })
}

test "a fraction with two decimal places is refused too" with scenarios {
  with_tool(() => {
    site = Draft { ..number_12(), threshold: Threshold { percent_of_former: 0.85 } }
    expect refusal(site.text()).starts_with("shadows: threshold.percent_of_former ")
  })
}

test "one ridge can't roof an L-shaped building" with scenarios {
  with_tool(() => {
    building = Building {
      footprint: [(0, -6), (6, -6), (6, -3), (3, -3), (3, 0), (0, 0)],
      eaves: 2.4,
      ridge: 4,
      ridge_line: [(1.5, -6), (1.5, 0)],
    }

    expect refusal(Draft { ..two_depths(), extension: [building] }.text())
      == "shadows: extension[0].footprint has an inward corner, so one ridge can't roof it; enter each wing as a building\n"
  })
}

test "a proposed building or fence can't be demolished" with scenarios {
  with_tool(() => {
    var building = long_wall()
    building.extension[0].demolish = true
    expect refusal(building.text()).starts_with("shadows: extension[0].demolish ")

    new_fence = Fence { line: [(-20, 0), (20, 0)], height: 1.2, demolish: true }
    fence = Draft { ..long_wall(), fences: [], new_fences: [new_fence] }
    expect refusal(fence.text()).starts_with("shadows: new_fences[0].demolish ")
  })
}

test "whole_percentages is refused unless it's true or false" with scenarios {
  with_tool(() => {
    source = garage().text().trim_suffix("}") + `, "whole_percentages": "yes" }`
    expect refusal(source).starts_with("shadows: whole_percentages ")
  })
}

test "a site with mixed origins is refused" with scenarios {
  with_tool(() => {
    houses_on_grid = Draft {
      ..acacia_road(),
      buildings: acacia_road().moved(470_000, 173_000).buildings,
    }

    // The first garden's first corner is at [0, 8].
    var far_fence = garage_in_march()
    far_fence.fences.push(Fence { line: [(0, -9000), (0, -9992.001)], height: 1 })

    (site, entry) = each((houses_on_grid, "buildings[0]"), (far_fence, "fences[1]"))
    expect refusal(site.text())
      == "shadows: {entry} has a point over 10,000 metres in x or y from the first garden's first corner; measure everything from one origin\n"
  })
}

test "a garden's repeated name is refused before mixed origins are" with scenarios {
  with_tool(() => {
    var site = two_depths()
    for edit garden in site.gardens { garden.name = "Lawn" }
    site.buildings = [
      Building { footprint: rectangle(470_000, 173_000, 470_006, 173_008), eaves: 5 },
    ]
    expect refusal(site.text()) == "shadows: gardens[1].name is used twice\n"
  })
}
