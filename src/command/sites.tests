// Each kind of site that the README describes is accepted and studied.
import server/scenarios
import ../drafts { Building, Draft, Fence, Garden, Threshold, garage_in_march, rectangle }
import ../main { with_tool }
import ./harness { printed_tables }

test "a site that's wholly on the National Grid may reach 10,000 m each way" with scenarios {
  with_tool(() => {
    // The first garden's first corner is at [0, 8].
    var site = garage_in_march()
    site.fences.push(Fence { line: [(10_000, -9000), (10_000, -9992)], height: 1 })
    expect printed_tables(site.moved(470_000, 173_000)) == """
      21 March 2027
                     Area      All  Still  Already   Newly  Newly  % sunny  % sunny    % of  Mean h  Mean h
      Garden           m²  squares  sunny   shaded  shaded  sunny   before    after  former  before   after  Result
      No. 12        66.00      264    111      123      30     17     53.4     48.4    90.7     2.0     2.4  not flagged
      No. 12 patio  30.00      120     39       53      28      0     55.8     32.5    58.2     1.6     1.5  FLAGGED
      """
  })
}

test "a site can leave out every field that has a default" with scenarios {
  with_tool(() => {
    site = Draft {
      latitude: 52,
      longitude: -2,
      dates: ["2027-03-21"],
      sun_hours: 6,
      extension: [Building { footprint: rectangle(0, -3, 4, 0), eaves: 2.5 }],
      gardens: [Garden { name: "Bed", outline: rectangle(3, 1, 4, 2) }],
    }

    expect printed_tables(site) == """
      21 March 2027
              Area      All  Still  Already   Newly  % sunny  % sunny    % of  Mean h  Mean h
      Garden    m²  squares  sunny   shaded  shaded   before    after  former  before   after  Result
      Bed     1.00      100     89        0      11    100.0     89.0    89.0    12.0     6.9  no threshold
      """
  })
}

test "a site can have a lean-to, a pyramid roof and L-shaped outlines" with scenarios {
  with_tool(() => {
    house = Building {
      name: "House",
      footprint: [(-1, -8), (12, -8), (12, -3), (4, -3), (4, -1), (-1, -1)],
      eaves: 4,
    }

    lean_to = Building {
      footprint: rectangle(4, -3, 9, 0),
      eaves: 2.4,
      ridge: 4.5,
      ridge_line: [(4, 0), (4, -3)],
    }

    summerhouse = Building {
      footprint: rectangle(6.5, 3, 9.5, 6),
      eaves: 2.2,
      ridge: 4,
      ridge_line: [(8, 4.5), (8, 4.5)],
    }

    // Its outline runs clockwise, and repeats its first corner.
    garden = Garden {
      name: "No. 3",
      outline: [(0, 0), (0, 8), (4, 8), (4, 6), (6, 6), (6, 0), (0, 0)],
    }

    site = Draft {
      title: "A lean-to and a summerhouse",
      latitude: 53.48,
      longitude: -2.24,
      north: -20,
      dates: ["2027-06-21", "2027-03-21"],
      sun_hours: 5.5,
      threshold: Threshold { percent_of_former: 80 },
      lowest_sun: 10,
      square: 0.5,
      step_minutes: 15,
      buildings: [house],
      extension: [lean_to, summerhouse],
      gardens: [garden],
    }

    expect printed_tables(site) == """
      21 June 2027
               Area      All  Still  Already   Newly  % sunny  % sunny    % of  Mean h  Mean h
      Garden     m²  squares  sunny   shaded  shaded   before    after  former  before   after  Result
      No. 3   44.00      176    163        0      13    100.0     92.6    92.6    13.1    11.1  not flagged

      21 March 2027
               Area      All  Still  Already   Newly  % sunny  % sunny    % of  Mean h  Mean h
      Garden     m²  squares  sunny   shaded  shaded   before    after  former  before   after  Result
      No. 3   44.00      176     54       55      67     68.7     30.6    44.6     6.7     4.3  FLAGGED
      """
  })
}
