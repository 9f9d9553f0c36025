// A garden is flagged only against the threshold that the officer supplied.
import server/scenarios
import ../drafts { Draft, Threshold, long_wall, number_12, two_depths }
import ../main { with_tool }
import ./harness { printed_tables, run }

test "the flag follows the officer's threshold" with scenarios {
  with_tool(() => {
    // The lawn keeps 33.33% of the garden sunny, which is 44.44% of its former sunny area.
    (threshold, result) = each(
      (Threshold { percent_of_garden: 33.4 }, "FLAGGED"),
      (Threshold { percent_of_garden: 33.3 }, "not flagged"),
      (Threshold { percent_of_former: 44.5 }, "FLAGGED"),
      (Threshold { percent_of_former: 44.4 }, "not flagged"),
    )
    expect run(Draft { ..long_wall(), threshold }).stdout.ends_with("  {result}\n")
  })
}

test "a garden that's exactly on the threshold isn't flagged" with scenarios {
  with_tool(() => {
    expect printed_tables(two_depths()) == """
      20 March 2027
                   Area      All  Still  Already   Newly  % sunny  % sunny    % of  Mean h  Mean h
      Garden         m²  squares  sunny   shaded  shaded   before    after  former  before   after  Result
      Half        32.00      128     64        0      64    100.0     50.0    50.0     5.0     2.5  not flagged
      Under half  30.00      120     56        0      64    100.0     46.6    46.6     5.0     2.3  FLAGGED
      """
  })
}

test "without a threshold, no garden is judged" with scenarios {
  with_tool(() => {
    summary = run(Draft { ..long_wall(), threshold: none }).stdout
    expect summary.contains("No threshold was supplied") and summary.ends_with("  no threshold\n")
  })
}

test "thresholds of 0 and 1.1 are percentages" with scenarios {
  with_tool(() => {
    threshold = each(Threshold { percent_of_former: 1.1 }, Threshold { percent_of_garden: 0 })
    expect printed_tables(Draft { ..number_12(), threshold }) == """
      21 March 2027
               Area      All  Still  Already   Newly  % sunny  % sunny    % of  Mean h  Mean h
      Garden     m²  squares  sunny   shaded  shaded   before    after  former  before   after  Result
      No. 12  36.00      144     24        0     120    100.0     16.6    16.6     9.8     2.0  not flagged
      """
  })
}
