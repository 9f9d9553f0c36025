// Each kind of site that the README describes is accepted and studied.
import server/scenarios
import ../drafts { Fence, garage_in_march }
import ../main { with_tool }
import ./harness { printed_tables }

test "a site that's wholly on the National Grid may reach 10,000 m each way" with scenarios {
  with_tool(() => {
    // The first garden's first corner is at [0, 8].
    var site = garage_in_march()
    site.fences.push(Fence { line: [(10_000, -9000), (10_000, -9992)], height: 1 })
    expect printed_tables(site.moved(470_000, 173_000)) == """
      21 March 2027
                     Area      All  Still  Already   Newly  Newly  % sunny  % sunny    % of  Mean h  Mean h
      Garden           m²  squares  sunny   shaded  shaded  sunny   before    after  former  before   after  Result
      No. 12        66.00      264    111      123      30     17     53.4     48.4    90.7     2.0     2.4  not flagged
      No. 12 patio  30.00      120     39       53      28      0     55.8     32.5    58.2     1.6     1.5  FLAGGED
      """
  })
}
