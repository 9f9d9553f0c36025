// A long title or name changes how a sheet is lettered, and no figure.
import server/scenarios
import ../drafts { Draft, garage_in_march, number_12, rectangle }
import ../main { with_tool }
import ../svg
import ./harness { march_rows, printed_tables, study }

test "a long title is whole on every sheet, and on one line in the table" with scenarios {
  with_tool(() => {
    title =
      "APPEAL APP/E0345/D/27/3312345: 14 ACACIA ROAD, READING. ERECTION OF A PART TWO-STOREY, "
        + "PART SINGLE-STOREY REAR EXTENSION WITH A PITCHED ROOF & TWO ROOFLIGHTS, ALTERATIONS TO "
        + "THE SIDE ELEVATION AND ASSOCIATED LANDSCAPING (AMENDED PLANS RECEIVED 4 JANUARY 2027)"
    site = Draft { ..number_12(), title }
    expect printed_tables(site) == """
      21 March 2027
               Area      All  Still  Already   Newly  % sunny  % sunny    % of  Mean h  Mean h
      Garden     m²  squares  sunny   shaded  shaded   before    after  former  before   after  Result
      No. 12  36.00      144     24        0     120    100.0     16.6    16.6     9.8     2.0  FLAGGED
      """

    files = study(site)
    sheets = files.keys().filter(name => name.ends_with(".svg"))
    expect sheets.size == 10 + 1
    for name in sheets {
      lines = svg.title_lines(files[name])
      expect lines.map(line => line.text).join(" ") == title.replace("&", "&amp;")
      for line in lines { expect line.extent(:capitals).right <= 420.0 - 12.0 }
    }
  })
}

test "a name that's too long for the extension is left off, and changes no figure" with scenarios {
  with_tool(() => {
    var site = garage_in_march()
    site.extension[0].name = "PROPOSED GARDEN ROOM"
    site.extension[0].footprint = rectangle(6.2, 8, 14.2, 12.5)
    files = study(site)
    expect march_rows(files) == [
      "No. 12|66.00|264|111|123|30|17|53.4|48.4|90.7|2.0|2.4|not flagged",
      "No. 12 patio|30.00|120|39|53|28|0|55.8|32.5|58.2|1.6|1.5|FLAGGED",
    ]
    expect not files["2027-03-21-1000.svg"].contains("PROPOSED GARDEN ROOM")
  })
}
