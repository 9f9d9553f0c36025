// Reads the summary and the CSV files back, for tests. It shares no code with what writes them.
import csv

pub data Table { headings: List<Text>, rows: List<List<Text>> }

// The first line holds the headings.
pub fn Table.of(lines: [List<Text>]) -> Table {
  Table { headings: lines[0], rows: copy lines[1..] }
}

// The headings, and each row, with a bar between the cells.
pub fn Table.heading_line(self) -> Text { @headings.join("|") }
pub fn Table.lines(self) -> List<Text> { @rows.map(row => row.join("|")) }

fn Table.position(self, heading: Str) -> Int {
  @headings.find_where(other => other == heading) else panic("there's no column {heading}")
}

pub fn Table.column(self, heading: Str) -> List<Text> { @rows.map(row => row[@position(heading)]) }

// A row's cells to the right of its garden's name.
pub fn Table.figures(self, row: Int) -> List<Text> {
  name = @headings.find_where(heading => heading.lower_ascii() == "garden")
    else panic("the gardens have a column")
  copy @rows[row][name + 1..]
}

pub fn csv_table(file: Str) -> Table { Table.of(csv.rows(file, ',')) }

// Columns are at least two spaces apart.
fn cells(line: Str) -> List<Text> {
  line.split_text("  ").map(cell => Text(cell.trim())).filter(cell => cell != "")
}

// A summary's tables, by their dates as they're printed. A blank line comes before each.
pub fn summary_tables(summary: Str) -> Map<Text, Table> {
  var tables = Map<Text, Table>()
  for block in summary.split_text("\n\n").list()[1..] {
    lines = block.lines()
    [date, upper, lower, ..] = lines else panic("a table has a date and two lines of headings")

    // The first and last columns have nothing on the upper line.
    var headings = cells(lower)
    for i, start in cells(upper) { headings[i + 1] = "{start} {headings[i + 1]}" }
    expect not tables.has(date)
    tables[date] = Table { headings, rows: lines[3..].map(row => cells(row)) }
  }

  tables
}
