// Reads the seams from CSV. A row is a run of equal passes, and a later row with the same name adds
// more passes to that seam.
import csv
import system
import unicode
import ./geometry { Line, Point }
import ./job { Pass, Seam, Spacing, Window }
import ./table_text

// These ranges are far wider than any real weld needs. They keep the arithmetic finite.
type Coordinate = F64 where -1e6 <= it <= 1e6, "must be from -1000000 to 1000000"
type Speed = F64 where 1.0 <= it <= 1e5, "must be from 1 to 100000"
type HeatInput = F64 where 0.001 <= it <= 100.0, "must be from 0.001 to 100"
type Celsius = F64 where -273.0 <= it <= 1500.0, "must be from -273 to 1500"
type PassCount = Int where 1 <= it <= 1000

data Row {
  seam: Text,
  x1_mm: Coordinate,
  y1_mm: Coordinate,
  x2_mm: Coordinate,
  y2_mm: Coordinate,
  passes: PassCount,
  speed_mm_min: Speed,
  heat_kj_mm: HeatInput,
  min_c: Celsius,
  max_c: Celsius,
  check_mm: Spacing?,
}

Row is csv.Csv

pub type TableError =
  | no_seams
  | line_break(line: Int)
  | no_name(line: Int)
  | no_length(line: Int, seam: Text)
  | backward_window(line: Int, seam: Text)

pub TableError is Shown {
  fn text(self) -> LogLine {
    system.unquoted_line(match self {
      :no_seams => "the table has no seams"
      :line_break(line) => "line {line}: a cell has a line break"
      :no_name(line) => "line {line}: the seam has no name"
      :no_length(line, seam) => "line {line}: seam \"{seam}\" starts and ends at the same point"
      :backward_window(line, seam) => "line {line}: seam \"{seam}\" has min_c above max_c"
    })
  }
}

// An arc's time that's this near a whole second is that second, so that rounded coordinates don't
// add one. The second term covers the floats' own rounding, for a time that's exactly a millionth
// off.
const seconds_tolerance = 1e-6 + 1e-10

fn travel_seconds(line: Line, speed: Speed) -> F64 {
  seconds = 60.0 * line.length() / speed
  whole = seconds.round()
  if whole >= 1.0 and (seconds - whole).abs() <= seconds_tolerance { whole } else { seconds }
}

// So many equal passes of the seam with this name.
data Run { seam: Text, count: PassCount, pass: Pass }

fn Row.run(self, line_number: Int, default_spacing: Spacing) -> Run {
  line = Line { from: Point { x: @x1_mm, y: @y1_mm }, to: Point { x: @x2_mm, y: @y2_mm } }
  if unicode.name_key(@seam).is_empty() { fail TableError.no_name(line_number) }
  if line.length() == 0.0 { fail TableError.no_length(line_number, @seam) }
  if @min_c > @max_c { fail TableError.backward_window(line_number, @seam) }

  pass = Pass {
    line,
    seconds: travel_seconds(line, @speed_mm_min),
    watts: 1000.0 * @heat_kj_mm * @speed_mm_min / 60.0,
    window: Window { min: @min_c, max: @max_c },
    spacing: @check_mm else default_spacing,
  }

  Run { seam: @seam, count: @passes, pass }
}

fn seams_of(runs: [Run]) -> List<Seam> {
  var seams = Map<Text, Seam>()
  for run in runs {
    edit seam = seams.get_or_insert(unicode.name_key(run.seam), Seam { name: run.seam, passes: [] })
    seam.passes.grow_by(run.count, run.pass)
  }

  seams.values()
}

// The seams are in the order in which they're first named, and the columns as they're headed.
pub data Table { seams: List<Seam>, ignored_columns: List<Text> }

fn column_key(heading: Str) -> Text { heading.trim().lower_ascii() }

// The headings that have a name, but not one that's read.
fn unknown_headings(headings: [Text]) -> List<Text> {
  known = csv.column_names<Row>()
  headings
    .filter(heading => not heading.is_blank() and not known.has(column_key(heading)))
    .map(heading => "{heading.trim()}")
}

fn decode_row(reader: csv.Reader, header_line: Int) -> Row {
  reader.decode<Row>(csv.RecordOptions { trim_cells: true, allow_missing: ["check_mm"] }) catch e {
    fail if reader.names.has(e.column) { e } else { csv.RecordError { ..e, line: header_line } }
  }
}

// `default_spacing` is for the rows that give no check_mm.
pub fn parse(text: Str, default_spacing: Spacing = 0.0) -> Table {
  screened = table_text.screen(text)
  var reader = csv.named_reader(screened.text, ',')
  (header_line, ignored_columns) = (reader.line, unknown_headings(reader.names))
  reader.rename_columns(column_key)

  var runs = List<Run>()
  while reader.next() {
    runs.push(decode_row(reader, header_line).run(reader.line, default_spacing))
  }

  // This waits until the rows above have been read, since the earliest mistake is the one to tell.
  if screened.broken_line is some(line) { fail TableError.line_break(line) }
  if runs.is_empty() { fail TableError.no_seams }

  Table { seams: seams_of(runs), ignored_columns }
}
