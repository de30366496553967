import ./fixtures { checked_table_of, table_of, wider_table_of }

fn complaint(rows: [Str]) -> Text {
  _ = parse(table_of(rows)) catch e { return "{e}" }
  "accepted"
}

test "a row becomes passes with a duration and a power" {
  pass = Pass {
    line: Line { from: Point { x: 10.0, y: -20.0 }, to: Point { x: 190.0, y: 220.0 } },
    seconds: 90.0,
    watts: 5000.0,
    window: Window { min: 100.0, max: 250.0 },
  }

  expect parse(table_of(["web,10,-20,190,220,2,200,1.5,100,250"])).seams
    == [Seam { name: "web", passes: [pass, pass] }]
}

test "rows with one name make one seam, in the order of the rows" {
  seams = parse(table_of([
    "Web,0,0,100,0,1,100,1,0,250",
    "chord,0,50,100,50,1,300,1,0,250",
    ",,,,,,,,,",
    `"","","","","","","","","",""`,
    " web ,100,0,0,0,2,200,1,0,250",
  ])).seams
  expect seams.map(seam => seam.name) == ["Web", "chord"]
  expect seams[0].passes.map(pass => pass.seconds) == [60.0, 30.0, 30.0]
}

test "a spreadsheet's export may reorder, capitalize and add columns" {
  exported = "\u{feff}Max_C, min_c,note,seam,x1_mm,y1_mm,x2_mm,y2_mm,passes,speed_mm_min,heat_kJ_mm"
    + "\r\n250,0,root,a,0,0,100,0,1,100,1\r\n"
  expect parse(exported)
    == Table { ..parse(table_of(["a,0,0,100,0,1,100,1,0,250"])), ignored_columns: ["note"] }
}

test "an empty row above the header is ignored" {
  table = table_of(["a,0,0,100,0,1,100,1,0,250"])
  expect parse("\u{feff},,,,,,,,,\r\n{table}") == parse(table)
}

test "a row of quoted empty cells is only ignored if it has one for each column" {
  (row, count) = ("a,0,0,100,0,1,100,1,0,250", each(9, 10, 11))
  expect complaint([List.filled(count, `""`).join(","), row])
    == if count == 10 {
      "accepted"
    } else {
      "a row has a different number of cells than the header, on line 2"
    }
}

table EmptyRow | text: Str {
  bare         | ""
  spaces       | " \t "
  few_cells    | ", ,"
  every_cell   | ",,,,,,,,,"
  more_cells   | ",,,,,,,,,,,"
}

test "empty rows change nothing but the line numbers, wherever they are" (
  empty_rows: List<(u8, EmptyRow)>,
  has_cr: Bool,
) {
  table = table_of(["a,0,0,100,0,1,100,1,0,250", "b,0,50,100,50,2,300,1,0,250"])
  var lines = table.lines().map(line => "{line}")
  for (place, row) in empty_rows { lines.insert(Int(place) % (lines.size + 1), "{row.text}") }

  ending = if has_cr { "\r\n" } else { "\n" }
  expect parse(lines.join(ending)) == parse(table)

  lines.push(",0,0,1,0,1,100,1,0,250")
  expect parse(lines.join(ending)) fails TableError.no_name(line) and line == lines.size
}

test "a mistake is reported with its line" {
  expect complaint([]) == "the table has no seams"
  expect complaint([" ,0,0,1,0,1,100,1,0,250"]) == "line 2: the seam has no name"
  expect complaint(["a,5,5,5,5,1,100,1,0,250"])
    == `line 2: seam "a" starts and ends at the same point`
  expect complaint(["a,0,0,1,0,1,100,1,0,250", "b,0,0,1,0,1,100,1,250,100"])
    == `line 3: seam "b" has min_c above max_c`
}

test "a number that's out of range is refused, by its column" {
  (row, column) = each(
    ("a,NaN,0,1,0,1,100,1,0,250", "x1_mm"),
    ("a,0,0,1,1e300,1,100,1,0,250", "y2_mm"),
    ("a,0,0,1,0,0,100,1,0,250", "passes"),
    ("a,0,0,1,0,1.5,100,1,0,250", "passes"),
    ("a,0,0,1,0,1,0,1,0,250", "speed_mm_min"),
    ("a,0,0,1,0,1,100,1200,0,250", "heat_kj_mm"),
    ("a,0,0,1,0,1,100,1,,250", "min_c"),
    ("a,0,0,1,0,1,100,1,0,inf", "max_c"),
  )
  expect parse(table_of([row])) fails csv.RecordError { line: 2, .. }
  expect complaint([row]).contains(column)
}

test "check_mm overrides the default spacing, unless it's blank or missing" {
  row = "a,0,0,100,0,1,100,1,0,250"
  (cell, spacing) =
    each(("0", 0.0), ("10", 10.0), (" 12.5 ", 12.5), ("10000", 1e4), ("", 80.0), ("  ", 80.0))
  expect parse(checked_table_of(["{row},{cell}"]), 80.0).seams[0].passes[0].spacing == spacing
  expect parse(table_of([row]), 80.0).seams[0].passes[0].spacing == 80.0
}

// A quote may open a cell on one line and close it on any later one, in either extra column.
test "a table is refused or has every row's seam, whatever is in its extra columns" {
  (well_formed, stray) = (["", "root", `"a, ""b"""`], [`"`, `"as above`, `6"`])
  var lines =
    table_of(["a,0,0,9,0,1,100,1,0,250", "b,0,9,9,9,2,100,1,0,250"]).lines().map(line => "{line}")
  var is_well_formed = true
  for edit line in lines {
    remark = each(well_formed[..] + stray)
    line = each("{remark},{line},", ",{line},{remark}")
    if stray.has(remark) { is_well_formed = false }
  }

  seams = parse(lines.join("\n")).seams catch _ {
    expect not is_well_formed
    return
  }

  expect seams.map(seam => (seam.name, seam.passes.size)) == [("a", 1), ("b", 2)]
}

test "a line break in any cell is refused, at the line where its row begins" {
  table = wider_table_of("remarks,", ["a,0,0,9,0,1,100,1,0,250,root,", ",,,,,,,,,,,"])
  var rows = table.lines().map(line => line.split(',').map(cell => "{cell}"))
  (row, column, line_break) = (each(0..3), each(0..12), each("\n", "\r\n", "\r", "\n,,\n"))
  rows[row][column] = "\"{rows[row][column]}{line_break}\""
  spaced = rows.map(cells => "\n{cells.join(",")}\n").join("")
  expect parse(spaced) fails TableError.line_break(line) and line == 2 * row + 2
}

test "a line break is told before its row's other mistakes, and after an earlier row's" {
  dittos = [`a,0,0,9,0,1,100,1,",250`, `b,0,9,9,9,1,100,1,0,"`]
  expect complaint(dittos) == "line 2: a cell has a line break"
  expect complaint([",0,0,9,0,1,100,1,0,250", dittos[0], dittos[1]])
    == "line 2: the seam has no name"
  expect complaint(dittos[..1]) == "a quote isn't closed, on line 2"
}

test "a mistake in any cell, even a heading, is reported at that cell's line" {
  table = table_of(["a,0,0,9,0,1,100,1,0,250", "b,0,9,9,9,1,100,1,0,250"])
  var rows = table.lines().map(line => line.split(',').map(cell => "{cell}"))
  (row, column) = (each(0..3), each(0..10))
  rows[row][column] = if row > 0 and column == 0 { "" } else { each("", "oops") }
  _ = parse(rows.map(cells => "\n{cells.join(",")}\n").join("")) catch e {
    expect "{e}".contains("line {2 * row + 2}")
    return
  }

  panic("the mistake was accepted")
}
