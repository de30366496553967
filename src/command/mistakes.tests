// Bad tables and options, which exit with 2, and ignored columns, which only get a warning.
import server/scenarios { CommandResult, run_command, write_file }
import ../fixtures { checked_table_of, table_of, wider_table_of }
import ../main { refusal, run, two_seams, with_tool }

test "a mistake in the input or the options exits with 2" with scenarios {
  expect run("x -t 10") == refusal(2, `"x": no such file or folder`)
  expect run("-t 10") == refusal(2, "the table has no seams")
  expect run("-t 10", table_of(["a,0,0,1,0,1,0,1,0,250"]))
    == refusal(2, "speed_mm_min: must be from 1 to 100000, on line 2")
  expect run("seams.csv").exit_code == 2
  expect run("seams.csv -t 0").exit_code == 2
  expect run("seams.csv -t nan").exit_code == 2
}

test "a spacing that's out of range exits with 2, and is named" with scenarios {
  spacing = each("5", "9.999", "10000.1", "-50", "nan", "inf", "wide")
  table = checked_table_of([
    "lug,0,0,100,0,1,260,1.6,0,200,50",
    "post,0,50,0,200,1,260,1.6,0,200,{spacing}",
  ])
  expect run("--thickness 12", table) is CommandResult { exit_code: 2, stdout: "", stderr }
    and stderr.contains("check_mm")
    and stderr.contains("line 3")
  expect run("seams.csv -t 12 --check-every {spacing}")
      is CommandResult { exit_code: 2, stdout: "", stderr }
    and stderr.contains("--check-every")
}

test "a flame step that isn't a whole number from 0 to 100 exits with 2, and is named"
    with scenarios {
  flame_step = each("2.5", "101", "-1", "10%", "nan", "fine", "99999999999999999999", "")
  table = table_of(["lug,0,0,60,0,2,260,1.2,100,115"])
  expect run("--thickness 10 --flame-step {flame_step}", table)
      is CommandResult { exit_code: 2, stdout: "", stderr }
    and stderr.contains("--flame-step")
}

test "a window that's upside down is reported with its line and its seam" with scenarios {
  table = table_of(["web,0,0,100,0,1,240,1.5,0,200", "post,0,50,0,150,1,240,1.5,200,75"])
  expect run("-t 10", table) == refusal(2, `line 3: seam "post" has min_c above max_c`)
}

test "a row of quoted empty cells above the header is taken for the header" with scenarios {
  table = `"",""` + "\n" + table_of(["web,0,0,100,0,1,240,1.5,0,200"])
  expect run("-t 10", table)
    == refusal(2, "a row has a different number of cells than the header, on line 2")
}

test "a missing column is reported at the header's line" with scenarios {
  table = "\n\nseam,x1_mm,y1_mm,x2_mm,y2_mm,passes,speed_mm_min,heat_kj_mm,min_c\n"
    + "\na,0,0,100,0,1,260,1.6,0\n"
  expect run("-t 12", table) == refusal(2, "max_c: there's no column with this name, on line 3")
}

test "ditto marks on two rows in turn are refused, and don't swallow a seam" with scenarios {
  table = wider_table_of("remarks", [
    "a,0,0,100,0,1,260,1.6,0,200,6 mm fillet",
    `b,0,300,100,300,1,260,1.6,0,200,"`,
    `c,0,600,100,600,1,260,1.6,0,200,"`,
  ])
  expect run("-t 12", table) == refusal(2, "line 3: a cell has a line break")
}

test "a damaged table gives a plan or a message, and never a crash" (position: u8, new_byte: u8?)
    with scenarios {
  var input = copy two_seams.bytes
  at = Int(position) % input.size
  if new_byte is some(byte) { input[at] = byte } else { input.truncate(at) }
  with_tool(() => {
    write_file("damaged.csv", input)
    outcome = run_command("damaged.csv -t 10 --trials 2")
    if outcome.exit_code == 0 {
      expect outcome.stdout.contains("Total") and outcome.stderr.is_empty()
    } else {
      expect outcome.exit_code is 1 | 2 and outcome.stdout.is_empty()
      expect outcome.stderr.starts_with("weldseq: ")
    }
  })
}

test "a misspelled column is named, and the plan is printed as without it" with scenarios {
  table = wider_table_of("check mm", ["a,0,0,130,0,1,260,1.3,0,200,50"])
  plan = """
    1 pass on a 12 mm plate, in air at 20 °C, with a 3 kW torch

    step  seam  pass  wait  reheat  start  at °C  window °C   arc  t8/5 s  cools in
       1  a      1/1     -       -   0:00   20.0   0 to 200  0:30    12.6      0:08

    Welding      0:30
    Changeovers  0:00
    Waiting      0:00
    Reheating    0:00
    Total        0:30

    Seam by seam, as listed, the total would be 0:30.

    """
  expect run("-t 12", table)
    == CommandResult { stdout: plan, stderr: "weldseq: ignoring column \"check mm\"\n" }
}

test "each column with a name is either used or warned of, and a warning changes nothing else"
    with scenarios {
  headings = [
    each("check_mm", " Check_MM ", "check-mm", "checkmm", "Check mm", "", " "),
    each("", " Weld No. ", "max_c2", "Prüfer"),
  ]
  row = each("a,0,0,130,0,1,260,1.3,0,200", "a,0,0,130,0,1,260,1.3,0,15")
  is_checked = headings[0].trim().equals_no_case_ascii("check_mm")
  ignored = headings[if is_checked { 1 } else { 0 }..].filter(name => not name.is_blank())
  warnings = ignored.map(name => "weldseq: ignoring column \"{name.trim()}\"\n").join("")
  spacing = if is_checked { 50 } else { 0 }
  plain = run("-t 12 --check-every {spacing}", table_of([row]))
  expect run("-t 12", wider_table_of(headings.join(","), ["{row},50,50"]))
    == CommandResult { ..plain, stderr: warnings + plain.stderr }
}

test "a warning shows a heading's quotes and backslashes as they are" with scenarios {
  table = wider_table_of(`"leg\size ("")"`, ["a,0,0,9,0,1,260,1,0,200,0.25"])
  expect run("-t 12", table).stderr.lines() == [`weldseq: ignoring column "leg\size (")"`]
}

test "a table with a mistake gets no warnings" with scenarios {
  table = wider_table_of("remarks", ["a,0,0,9,0,1,260,1,0,200,root", ",0,9,9,9,1,260,1,0,200,cap"])
  expect run("-t 12", table) == refusal(2, "line 3: the seam has no name")
}
