// Runs the real main on a simulated machine, and tests its options and streams. The tests in
// command/ use these helpers too.
import server/scenarios { CommandResult, run_command, start_command, write_file }
import ./fixtures { table_of }

pub const two_seams = table_of(["a,0,0,100,0,3,240,1.5,0,200", "b,0,500,100,500,1,240,1.5,75,200"])

pub fn with_tool(scene: fn()) {
  scenarios.run(main, autostart: false, files: [("seams.csv", two_seams)], scene)
}

// Runs one command on a machine of its own.
pub fn run(arguments: Str, input: Str = "") -> CommandResult {
  var outcome: CommandResult? = none
  with_tool(() => { outcome = run_command(arguments, input) })
  outcome else panic("the command has run")
}

// The command prints exactly this plan, warns of nothing and exits with 0.
pub fn expect_plan(arguments: Str, table: Str, plan: Str) {
  expect run(arguments, table) == CommandResult { stdout: plan }
}

pub fn refusal(exit_code: u8, message: Str) -> CommandResult {
  CommandResult { exit_code, stderr: "weldseq: {message}\n" }
}

test "prints the plan for a file or for standard input" with scenarios {
  plan = """
    4 passes on a 10 mm plate, in air at 20 °C, with a 3 kW torch

    step  seam  pass  wait  reheat  start  at °C  window °C   arc  t8/5 s  cools in
       1  a      1/3     -       -   0:00   20.0   0 to 200  0:25    20.8      0:44
       2  a      2/3  0:24       -   1:09  199.1   0 to 200  0:25    38.0      2:24
       3  b      1/1     -    0:15   2:09   77.6  75 to 200  0:25    23.8      1:08
       4  a      3/3  1:04       -   3:58  199.4   0 to 200  0:25    40.3      2:59

    Welding      1:40
    Changeovers  1:00
    Waiting      1:28
    Reheating    0:15
    Total        4:23

    Seam by seam, as listed, the total would be 5:23.

    """
  expect run("seams.csv -t 10") == CommandResult { stdout: plan }
  expect run("-t 10", two_seams) == CommandResult { stdout: plan }
  expect run("- -t 10", two_seams) == CommandResult { stdout: plan }
}

test "plans a spreadsheet's export, with its own order, case and empty rows" with scenarios {
  exported = "\u{feff},,,,,,,,,\r\n"
    + "Max_C,Min_C,Seam,x1_mm,y1_mm,x2_mm,y2_mm,Passes,speed_mm_min,heat_kJ_mm\r\n"
    + "200,50,Web,0,0,120,0,1,240,1.0\r\n"
    + ",,,,,,,,,\r\n"
    + "200,50, WEB ,120,0,0,0,1,300,1.5\r\n"
  plan = """
    2 passes on a 10 mm plate, in air at 20 °C, with a 3 kW torch

    step  seam  pass  wait  reheat  start  at °C  window °C   arc  t8/5 s  cools in
       1  Web    1/2     -    0:09   0:09   53.2  50 to 200  0:30    12.2      0:11
       2  Web    2/2  0:19       -   1:18  198.4  50 to 200  0:24    39.5      2:14

    Welding      0:54
    Changeovers  0:20
    Waiting      0:19
    Reheating    0:09
    Total        1:42

    Seam by seam, as listed, the total would be 1:42.

    """
  with_tool(() => {
    write_file("web.csv", exported)
    expect run_command("web.csv -t 10") == CommandResult { stdout: plan }
  })
}

test "each option reaches the job in the model's units" {
  options = Options {
    file: none,
    thickness: 8.0,
    ambient: -5.0,
    changeover: 7,
    torch: 2.5,
    efficiency: 0.5,
    conductivity: 50.0,
    heat_capacity: 4.0,
    surface_loss: 10.0,
    trials: none,
  }

  job = options.job(seam_table.parse(two_seams).seams)
  expect job.plate == Plate {
    thickness: 8.0,
    conductivity: 0.05,
    heat_capacity: 0.004,
    surface_loss: 1e-5,
    ambient: -5.0,
  }

  expect job.changeover == 7 and job.torch_watts == 2500.0
  expect job.seams.all(seam => seam.passes.all(pass => pass.watts == 3000.0))
}

test "the plan goes by the metal and the air that the options give" with scenarios {
  options = "--ambient=-10 --conductivity 20 --heat-capacity 4 --surface-loss 30"
  table = table_of(["rib,0,0,150,0,2,300,0.9,10,150"])
  plan = """
    2 passes on a 8 mm plate, in air at -10 °C, with a 3 kW torch

    step  seam  pass  wait  reheat  start  at °C        seam °C  window °C   arc  t8/5 s  cools in
       1  rib    1/2     -    0:05   0:05   14.3   14.3 to 14.3  10 to 150  0:30    25.0      3:11
       2  rib    2/2  2:51       -   3:46   76.9  76.9 to 149.4  10 to 150  0:30    37.2      4:15

    Welding      1:00
    Changeovers  0:20
    Waiting      2:51
    Reheating    0:05
    Total        4:16

    Seam by seam, as listed, the total would be 4:16.

    """
  expect_plan("-t 8 {options} --check-every 10", table, plan)
}

test "the help gives the option and the column for check points" with scenarios {
  help = run("--help").stdout
  expect help.contains("--check-every MM") and help.contains("check_mm")
}

test "the help gives the option for notches" with scenarios {
  expect run("--help").stdout.contains("--flame-step PERCENT")
}

test "a plan that can't be delivered exits with 3" with scenarios {
  with_tool(() => {
    process = start_command("seams.csv -t 10")
    process.close_output()
    expect process.wait_for_exit(1m) == 3
  })
}
