// Jobs with a window that can't be reached, which exit with 1.
import server/scenarios { CommandResult }
import ../fixtures { table_of }
import ../job { Window }
import ../main { refusal, run }
import ../sketches { Cell }
import ./drawn_tables { DrawnOptions, DrawnRows, drawn_job }

test "each window that can't be reached is reported by name, with no plan" with scenarios {
  rows = [
    "fine,0,900,100,900,1,240,1.5,0,200",
    "top flange,0,0,100,0,1,240,1.5,0,15",
    "web,0,500,100,500,2,240,1.5,0,20",
  ]
  reason = "it can't cool that far in air at 20 °C"
  expect run("-t 10", table_of(rows)) == CommandResult {
    exit_code: 1,
    stderr: "weldseq: seam \"top flange\", pass 1, can't reach 0 to 15 °C: {reason}\n"
      + "weldseq: seam \"web\", pass 2, can't reach 0 to 20 °C: {reason}\n",
  }
}

test "a stuck pass is numbered across all of its seam's rows" with scenarios {
  table = table_of(["web,0,0,100,0,2,240,1.5,0,200", "web,0,0,100,0,1,240,1.5,0,30"])
  stuck = `seam "web", pass 3, can't reach 0 to 30 °C`
  expect run("-t 10 --ambient 35", table)
    == refusal(1, "{stuck}: it can't cool that far in air at 35 °C")
}

test "the message names each seam with a window below the air's, and no plan is printed" (
  rows: DrawnRows,
  options: DrawnOptions,
  spoiled: (Cell, Cell),
) with scenarios {
  (job, arguments) = drawn_job(rows, options)
  var lines = List<Text>(), passes_before = Map<Text, Int>(), stuck_at = Map<Text, Int>()
  for at, row in rows {
    is_spoiled = at == spoiled.0 % rows.size or at == spoiled.1
    lines.push(row.text(if is_spoiled { Window { min: -50.0, max: -40.0 } } else { row.window() }))
    edit before = passes_before.get_or_insert(row.seam_name(), 0)
    if is_spoiled { _ = stuck_at.get_or_insert(row.seam_name(), before + 1) }
    before += row.passes()
  }

  var stderr = ""
  for seam in job.seams {
    number = stuck_at.get(seam.name) else continue
    stderr.add("weldseq: seam \"{seam.name}\", pass {number}, can't reach -50 to -40 °C: ")
    stderr.add("it can't cool that far in air at {job.plate.ambient} °C\n")
  }

  table = table_of([lines.join("\n")])
  expect run(arguments, table) == CommandResult { exit_code: 1, stderr }
}

test "a window that the torch can't reach is reported with the reason" with scenarios {
  (option, window, reason) = each(
    ("--torch 0", (75, 200), "it stays too cold with no torch"),
    ("--torch 0.05", (75, 200), "it stays too cold with a 0.05 kW torch"),
    ("--torch 3", (75, 75), "the window is too narrow to hit with a 3 kW torch"),
  )
  (min, max) = window
  expect run("-t 10 {option}", table_of(["web,0,0,100,0,1,240,1.5,{min},{max}"]))
    == refusal(1, "seam \"web\", pass 1, can't reach {min} to {max} °C: {reason}")
}

test "a seam that can't be warmed evenly is reported" with scenarios {
  option = each("", "--flame-step 10")
  table = table_of(["girder,0,0,1000,0,1,260,1.6,150,175"])
  stuck = `seam "girder", pass 1, can't reach 150 to 175 °C`
  expect run("--thickness 30 --check-every 100 {option}", table)
    == refusal(1, "{stuck}: it can't be warmed evenly enough with a 3 kW torch")
}

test "a checked pass is stuck if its far end stays cold" with scenarios {
  table = table_of([
    "lug,0,0,100,0,1,260,1.6,0,200",
    "lug,100,0,100,600,1,260,1.6,75,200",
  ])
  stuck = `seam "lug", pass 2, can't reach 75 to 200 °C`
  expect run("--thickness 12 --torch 0 --check-every 100", table)
    == refusal(1, "{stuck}: it stays too cold with no torch")
}

test "a window that lies between two notches is reported, and not overshot" with scenarios {
  // Three seconds give 109 °C at 90%, and 99 °C at 80%.
  table = table_of(["lug,0,0,60,0,1,260,1.2,100,105"])
  option = each("", "--check-every 50")
  stuck = `seam "lug", pass 1, can't reach 100 to 105 °C`
  expect run("-t 10 --torch 20 --flame-step 10 {option}", table)
    == refusal(1, "{stuck}: no notch of --flame-step 10 suits it with a 20 kW torch")
}

test "a refusal names the notches if they're all that's in the way" with scenarios {
  option = each("", "--check-every 50")
  table = table_of(["a,0,0,50,0,1,260,1.5,100,105"])
  stuck = `seam "a", pass 1, can't reach 100 to 105 °C`
  expect run("-t 10 --torch 20 --flame-step 30 {option}", table)
    == refusal(1, "{stuck}: no notch of --flame-step 30 suits it with a 20 kW torch")
}

test "each stuck pass has its own reason, which goes by the settled plate" with scenarios {
  table = table_of([
    "a,0,0,50,0,1,260,1.5,0,200",
    "a,0,900,50,900,1,260,1.5,100,105",
    "b,0,-900,50,-900,1,260,1.5,100,100",
  ])
  expect run("-t 10 --torch 20 --flame-step 30", table) == CommandResult {
    exit_code: 1,
    stderr: "weldseq: seam \"a\", pass 2, can't reach 100 to 105 °C: "
      + "no notch of --flame-step 30 suits it with a 20 kW torch\n"
      + "weldseq: seam \"b\", pass 1, can't reach 100 to 100 °C: "
      + "the window is too narrow to hit with a 20 kW torch\n",
  }
}

test "a refusal says so if there are orders that weren't tried" with scenarios {
  // The second pass of a needs the heat of b, and its first needs untouched steel.
  table = table_of([
    "b,0,0,100,0,3,240,1.5,0,250",
    "a,50,20,60,20,1,240,0.1,0,20",
    "a,50,20,60,20,1,240,0.1,100,250",
  ])
  stderr = """
    weldseq: seam "a", pass 1, can't reach 0 to 20 °C: it can't cool that far in air at 20 °C
    weldseq: not every order was tried, so more --trials may find a plan

    """
  expect run("-t 10 --torch 0 --trials 0", table) == CommandResult { exit_code: 1, stderr }
  expect run("-t 10 --torch 0", table).exit_code == 0
}

test "with no trials, a seam that had to go first is refused with a hint" with scenarios {
  table = table_of(["chord,0,0,100,0,2,240,1.5,0,250", "tab,0,50,100,50,1,240,1.5,0,20"])
  stderr = """
    weldseq: seam "tab", pass 1, can't reach 0 to 20 °C: it can't cool that far in air at 20 °C
    weldseq: not every order was tried, so more --trials may find a plan

    """
  expect run("-t 10 --torch 0 --trials 0", table) == CommandResult { exit_code: 1, stderr }
}
