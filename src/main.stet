// weldseq [FILE] --thickness MM
import cli
import io
import system
import ./effort { Effort }
import ./heat { Plate }
import ./job { Changeover, FlameStep, Job, Seam, Spacing }
import ./report
import ./seam_table
import ./sequencer { Unreachable }

// These ranges are far wider than any real plate needs. They keep the arithmetic finite.
type Thickness = F64 where 0.1 <= it <= 1000.0, "must be from 0.1 to 1000"
type Ambient = F64 where -100.0 <= it <= 400.0, "must be from -100 to 400"
type Conductivity = F64 where 1.0 <= it <= 1000.0, "must be from 1 to 1000"
type HeatCapacity = F64 where 1.0 <= it <= 20.0, "must be from 1 to 20"
type SurfaceLoss = F64 where 1.0 <= it <= 1000.0, "must be from 1 to 1000"
type TorchPower = F64 where 0.0 <= it <= 1000.0, "must be from 0 to 1000"
type Efficiency = F64 where 0.0 < it <= 1.0, "must be above 0 and at most 1"

// Orders weld passes so that each starts inside its temperature window, with little waiting.
// FILE, or standard input, is CSV with these columns:
// seam,x1_mm,y1_mm,x2_mm,y2_mm,passes,speed_mm_min,heat_kj_mm,min_c,max_c
// An optional column, check_mm, overrides --check-every for its row, unless it's blank.
data Options {
  file: cli.FileOrDash?,
  thickness: Thickness,  // of the plate
  check_every: Spacing = 0.0,  // hold points this far apart (10 to 10000), or 0 for just the start
  ambient: Ambient = 20.0,  // of the air, and of the plate at first
  changeover: Changeover = 20,  // the welder's time between passes
  torch: TorchPower = 3.0,  // what the torch puts into the plate, or 0 for none
  flame_step: FlameStep = 0,  // between the torch's notches (1 to 100), or 0 for any flame
  efficiency: Efficiency = 1.0,  // the share of heat_kj_mm that enters the plate
  conductivity: Conductivity = 41.0,  // in W/(m K)
  heat_capacity: HeatCapacity = 4.5,  // in MJ/(m³ K)
  surface_loss: SurfaceLoss = 15.0,  // from each face, in W/(m² K)
  trials: Size?,  // other orders to try (up to 2000 by default, fewer for a large or slow job)
}

Options is cli.Cli {
  file as "FILE"
  thickness as "-t --thickness MM"
  check_every as "--check-every MM"
  ambient as "--ambient CELSIUS"
  changeover as "--changeover SECONDS"
  torch as "--torch KW"
  flame_step as "--flame-step PERCENT"
  efficiency as "--efficiency SHARE"
}

table Exit    | code: u8 {
  unreachable | 1
  bad_input   | 2
  lost_output | 3
}

fn warn(message: Str) { Log.line("weldseq: {system.unquoted_line(message)}") }

fn complain(exit: Exit, message: Str) -> u8 {
  io.report(exit.code, "weldseq: {system.unquoted_line(message)}")
}

fn Options.job(self, take seams: List<Seam>) -> Job {
  for edit seam in seams {
    for edit pass in seam.passes { pass.watts *= @efficiency }
  }

  plate = Plate {
    thickness: @thickness,
    conductivity: @conductivity / 1e3,
    heat_capacity: @heat_capacity / 1e3,
    surface_loss: @surface_loss / 1e6,
    ambient: @ambient,
  }

  Job { plate, seams, changeover: @changeover, torch_watts: @torch * 1e3, flame_step: @flame_step }
}

fn name_stuck_seams(job: Job, unreachable: Unreachable) {
  claim every stuck in unreachable.seams {
    complain(:unreachable, report.stuck_text(job, stuck)) called
  }

  for stuck in unreachable.seams { _ = complain(:unreachable, report.stuck_text(job, stuck)) }
}

fn main() -> u8 {
  // The only plan that's printed is the one that was found, so a stuck job prints none.
  claim before io.write_stdout(text) {
    any sequencer.plan(_, _) returned found { text == report.plan_text(found).bytes }
  }

  // A plan that's found is printed, and the exit code is only 0 if all of it was written.
  claim after sequencer.plan(_, _) returned _ { io.write_stdout called }
  claim if result == 0 {
    after sequencer.plan(_, _) returned _ { io.write_stdout returned _ }
  }

  claim never uses Stdout except [io.write_stdout, cli.read, cli.report]
  claim if sequencer.plan failed _ { result == 1 and not io.write_stdout called }
  claim after sequencer.plan(job, _) failed unreachable {
    name_stuck_seams(job, unreachable) called
  }

  options = cli.read<Options>("weldseq") catch e { return cli.report(e) }
  input = io.reader_or_stdin(options.file?.path()).read_all() catch e {
    return complain(:bad_input, "{e}")
  }

  text = input.utf8() else return complain(:bad_input, "the table isn't UTF-8 text")
  table = seam_table.parse(text, options.check_every) catch e { return complain(:bad_input, "{e}") }
  for name in table.ignored_columns { warn("ignoring column \"{name}\"") }

  job = options.job(table.seams)
  plan = sequencer.plan(job, Effort.for_job(job, options.trials)) catch unreachable {
    name_stuck_seams(job, unreachable)
    if unreachable.has_untried_orders {
      return complain(:unreachable, "not every order was tried, so more --trials may find a plan")
    }

    return Exit.unreachable.code
  }

  io.write_stdout(report.plan_text(plan)) catch e {
    return complain(:lost_output, "the plan is incomplete: {e}")
  }

  0
}
