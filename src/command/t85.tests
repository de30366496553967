// The times from 800 to 500 °C that the command prints.
import server/scenarios
import ../fixtures { job_of, table_of }
import ../main { expect_plan, run }
import ../welder
import ./plans { expect_welder_can_follow }

const chord: Str = "chord,-100,0,100,0,1,300,2.0,0,200"
const post: Str = "post,0,100,0,0,1,300,2.0,0,200"

fn printed_t85(options: Str, rows: [Str]) -> Text {
  welder.t85_column(run(options, table_of(rows)).stdout).join(" ")
}

test "the printed t8/5 counts the heat of later passes" with scenarios {
  rows: List<Str> = each(
    ["a,0,0,100,0,1,300,3,0,1000", "b,40,25,140,25,1,300,3,0,1000"],     // It slows the cooling.
    ["a,110,40,160,40,1,240,2,0,260", "b,100,20,200,20,1,240,1,0,275"],  // It comes after 500 °C.
    ["a,90,0,190,0,2,240,2,0,260", "b,50,0,150,0,1,240,2,40,240"],       // It comes after 800 °C.
  )
  _ = expect_welder_can_follow(job_of(rows), "-t 10", table_of(rows))
}

test "t8/5 is counted afresh when a post melts the chord's middle again" with scenarios {
  plan = """
    2 passes on a 6 mm plate, in air at 20 °C, with a 3 kW torch

    step  seam   pass  wait  reheat  start  at °C  window °C   arc  t8/5 s  cools in
       1  chord   1/1     -       -   0:00   20.0   0 to 200  0:40    79.2      2:07
       2  post    1/1     -       -   1:00   21.2   0 to 200  0:20    73.1      4:18

    Welding      1:00
    Changeovers  0:20
    Waiting      0:00
    Reheating    0:00
    Total        1:20

    Seam by seam, as listed, the total would be 1:20.

    """
  expect_plan("-t 6 --efficiency 0.8", table_of([chord, post]), plan)
}

test "t8/5 runs from the last fall to 800 °C before the first to 500 °C" with scenarios {
  options = "-t 6 --efficiency 0.8"

  // The chord's middle is melted again twice.
  expect printed_t85(options, [chord, post, "tie,0,-230,0,0,1,300,2.0,0,200"]) == "101.3 99.7 76.5"

  // A post that stops short lifts it a little above 800 °C, and a shorter one doesn't.
  expect printed_t85(options, [chord, "post,0,100,0,20,1,300,2.0,0,200"]) == "92.1 59.3"
  expect printed_t85(options, [chord, "post,0,100,0,25,1,300,2.0,0,200"]) == "112.1 54.8"

  // It's down to 500 °C before the post comes.
  expect printed_t85("{options} --changeover 90", [chord, post]) == "56.3 63.5"

  // Only the post brings it to 800 °C.
  expect printed_t85("-t 6", ["chord,-100,0,100,0,1,600,0.05,0,200", post]) == "- 44.0"
}

test "a tack gets no t8/5 from a pass that follows it without a break" with scenarios {
  rows = ["tack,0,0,2,0,1,120,0.1,0,200", "seam,5,0,100,0,1,300,2,0,250"]
  expect printed_t85("-t 6", rows[..1]) == "-"
  expect printed_t85("-t 6 --changeover 0", rows) == "- 41.2"
}

test "t8/5 is printed as soon as a pass's middle reaches 800 °C" with scenarios {
  rows = List.filled_by(12, at => "s{at},0,{at}000,100,{at}000,1,240,0.{10 + at},0,200").join("\n")
  printed = expect_welder_can_follow(job_of([rows]), "-t 10", table_of([rows]))
  expect 0 < printed.count("0:25       -") < 12
}
