// Which gaugings are read, and which are refused.
import server/scenarios { CommandResult, read_file, write_file }
import /src/units { Meters }
import ./reports { saved_report }
import ./tool { Site, compound, exact_gaugings, flume, refusal, with_gaugings }

test "gaugings that can't be read are refused" with scenarios {
  with_gaugings("stage,discharge\n1,-2\n", () => {
    expect compound.run("--flood 4", gaugings: "lost.csv")
      == refusal(`"lost.csv": no such file or folder`)
    expect compound.run("--flood 4")
      == refusal("gaugings.csv: discharge: a discharge can't be negative, on line 2")
  })
}

test "gaugings that give no rating are refused" with scenarios {
  with_gaugings("stage,discharge\n", () => {
    expect compound.run("--flood 4") == refusal("gaugings.csv: there are no gaugings")
    write_file("gaugings.csv", "stage,discharge\n1,9\n2,5\n3,1\n")
    expect compound.run("--flood 4") == refusal("no rising power law fits these gaugings")
  })
}

test "ditto marks that would hide a gauging are refused" with scenarios {
  rows = "1,10,wading\n2,30,wading\n2.5,43,boat\n3,57,\"\n3.4,70,\"\n"
  with_gaugings("stage,discharge,note\n{rows}", () => {
    expect flume.run("--flood 5 --step 1000", "write\n")
      == refusal("gaugings.csv: a quoted cell isn't closed before the end of line 5")
  })
}

test "quoted cells within one line are read" with scenarios {
  rows = [`1,9.3,"wading, in weed"`, `2,27.2,""`, `3,48.6,"boat, 6"" meter"`]
  with_gaugings("stage,discharge,note\r\n{rows.join("\r\n")}\r\n", () => {
    write_file("table.csv", "")
    expect flume.run("--rating 9.5 0 1.5 --flood 5 --step 1000", "write\n")
      == CommandResult { stdout: saved_report("flume").session(rows: 5) }
  })
}

test "a zero can't pass for the highest gauging, even with a rating that's given" with scenarios {
  with_gaugings("stage,discharge\n1,9.3\n5,0\n2,27.2\n3,48.6\n", () => {
    expect flume.run("--flood 6 --step 1000", "write\n")
      == refusal("gaugings.csv: the highest gauging, at 5.000 m, has no flow")

    write_file("gaugings.csv", "stage,discharge\n1,9.3\n2.75,0\n")
    expect flume.run("--rating 9.5 0 1.5 --flood 5 --step 1000", "write\n")
      == refusal("gaugings.csv: the highest gauging, at 2.750 m, has no flow")
  })
}

test "a zero is listed if it's lower down, or beside the highest flow" with scenarios {
  with_gaugings("stage,discharge\n0.1,0\n1,9.3\n3,48.6\n3,0\n", () => {
    expect flume.run("--rating 9.5 0 1.5 --flood 5 --step 1000", "write\n")
      == CommandResult { stdout: saved_report("zeros").session(rows: 6) }
  })
}

fn extrapolated_refusal(line: Int) -> CommandResult {
  refusal("gaugings.csv: a row that's marked as extrapolated isn't a gauging, on line {line}")
}

const flume_table = """
  stage,discharge,source
  1.000,9.500,measured
  2.000,26.870,measured
  3.000,49.363,measured
  4.000,73.080,extrapolated
  5.000,98.362,extrapolated

  """

test "an earlier table's extrapolated rows are refused as gaugings" with scenarios {
  rating = each("", "--rating 9.5 0 1.5")
  with_gaugings(flume_table, () => {
    expect flume.run("{rating} --flood 5 --step 1000", "write\n") == extrapolated_refusal(5)
    expect read_file("table.csv") is none
  })
}

test "of an extrapolated row and one that can't be read, the first is named" with scenarios {
  rows = "wading,1,9.3,\nboat,2,27.2,extrapolated\nboat,3,-48.6,\n"
  with_gaugings("source,stage,discharge,source\n{rows}", () => {
    expect flume.run("--flood 5", "write\n") == extrapolated_refusal(3)

    write_file(
      "gaugings.csv",
      "stage,discharge,source\n1,9.3,wading\n2,-27.2,boat\n3,48.6,extrapolated\n",
    )
    expect flume.run("--flood 5", "write\n")
      == refusal("gaugings.csv: discharge: a discharge can't be negative, on line 3")
  })
}

type ExtensionMm = Int where 0 <= it <= 700

test "a table that's given as gaugings never moves the highest gauging up" (above_join: ExtensionMm)
    with scenarios {
  options = each("--step 250", "--step 1000 --figures 2")
  with_gaugings(exact_gaugings, () => {
    flood = Meters.units(2500 + above_join)
    expect compound.run("--flood {flood} {options}", "write").exit_code == 0
    written = read_file("table.csv") else panic("it was written")
    write_file("gaugings.csv", written)

    again = compound.run("--flood 4", "write")
    match written.lines().find_where(line => line.ends_with(",extrapolated")) {
      some(at) => expect again == extrapolated_refusal(at + 1) and read_file("table.csv") == written
      none => {
        rows = read_file("table.csv") else panic("it was written")
        expect again.exit_code == 0
        expect rows.lines().filter(line => line.ends_with(",measured")).last()
          == "2.500,40.000,measured"
      }
    }
  })
}

test "other comments, other sources and other columns are still accepted" with scenarios {
  commented = Site { survey: "commented.csv" }
  rows = "1,9.3,measured,\n2,27.2,wading,extrapolated\n3,48.6,edges extrapolated,\n"
  with_gaugings("stage,discharge,source,note\n{rows}", () => {
    expect commented.run("--rating 9.5 0 1.5 --flood 5 --step 1000", "write\n", out: "/dev/stdout")
      == CommandResult { stdout: saved_report("flume").session_printing(flume_table) }
  })
}
