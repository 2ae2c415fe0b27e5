// The warnings that `write` gives where the model's discharge falls as stage rises.
import grants
import server/scenarios { CommandResult, read_file, write_file }
import /src/hydraulics { Model, Slope }
import /src/units { Meters }
import ./reports { saved_report }
import ./tool { Site, exact_gaugings, with_gaugings }

// The model's discharge drops just above 3 m, where water first spreads over the bench.
const bench = Site { survey: "bench.csv" }

// It drops just above 2 m, and again above 3.5 m.
const terraces = Site { survey: "terraces.csv" }

const held_warning = "warning: the model's discharge falls between 3.001 m and 3.395 m, so the table is held level where it does\n"

test "where the model's discharge falls, the table stays level and says so" with scenarios {
  with_gaugings(exact_gaugings, () => {
    session = Site { ..bench, slope: 0.0009 }.run("--flood 4 --step 250", "write")
    expect session.stderr == held_warning
    expect read_file("table.csv") is some(rows)
      and rows.contains("3.000,50.474,extrapolated\n3.250,50.474,extrapolated\n3.500,58.")
  })
}

test "a table that's held level rises again once the model has recovered" with scenarios {
  with_gaugings("stage,discharge\n2,27.2\n2.5,37.4\n", () => {
    rows = """
      stage,discharge,source
      2.000,26.870,measured
      2.200,31.000,measured
      2.400,35.322,measured
      2.500,37.552,measured
      2.600,39.707,extrapolated
      2.800,44.099,extrapolated
      3.000,48.592,extrapolated
      3.200,48.592,extrapolated
      3.400,48.917,extrapolated
      3.600,65.801,extrapolated

      """
    expect bench.run("--rating 9.5 0 1.5 --flood 3.6 --step 200", "write\n", out: "/dev/stdout")
      == CommandResult {
        stdout: saved_report("below_bench").session_printing(rows),
        stderr: held_warning,
      }
  })
}

fn dip_warning(stage: Str) -> Text {
  "warning: the model's discharge at the highest gauging is below that at {stage} m, so the extension may be too high\n"
}

test "a join in a dip of the model is pointed out" with scenarios {
  with_gaugings("stage,discharge\n1,9\n2,27\n3.001,48\n", () => {
    expect bench.run("--rating 9.5 0 1.5 --flood 4 --step 1000", "write\n") == CommandResult {
      stdout: saved_report("join_in_dip").session(rows: 5),
      stderr: dip_warning("3.000"),
    }
  })
}

test "the warning of a dip at the join comes before that of a table held level" with scenarios {
  with_gaugings("stage,discharge\n1,5\n2.05,14\n", () => {
    stderr = terraces.run("--rating 9.5 0 1.5 --flood 3", "write").stderr
    expect stderr.starts_with(dip_warning("2.000"))
    expect stderr.lines().size == 2 and stderr.ends_with("held level where it does\n")
  })
}

test "there's no warning of a dip at its edge, without an extension, or without a table"
    with scenarios {
  rating = "--rating 9.5 0 1.5"
  with_gaugings("stage,discharge\n1,9\n3,48\n", () => {
    expect not bench.run("{rating} --flood 4", "write").stderr.contains("too high")

    write_file("gaugings.csv", "stage,discharge\n1,9\n3.001,48\n")
    expect bench.run("{rating} --flood 3.001", "write").stderr == ""
    expect bench.run("{rating} --flood 3.002", "write").stderr == dip_warning("3.000")

    unsaved = bench.run("{rating} --flood 4", "write", out: "lost/table.csv")
    expect unsaved.exit_code == 1 and not unsaved.stderr.contains("warning")
  })
}

// A short way in stage, as from the edge of a bench. A dip in the model is narrower than this.
type NearMm = Int where 0 <= it <= 700

// Returns the warning that's due, from the model's discharge at every millimeter.
fn expected_dip_warning(model: Model, lowest: Int, join: Int, flood: Int) -> Text {
  liters = model.discharges(List.filled_by(join + 1, mm => F64(mm) / 1000.0))
    .map(discharge => (discharge * 1000.0).round())
  var warning = "", greatest = liters[join]
  for mm in lowest..=join {
    if flood > join and liters[mm] > greatest {
      greatest = liters[mm]
      warning = dip_warning("{Meters.units(mm)}")
    }
  }

  warning
}

test "each write warns just if the model has been higher below the join, and says where" (
  past_edge: NearMm,
  below_join: NearMm,
  above_join: NearMm,
) with scenarios {
  set_time_limit(120s)
  (site, edge) = each((bench, 3000), (terraces, 2000), (terraces, 3500))
  join = edge + past_edge
  lowest = each(1, join - below_join)
  flood = each(lowest, join + above_join)

  // At the gentler slope, many stages round to the same discharge.
  slopes: List<Slope> = [0.001, 1e-9]
  expected = slopes.map(slope => {
    model = Model.open(grants.readable("testdata/surveys"), site.survey, slope)
    expected_dip_warning(model, lowest, join, flood)
  })

  with_gaugings("stage,discharge\n{Meters.units(lowest)},1\n{Meters.units(join)},2\n", () => {
    options = "--rating 9.5 0 1.5 --flood {Meters.units(flood)} --step 1000"
    session = site.run(options, "write\nslope 1e-9\nwrite\n")
    warnings = session.stderr.lines().filter(line => not line.contains("held level"))
    expect session.exit_code == 0
    expect warnings.map(line => "{line}\n").join("") == expected.join("")
  })
}
